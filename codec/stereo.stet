// Couples a stereo frame's channels, by coding their sum and difference.
//
// That saves bits where they're alike. It also keeps a sound together, since noise that was filled
// in for left and right separately would spread it out. But noise in a plain sum and difference is
// as loud on one side as on the other. So each band has a pan, which weights them.

import ./bands { Bands, max_bands }
import ./fixed { Rotation, log_steps }
import ./lapped { Frame, extra_bits }
import ./rows { Row, lanes }
import ./sound { max_channels }
import ./tables

// 0 is the centre, and each step to the left or the right leaves the other side 4/5 of its power,
// which is about 1 dB less. The last step leaves it none.
pub const max_pan = 31
pub type Pan = i8 where -max_pan <= it <= max_pan

// A band has the same pan in each of a frame's blocks.
pub type Pans = [Pan; max_bands]
pub const centred: Pans = [0; max_bands]

// A frame has pans if its channels are coupled.
pub type Coupling = Pans?

const directions: [Rotation; 2 * max_pan + 1] =
  tables.filled_by(at => work_out_direction(at - max_pan))

// A pan's sum takes `cos` of the left and `sin` of the right.
pub inline fn direction_of(pan: Pan) -> Rotation { directions[Int(pan) + max_pan] }

fn work_out_direction(pan: Int) -> Rotation {
  var ratio = if pan.abs() == max_pan { 0 } else { fixed.one }
  for _ in 0..pan.abs() { ratio = ratio * 4 / 5 }
  share = fixed.one * fixed.one / (fixed.one + ratio) * fixed.one
  (near, far) = (i32(share.isqrt()), i32((fixed.one * fixed.one - share).isqrt()))
  if pan < 0 { Rotation { cos: near, sin: far } } else { Rotation { cos: far, sin: near } }
}

// Whether the sum and difference look cheaper, by at least an eighth of a bit for each pair.
pub simd fn is_worth_coupling(frame: Frame) -> Bool {
  require frame.channels == 2

  // The sum and difference are filled with different noise, which wouldn't cancel in a silent
  // channel.
  if frame.values.any(values => values.all(value => value == 0)) { return false }

  // A last row may go past the frame's size, where the values are 0 and save nothing.
  var savings: Row = [0; lanes]
  for at in 0..frame.layout.size by lanes {
    (left, right) = (rows.load(frame.values[0], at), rows.load(frame.values[1], at))
    (mid, side) = rotate(left, right)
    for k in 0..lanes {
      savings[k] += spare(mid[k]) + spare(side[k]) - spare(left[k]) - spare(right[k])
    }
  }

  8 * savings.sum() > frame.layout.size
}

// Returns how many of 32 bits a coefficient doesn't need.
inline fn spare(coefficient: i32) -> i32 { i32((coefficient.abs() >> extra_bits).leading_zeros()) }

// Couples a frame of left and right in a way that has already been chosen.
pub inline fn couple(edit frame: Frame, coupling: Coupling) {
  if coupling is some(pans) { exchange(edit frame, pans) }
}

// Turns left and right into their weighted sum and difference, or back again. It keeps their total
// energy.
pub simd fn exchange(edit frame: Frame, pans: Pans) {
  require frame.channels == 2

  if pans == centred { return exchange_centred(edit frame) }
  for block in 0..frame.layout.block_count() {
    (start, end) = frame.layout.block(block)
    division = Bands(end - start, frame.layout.window)
    var from = start
    for at, band in division.all() {
      // Bands in a row that have the same pan are done together.
      if at + 1 < division.all().size and pans[at + 1] == pans[at] { continue }
      to = start + band.end()
      reflect(
        edit frame.values[0][from..to],
        edit frame.values[1][from..to],
        direction_of(pans[at]),
      )
      from = to
    }
  }
}

// This keeps the norm of each pair, so nothing wraps.
inline fn reflect(edit firsts: [i32], edit seconds: [i32], direction: Rotation) {
  require firsts.size == seconds.size

  for at in 0..firsts.size {
    (a, b) = (Int(firsts[at]), Int(seconds[at]))
    firsts[at] = fixed.narrow(a * direction.cos +% b * direction.sin, fixed.fraction_bits)
    seconds[at] = fixed.narrow(a * direction.sin -% b * direction.cos, fixed.fraction_bits)
  }
}

// This gives the same values with half of the products.
inline fn exchange_centred(edit frame: Frame) {
  for at in 0..frame.layout.size by lanes {
    (a, b) = rotate(rows.load(frame.values[0], at), rows.load(frame.values[1], at))
    rows.store(edit frame.values[0], at, a)
    rows.store(edit frame.values[1], at, b)
  }
}

inline fn rotate(a: Row, b: Row) -> (Row, Row) {
  (rows.times_root_half(rows.sum(a, b)), rows.times_root_half(rows.gap(a, b)))
}

// A trim makes one side of a whole loop louder or quieter, in steps of an eighth of 3 dB. A larger
// one could take the loudest block past the transform's limit.
pub const min_trim = -11
pub const max_trim = 4
pub type Trim = Int where min_trim <= it <= max_trim
pub type Trims = [Trim; max_channels]
pub const untrimmed: Trims = [0; max_channels]

// Applies the trims to a frame of left and right.
pub simd fn apply_trims(edit frame: Frame, trims: Trims) {
  for channel in 0..frame.channels {
    if trims[channel] == 0 { continue }
    gain =
      i32(fixed.root_of_log(2 * fixed.fraction_bits * log_steps + trims[channel] * log_steps / 8))
    for edit value in frame.values[channel] {
      value = fixed.narrow(Int(value) * gain, fixed.fraction_bits)
    }
  }
}
