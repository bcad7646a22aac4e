// Couples a stereo frame's channels, by coding their sum and difference.
//
// That saves bits where they're alike. It also keeps a sound in the centre, since noise that was
// filled in for left and right separately would spread it out.

import ./bands { Bands }
import ./fixed
import ./lapped { Frame, extra_bits }

// Whether the sum and difference look cheaper, by at least an eighth of a bit for each pair.
pub fn is_worth_coupling(frame: Frame) -> Bool {
  require frame.channels == 2

  // The sum and difference are filled with different noise, which wouldn't cancel in a silent
  // channel.
  if frame.values.any(values => values.all(value => value == 0)) { return false }

  var saving = 0
  for at in 0..frame.layout.size {
    (left, right) = (frame.values[0][at], frame.values[1][at])
    (mid, side) = rotate(left, right)
    saving += cost(left) + cost(right) - cost(mid) - cost(side)
  }

  8 * saving > frame.layout.size
}

fn cost(coefficient: i32) -> Int { (coefficient.abs() >> extra_bits).bit_width() }

// Turns left and right into their weighted sum and difference, or back again. Each band has a pan,
// from -31 on the left to 31 on the right.
pub fn exchange(edit frame: Frame, pans: [Int]) {
  require frame.channels == 2

  for block in 0..frame.layout.block_count() {
    (start, end) = frame.layout.block(block)
    for index, band in Bands(end - start, frame.layout.window).all() {
      (cos, sin) = weights(pans[index])
      for at in start + band.start..start + band.end() {
        (a, b) = (Int(frame.values[0][at]), Int(frame.values[1][at]))
        frame.values[0][at] = i32(fixed.round_off(a * cos + b * sin, 30))
        frame.values[1][at] = i32(fixed.round_off(a * sin - b * cos, 30))
      }
    }
  }
}

// Returns how much of the left and of the right a pan's sum takes.
pub fn weights(pan: Int) -> (Int, Int) {
  var ratio = 1 << 30
  for _ in 0..pan.abs() { ratio = ratio * 4 / 5 }
  share = if pan.abs() == 31 { 1 << 60 } else { ((1 << 60) / ((1 << 30) + ratio)) << 30 }
  (near, far) = (share.isqrt(), ((1 << 60) - share).isqrt())
  if pan < 0 { (near, far) } else { (far, near) }
}

// Each step of a trim is an eighth of 3 dB.
pub fn apply_trims(edit frame: Frame, trims: [Int]) {
  for channel in 0..frame.channels {
    gain = fixed.root_of_log(30 * 128 + 8 * trims[channel])
    for edit value in frame.values[channel] { value = i32(fixed.scale(value, gain)) }
  }
}

fn rotate(a: i32, b: i32) -> (i32, i32) {
  (fixed.times_root_half(a + b), fixed.times_root_half(a - b))
}
