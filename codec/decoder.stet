// Rebuilds a full frame's coefficients, 16 bands at a time. frames.decode does the same for a frame
// of any size, one band at a time.

import masks
import cpu/simd
import cpu/simd512
import ./frames { Malformed }
import ./lapped { Frame }
import ./layout { frame_size }
import ./masking { Boost }
import ./pyramid { max_width }
import ./quantiser { FineBits, Height, NoiseBits, all_noise }
import ./reader { Contents, Reader }
import ./rows { Byte, Row, lanes }
import ./shapes { Numbers, Remainders }
import ./slots { Places, channel_of, head_byte, max_slots }
import ./stereo

// Fills a silent frame from the first `stored` of some bytes. The same seed always gives the same
// noise.
pub fn decode(reader: Reader, bytes: [u8], stored: u16, boost: Boost, seed: u64, edit frame: Frame)
    fails Malformed {
  require stored <= bytes.size

  claim succeeds == reader.accepts(bytes, stored, old frame.layout.size, boost)

  if frame.layout.size < frame_size {
    frame = frames.decode(bytes[..stored], frame.layout.size, reader.settings.boosted(boost), seed)
    return
  }

  var contents = Contents {}, numbers: Numbers = [[0; lanes]; max_width]
  reader.read(bytes, stored, boost, edit contents)
  frame.layout.window = contents.window
  places = slots.places_of(contents.window, frame.channels)

  // The first row is last, so that it replaces the padding.
  for row in reverse 0..places.count.ceil_div(lanes) {
    rebuild_row(contents, places, row * lanes, seed, edit numbers, edit frame)
  }

  if contents.coupling is some(pans) { stereo.exchange(edit frame, pans) }
  stereo.apply_trims(edit frame, reader.settings.trims)
}

simd fn rebuild_row(
  contents: Contents,
  places: Places,
  first: Int,
  seed: u64,
  edit numbers: Numbers,
  edit frame: Frame,
) {
  require 0 <= first <= max_slots - lanes

  simd512.enable()
  simd.enable_gathers()
  starts = rows.row_by(k => places.starts[first + k])
  widths = rows.row_by(k => places.widths[first + k])
  pulses = rows.row_by(k => head_byte(contents.heads[first + k], 0))

  // Bands that are wider than this are all noise, and are filled in directly.
  var widest: i32 = 0
  for k in 0..lanes {
    widest = max(widest, if (pulses[k] > 0) | (widths[k] < lanes) { widths[k] } else { 0 })
  }

  fine_bits = rows.of<FineBits>(0, k => head_byte(contents.heads[first + k], 1))
  noise_bits = rows.of<NoiseBits>(0, k => head_byte(contents.heads[first + k], 2))
  bits = rows.row_by(k => i32.wrap(contents.details[first + k]))
  fine = rows.of<Byte>(0, k => low_part(bits[k], fine_bits[k]))
  noise = rows.row_by(k => {
    if pulses[k] == 0 { all_noise } else { low_part(bits[k] >> fine_bits[k], noise_bits[k]) }
  })

  var bands = Remainders { low: [0; lanes], high: [0; lanes], pulses }, signs = [u64(0); lanes]
  for k in 0..lanes {
    index = contents.details[first + k] >> (fine_bits[k] + noise_bits[k])
    (bands.low[k], bands.high[k]) = (u32.wrap(index), u32.wrap(index >> 32))
  }

  energies = rows.of<Byte>(0, k => head_byte(contents.heads[first + k], 3))
  norms = quantiser.norms_of(energies, fine, fine_bits)
  tallies = shapes.decode(bands, widths, widest, edit numbers)
  steps = quantiser.shares_of(norms, rows.gap([all_noise; lanes], noise), tallies.squares())
  heights = quantiser.shares_of(norms, noise, rows.gap(widths, tallies.filled()))
  for k in 0..lanes {
    signs[k] = frames.scramble(seed +% u64(channel_of(k, frame.channels) * frame_size + starts[k]))
  }

  // Groups of four are written from each band's start to its end. A band that has fewer groups
  // writes over its own first one, until that's due.
  for group in reverse 0..Int(widest) / 4 {
    skipped = rows.row_by(k => max(widths[k] - i32(4 * group + 4), 0))
    negative = rows.row_by(k => i32.wrap(signs[k] >> skipped[k]))
    var four = [[i32(0); lanes]; 4]
    for at in 0..4 {
      row = numbers[4 * group + 3 - at]
      for k in 0..lanes {
        four[at][k] =
          quantiser.coefficient(row[k], steps[k], heights[k], negative[k] & (1 << at) != 0)
      }
    }

    by_band = rows.zip_four(four[0], four[1], four[2], four[3])
    var targets = [u8(0); lanes]
    for k in 0..lanes { targets[k] = u8((starts[k] + skipped[k]) >> 2) }
    for k in 0..lanes {
      edit values = frame.values[channel_of(k, frame.channels)]
      for at in 0..4 {
        values[4 * Int(targets[k]) + at] = by_band[k / 4][k % 4 * 4 + at]
      }
    }
  }

  var noisy = u64(rows.lanes_where(k => widths[k] > widest))
  while noisy != 0 {
    k = masks.first_set_bit(noisy)
    noisy = masks.clear_first_set_bit(noisy)
    edit band = frame.values[channel_of(k, frame.channels)][starts[k]..]
    match widths[k] {
      16 => fill_noise<1>(edit band, heights[k], signs[k])
      32 => fill_noise<2>(edit band, heights[k], signs[k])
      else => fill_noise<4>(edit band, heights[k], signs[k])
    }
  }
}

inline fn fill_noise<row_count>(edit band: [i32], height: Height, signs: u64) {
  require band.size >= row_count * lanes

  for row in 0..row_count {
    negative = u16.wrap(signs >> (row * lanes))
    noise = rows.row_by(k => quantiser.coefficient(0, 0, height, (negative >> k) & 1 != 0))
    rows.store(edit band, row * lanes, noise)
  }
}

inline fn low_part(bits: i32, count: FineBits) -> Byte { bits & ((i32(1) << count) - 1) }
