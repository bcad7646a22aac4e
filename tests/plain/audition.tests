// Plays a whole file, and compares it with its recording.

import ./clip
import ./layout
import ../../codec/sound { Sound }

// Returns a channel's sum of squared errors. In a long loop, 16 pieces stand for all but the seam.
pub fn sampled_error(input: Sound, file: [u8], channel: Int) -> i128 {
  played = clip.decode(file) catch _ { panic("an encoded frame is well formed") }
  var sum: i128 = 0
  for position, weight in sample_weights(input.length()) {
    at = position * input.channels + channel
    sum += i128(weight) * (Int(played[at]) - input.samples[at]).pow(2)
  }

  sum
}

fn sample_weights(length: Int) -> List<Int> {
  stretches = layout.frame_count(length) - 3
  pieces = stretches.ceil_div(4)
  if pieces <= 16 { return List.filled(length, 1) }

  chosen = List.filled_by(16, section => (2 * section + 1) * pieces / 32)
  List.filled_by(length, position => {
    stretch = (position - 512).floor_div(1024)
    if not (0 <= stretch < stretches) { 16 } else if chosen.has(stretch / 4) { pieces } else { 0 }
  })
}
