// Plays a whole file, and compares it with its recording.

import ./clip
import ./layout
import ../../codec/sound { Sound }

// Weighted sums of squares in one channel.
pub data Totals { recorded: i128 = 0, played: i128 = 0, error: i128 = 0 }

// In a long loop, 16 pieces stand for all but the seam.
pub fn sample(input: Sound, file: [u8]) -> List<Totals> {
  play(input, file, sample_weights(input.length()))
}

pub fn whole(input: Sound, file: [u8]) -> List<Totals> {
  play(input, file, List.filled(input.length(), 1))
}

fn play(input: Sound, file: [u8], weights: [Int]) -> List<Totals> {
  played = clip.decode(file) catch _ { panic("an encoded frame is well formed") }
  var heard = List.filled(input.channels, Totals {})
  for at, sample in input.samples {
    weight = i128(weights[at / input.channels])
    edit totals = heard[at % input.channels]
    totals.recorded += weight * Int(sample).pow(2)
    totals.played += weight * Int(played[at]).pow(2)
    totals.error += weight * (Int(played[at]) - sample).pow(2)
  }

  heard
}

fn sample_weights(length: Int) -> List<Int> {
  stretches = layout.frame_count(length) - 3
  pieces = stretches.ceil_div(4)
  if pieces <= 16 { return List.filled(length, 1) }

  chosen = List.filled_by(16, section => (2 * section + 1) * pieces / 32)
  List.filled_by(length, position => {
    stretch = (position - 512).floor_div(1024)
    if not (0 <= stretch < stretches) { 16 } else if chosen.has(stretch / 4) { pieces } else { 0 }
  })
}
