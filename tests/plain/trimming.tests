// Trims each side of a stereo loop to within 0.75 dB of its recording.

import ./audition { Totals }
import ../../codec/sound { Sound }

pub fn next_trims(input: Sound, file: [u8], trims: [Int; 2]) -> [Int; 2] {
  is_close = audition.sample(input, file).all(side => {
    10 * side.played <= 11 * side.recorded and 10 * side.recorded <= 11 * side.played
  })

  if is_close { return trims }
  corrected(trims, audition.whole(input, file))
}

fn corrected(trims: [Int; 2], heard: [Totals]) -> [Int; 2] {
  [
    step(trims[0], heard[0].recorded, heard[0].played),
    step(trims[1], heard[1].recorded, heard[1].played),
  ]
}

fn step(trim: Int, recorded: i128, played: i128) -> Int {
  if 16 * played > 19 * recorded and trim > -11 {
    return step(trim - 1, recorded, played * 11 / 12)
  }

  if played > 0 and 19 * played < 16 * recorded and trim < 4 {
    return step(trim + 1, recorded, played * 12 / 11)
  }

  trim
}
