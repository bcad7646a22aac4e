// Chooses a stereo loop's trims, by playing a draft.
//
// A band's energy is stored in steps of 3 dB. Its errors usually average out, but a whistle can be
// rounded the same way in every frame, and be most of its side's power.

import ./audition { Audition, Heard, Totals }
import ./stereo { Trims, max_trim, min_trim }

// Returns the trims that a draft should have, which are the ones that it has if those will do.
pub fn next_trims(audition: Audition, trims: Trims) -> Trims {
  if audition.sample().all(side => is_close(side)) { return trims }

  // A few pieces only give a rough idea, and a wrong one if the sound isn't steady.
  corrected(trims, audition.whole())
}

// Whether a side is within 0.4 dB.
fn is_close(side: Totals) -> Bool {
  10 * max(side.played, side.recorded) <= 11 * min(side.played, side.recorded)
}

// A trim spoils whatever was coded finely, so it only brings a side to within 0.75 dB, which is a
// ratio of 19 to 16. One step is about 12 to 11.
fn corrected(trims: Trims, heard: Heard) -> Trims {
  var next = copy trims
  for channel, edit trim in next {
    var (recorded, played) = (heard[channel].recorded, heard[channel].played)
    while 16 * played > 19 * recorded and trim > min_trim {
      (trim, played) = (trim - 1, played * 11 / 12)
    }

    while 0 < 19 * played < 16 * recorded and trim < max_trim {
      (trim, played) = (trim + 1, played * 12 / 11)
    }
  }

  next
}
