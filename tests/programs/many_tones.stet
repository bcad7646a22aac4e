// Checks that steady tones have at most 3 dB more error near the join than elsewhere, unless the
// join is coded as finely as it can be, or the rest of the loop can't spare the bits. Its arguments
// are how many long loops to draw, and how many short ones.

import parallel
import random
import ../../tests/helpers/tones { Excess }

// The limit on what a join may cost holds back a few, and those have to be good at twice the rate.
const tones_per_starved = 1000

data Outcome { excess: Excess, is_starved: Bool }

fn try_tone(seed: Int, is_long: Bool) -> Outcome {
  var rng = random.new(seed)
  recording = if is_long {
    tones.draw_recording(16_384, [20_000, 60_000, 60_000, 200_000][rng.below(4)], edit rng)
  } else {
    tones.draw_recording(6144, 16_383, edit rng)
  }

  bit_rate = tones.draw_bit_rate(edit rng)
  excess = recording.excess(bit_rate)
  is_starved = excess.avoidable > 3.0 and recording.excess(2 * bit_rate).avoidable <= 3.0
  Outcome { excess, is_starved }
}

fn main() -> u8 {
  [long, short] = Env.args().filter_map(arg => arg.to_int()) else panic("give the numbers of tones")
  outcomes = parallel.filled_by(long + short, seed => try_tone(seed, seed < long))

  var rough = 0
  for seed, Outcome { excess, is_starved } in outcomes {
    if excess.avoidable > 3.0 and not is_starved {
      Console.print("seed {seed} has {excess.avoidable.to_fixed(1)} dB more error at the join")
      rough += 1
    }
  }

  finest = outcomes.map(outcome => outcome.excess.at_finest).filter(excess => excess > 0.0)
  starved = outcomes.filter(outcome => outcome.is_starved).map(outcome => outcome.excess.avoidable)
  Console.print("{rough} of {outcomes.size} are rough at the join")
  Console.print("{finest.size} can't be finer, at up to {(finest.max() else 0.0).to_fixed(1)} dB")
  Console.print("{starved.size} need more bits, at up to {(starved.max() else 0.0).to_fixed(1)} dB")
  if rough == 0 and starved.size <= outcomes.size / tones_per_starved { 0 } else { 1 }
}
