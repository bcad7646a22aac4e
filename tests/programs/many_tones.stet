// Checks that steady tones have at most 3 dB more error near the join than elsewhere, unless the
// join is coded as finely as it can be, or the rest of the loop can't spare the bits.

import parallel
import random
import ../../tests/helpers/tones { Excess }

const long_loops = 8000
const short_loops = 4000

// The limit on what a join may cost holds back these four, which have to be good at twice the rate.
// No other tone may be rough for want of bits.
const starved_seeds = [8788, 9496, 10_451, 11_581]

data Outcome { excess: Excess, is_starved: Bool }

fn try_tone(seed: Int) -> Outcome {
  var rng = random.new(seed)
  recording = if seed < long_loops {
    tones.draw_recording(16_384, [20_000, 60_000, 60_000, 200_000][rng.below(4)], edit rng)
  } else {
    tones.draw_recording(6144, 16_383, edit rng)
  }

  bit_rate = tones.draw_bit_rate(edit rng)
  excess = recording.excess(bit_rate)
  is_starved = starved_seeds.has(seed)
    and excess.avoidable > 3.0
    and recording.excess(2 * bit_rate).avoidable <= 3.0
  Outcome { excess, is_starved }
}

fn main() -> u8 {
  outcomes = parallel.filled_by(long_loops + short_loops, seed => try_tone(seed))

  var rough = 0
  for seed, Outcome { excess, is_starved } in outcomes {
    if excess.avoidable > 3.0 and not is_starved {
      Console.print("seed {seed} has {excess.avoidable.to_fixed(1)} dB more error at the join")
      rough += 1
    }
  }

  finest = outcomes.map(outcome => outcome.excess.at_finest).filter(excess => excess > 0.0)
  starved = outcomes.filter(outcome => outcome.is_starved).map(outcome => outcome.excess.avoidable)
  Console.print("{rough} of {outcomes.size} are rough at the join")
  Console.print("{finest.size} can't be finer, at up to {(finest.max() else 0.0).to_fixed(1)} dB")
  Console.print("{starved.size} need more bits, at up to {(starved.max() else 0.0).to_fixed(1)} dB")
  if rough == 0 { 0 } else { 1 }
}
