// Checks that steady tones have at most 3 dB more error near the join than elsewhere, unless the
// join is coded as finely as it can be. Its argument is how many to draw.

import parallel
import random
import ./tones

fn main() -> u8 {
  count = Env.args().first()?.to_int() else panic("give the number of tones")
  excesses = parallel.filled_by(count, seed => {
    var rng = random.new(seed)
    recording = tones.draw_recording([20_000, 60_000, 60_000, 200_000][rng.below(4)], edit rng)
    recording.excess(tones.draw_bit_rate(edit rng))
  })

  var rough = 0
  for seed, excess in excesses {
    if excess.avoidable > 3.0 {
      Console.print("seed {seed} has {excess.avoidable.to_fixed(1)} dB more error at the join")
      rough += 1
    }
  }

  finest = excesses.map(excess => excess.at_finest).filter(excess => excess > 0.0)
  Console.print("{rough} of {count} are rough at the join")
  Console.print("{finest.size} can't be finer, at up to {(finest.max() else 0.0).to_fixed(1)} dB")
  if rough == 0 { 0 } else { 1 }
}
