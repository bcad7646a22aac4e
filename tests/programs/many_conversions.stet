// Converts drawn tones between drawn rates, and compares each with an ideal conversion. Its
// argument is how many to draw.
//
// The codec turns some tones into broad noise. If that reaches half of the lower rate, only an
// endless filter could match the ideal, so there the error just has to be less than that noise.

import parallel
import random { Rng }
import ../../tests/helpers/conversion { Trial }

const usual_rates = [8000, 11_025, 16_000, 22_050, 32_000, 44_100, 48_000, 96_000, 192_000]

fn draw_rate(edit rng: Rng) -> Int {
  [usual_rates[rng.below(usual_rates.size)], rng.between(8000, 192_000)][rng.below(2)]
}

// Returns a tone that has to be kept, or one that has to be removed. Many are near their limit.
fn draw_trial(edit rng: Rng) -> Trial {
  (clip_rate, rate) = (draw_rate(edit rng), draw_rate(edit rng))
  (kept, removed) = ((4 * min(clip_rate, rate) - 1) / 10, 6 * rate / 10 + 1)
  nearness = [1, 20][rng.below(2)]
  hertz = if removed < clip_rate / 2 and rng.below(2) == 0 {
    removed + rng.below(clip_rate / 2 - removed) / nearness
  } else {
    kept - rng.below(kept) / nearness
  }

  Trial { hertz, clip_rate, rate }
}

fn main() -> u8 {
  count = Env.args().first()?.to_int() else panic("give the number of tones")
  results = parallel.filled_by(count, seed => {
    var rng = random.new(seed)
    trial = draw_trial(edit rng)
    (trial, trial.run() catch _ { panic("64 kbit/s is enough for a tone") })
  })

  var wrong = 0
  for (trial, outcome) in results {
    if outcome.error > max(-60.0, outcome.edge) or not outcome.is_repeating {
      Console.print("{trial} gave {outcome}")
      wrong += 1
    }
  }

  noisy = results.filter(((_, outcome)) => outcome.error > -60.0).map(((trial, _)) => trial.hertz)
  Console.print("{wrong} of {count} are wrong")
  Console.print("{noisy.size} are over -60 dB, at {noisy.min() else 0} Hz or more")
  if wrong == 0 { 0 } else { 1 }
}
