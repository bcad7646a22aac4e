import math { tau }
import ../tests/helpers/waves { rounded }

// Returns a filter's worst error at a few places, as a fraction of a tone's peak. The tone is a
// fraction of the lower rate, and should come out times `gain`.
fn worst_error(clip_rate: Rate, rate: Rate, pitch: F64, gain: F64) -> F64 {
  filter = Filter(clip_rate, rate)
  radians = tau * pitch * F64(min(clip_rate, rate)) / F64(clip_rate)
  cosines = tone(filter, at => (radians * at).cos())
  sines = tone(filter, at => (radians * at).sin())
  var worst = 0.0
  for part in [0, 1, rate / 7, rate / 3, rate / 2, rate - 1] {
    (cos, sin) = filter.apply(cosines, sines, part)
    angle = radians * F64(part) / F64(rate)
    error =
      (F64(cos) / 30_000.0 - gain * angle.cos()).hypot(F64(sin) / 30_000.0 - gain * angle.sin())
    worst = max(worst, error)
  }

  worst
}

fn tone(filter: Filter, wave: fn(F64) -> F64) -> List<i16> {
  List.filled_by(filter.taps(), tap => rounded(30_000.0 * wave(F64(tap - filter.lead()))))
}

type Thousandths = Int where 0 <= it <= 1000

test "a tone up to 0.45 of the lower rate is kept, with no delay" (
  clip_rate: Rate,
  rate: Rate,
  pitch: Thousandths,
) {
  expect worst_error(clip_rate, rate, 0.45 * F64(pitch) / 1000.0, gain: 1.0) < 0.0007
}

test "a tone from 0.55 of the mixer's rate is removed" (a: Rate, b: Rate, pitch: Thousandths) {
  (clip_rate, rate) = (max(a, b), min(a, b))
  highest = 0.5 * F64(clip_rate) / F64(rate)
  if highest >= 0.55 {
    expect worst_error(clip_rate, rate, 0.55 + (highest - 0.55) * F64(pitch) / 1000.0, 0.0) < 0.0007
  }
}

test "the samples that add up to the most go past full scale, and don't overflow" {
  (clip_rate, rate) = each((min_rate, max_rate), (max_rate, min_rate), (48_001, 48_000))
  filter = Filter(clip_rate, rate)
  radians = tau * 0.5 * F64(min(clip_rate, rate)) / F64(clip_rate)
  highest = List.filled_by(filter.taps(), tap => {
    if (radians * (F64(tap - filter.lead()) - 0.5).abs()).sin() > 0.0 {
      i16(32_767)
    } else {
      -32_768
    }
  })

  (high, low) = filter.apply(highest, highest.map(sample => ~sample), rate / 2)
  expect 65_536 < high < 98_304 and -98_304 < low < -65_536
}

test "filtered silence stays silent" (clip_rate: Rate, rate: Rate) {
  filter = Filter(clip_rate, rate)
  silence = List.filled(filter.taps(), i16(0))
  expect filter.apply(silence, silence, rate / 3) == (0, 0)
}
