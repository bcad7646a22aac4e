// A hiss gets few bits, and is mostly filled in with noise. It still has to stay where it was put.

import ambience { BitRateTooLow }
import random
import ./helpers/measures { channel_of, coded, decibels, encoded, power }
import ./helpers/panned { any_hiss, any_steady_sound }
import ./helpers/waves { hiss_at, stereo_by, tone_at }

fn expect_sides_kept(samples: [i16], result: [i16]) {
  for channel in 0..2 {
    change = decibels(power(channel_of(result, channel)) / power(channel_of(samples, channel)))
    expect change.abs() <= 1.0
  }
}

fn correlation(samples: [i16]) -> F64 {
  (left, right) = (channel_of(samples, 0), channel_of(samples, 1))
  products = List.filled_by(left.size, at => Int(left[at]) * right[at])
  F64(products.sum()) / F64(left.size) / (power(left) * power(right)).sqrt()
}

test "a hiss that's louder on the left stays so, and isn't spread out" {
  samples = stereo_by(48_000, at => (8000.0 * hiss_at(at), 4000.0 * hiss_at(at)))
  result = coded(samples, 2, each(12, 32))
  expect_sides_kept(samples, result)
  expect correlation(result) >= 0.78
}

test "equal sides stay equal" {
  result =
    coded(stereo_by(48_000, at => (8000.0 * hiss_at(at), 8000.0 * hiss_at(at))), 2, each(12, 32))
  expect channel_of(result, 0) == channel_of(result, 1)
}

test "a whistle on the left doesn't spill into the right" {
  samples = stereo_by(48_000, at => {
    whistle = 4000.0 * tone_at(15_000.0, at)
    (1000.0 * hiss_at(at) + whistle, 1000.0 * hiss_at(at))
  })

  expect_sides_kept(samples, coded(samples, 2, each(12, 32)))
}

test "a sound is refused rather than lose its place" {
  samples = stereo_by(5200, at => {
    (2000.0 * hiss_at(at) + 4000.0 * tone_at(15_000.0, at), 1000.0 * hiss_at(at))
  })

  expect encoded(samples, 2, 12) fails BitRateTooLow { needed: 13 }
  file = encoded(samples, 2, 13)
  expect file.starts_with("AMB3") and file.size == 348
  expect_sides_kept(samples, coded(samples, 2, 13))
}

// The whistle's band has the same energy in every frame, and that's stored in steps of 3 dB.
test "a whistle's side keeps its power, whatever its level" {
  (level, length) = (each(3000.0, 3200.0, 3400.0, 3600.0, 3800.0), each(9600, 80_000))
  samples = stereo_by(length, at => {
    whistle = level * tone_at(20_250.0, at)
    (300.0 * hiss_at(at) + whistle, 300.0 * hiss_at(at))
  })

  expect_sides_kept(samples, coded(samples, 2, 12))
}

test "each side of a hiss that's loud enough to clip keeps its power" {
  samples = stereo_by(20_000, at => (32_767.0 * hiss_at(at), 20_000.0 * hiss_at(at)))
  expect_sides_kept(samples, coded(samples, 2, 12))
}

fn expect_drawn_sides_kept(seed: Int) {
  var rng = random.new(seed)
  length = rng.between(4800, [8000, 30_000, 80_000][rng.below(3)])
  samples = any_steady_sound(length, edit rng)
  result = coded(
    samples,
    2,
    rng.between(12, [12, 32, 100][rng.below(3)]),
  ) catch BitRateTooLow(low) {
    // The header takes much of a short loop's bytes, and a few don't fit in what's left.
    expect length < 16_384 and low.needed <= 16
    coded(samples, 2, low.needed)
  }

  expect_sides_kept(samples, result)
}

test "each side of any steady sound keeps its power" (seed: Int) {
  set_time_limit(120s)
  expect_drawn_sides_kept(seed)
}

// The first is refused at 12 kbit/s, and the second needs a trim of over 1 dB.
test "each side of the hardest drawn sounds keeps its power" {
  expect_drawn_sides_kept(each(545_460_846_656, 29_898))
}

// Noise in a plain sum and difference would leave a correlation of 2ab / (a² + b²).
test "a panned hiss isn't spread out" (seed: Int) {
  set_time_limit(120s)
  var rng = random.new(seed)
  (values, right) =
    (any_hiss(rng.between(4800, 20_000), edit rng), 2.0.pow(2.0 * rng.float() - 1.0))
  samples = stereo_by(values.size, at => (2000.0 * values[at], 2000.0 * right * values[at]))
  result = coded(samples, 2, rng.between(12, 64))
  expect correlation(result) >= 2.0 * right / (1.0 + right * right) - 0.05
}
