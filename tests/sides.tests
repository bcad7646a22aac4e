// A hiss gets few bits, and is mostly filled in with noise. It still has to stay where it was put.

import ambience { BitRateTooLow }
import math { tau }
import random { Rng }
import ./measures { channel_of, coded, decibels, power, rounded }
import ./rumble

fn stereo_by(length: Size, sides_at: fn(Int) -> (F64, F64)) -> List<i16> {
  var samples = List<i16>()
  for at in 0..length {
    (left, right) = sides_at(at)
    samples.extend([rounded(left), rounded(right)])
  }

  samples
}

fn hiss(at: Int) -> F64 { F64(at * at).sin() }

fn expect_sides_kept(samples: [i16], result: [i16]) {
  for channel in 0..2 {
    change = decibels(power(channel_of(result, channel)) / power(channel_of(samples, channel)))
    expect change.abs() <= 1.0
  }
}

fn correlation(samples: [i16]) -> F64 {
  (left, right) = (channel_of(samples, 0), channel_of(samples, 1))
  products = List.filled_by(left.size, at => Int(left[at]) * right[at])
  F64(products.sum()) / F64(left.size) / (power(left) * power(right)).sqrt()
}

test "a hiss that's louder on the left stays so, and isn't spread out" {
  samples = stereo_by(48_000, at => (8000.0 * hiss(at), 4000.0 * hiss(at)))
  result = coded(samples, 2, each(12, 32))
  expect_sides_kept(samples, result)
  expect correlation(result) >= 0.78
}

test "equal sides stay equal" {
  result = coded(stereo_by(48_000, at => (8000.0 * hiss(at), 8000.0 * hiss(at))), 2, each(12, 32))
  expect channel_of(result, 0) == channel_of(result, 1)
}

test "a whistle on the left doesn't spill into the right" {
  samples = stereo_by(48_000, at => {
    whistle = 4000.0 * (tau * 15_000.0 * F64(at) / 48_000.0).sin()
    (1000.0 * hiss(at) + whistle, 1000.0 * hiss(at))
  })

  expect_sides_kept(samples, coded(samples, 2, each(12, 32)))
}

// The whistle's band has the same energy in every frame, and that's stored in steps of 3 dB.
test "a whistle's side keeps its power, whatever its level" {
  (level, length) = (each(3000.0, 3200.0, 3400.0, 3600.0, 3800.0), each(9600, 80_000))
  samples = stereo_by(length, at => {
    whistle = level * (tau * 20_250.0 * F64(at) / 48_000.0).sin()
    (300.0 * hiss(at) + whistle, 300.0 * hiss(at))
  })

  expect_sides_kept(samples, coded(samples, 2, 12))
}

test "so does a hiss that's loud enough to clip" {
  samples = stereo_by(20_000, at => (32_767.0 * hiss(at), 20_000.0 * hiss(at)))
  expect_sides_kept(samples, coded(samples, 2, 12))
}

// Returns white, dull or bright noise, whose power is 1.
fn any_hiss(length: Size, edit rng: Rng) -> List<F64> {
  hertz = 300.0 * 20.0.pow(rng.float())
  var values =
    rumble.synthesise(length, hertz, rng.below(3), 4000.0, edit rng).map(value => F64(value))
  if rng.below(3) == 0 {
    for at in 1..length by 2 { values[at] = -values[at] }
  }

  values.map(value => value / 4000.0)
}

// Returns each side's share of a sound. It's often near the centre, and may be upside down on one.
fn any_pan(edit rng: Rng) -> (F64, F64) {
  gap = [0.0, 8.0, 8.0, 50.0][rng.below(4)] * rng.float()
  quieter = 10.0.pow(-gap / 20.0) * [1.0, 1.0, 1.0, -1.0][rng.below(4)]
  [(1.0, quieter), (quieter, 1.0)][rng.below(2)]
}

// Returns up to three hisses and two tones, each in its own place.
pub fn any_steady_sound(length: Size, edit rng: Rng) -> List<i16> {
  var sides = List.filled(length, (0.0, 0.0))
  for _ in 0..[1, 1, 2, 3][rng.below(4)] {
    (level, (left, right)) = (1200.0 * 0.1.pow(rng.float()), any_pan(edit rng))
    for at, value in any_hiss(length, edit rng) {
      sides[at] = (sides[at].0 + level * left * value, sides[at].1 + level * right * value)
    }
  }

  for _ in 0..rng.below(3) {
    // A multiple of 375 Hz is the same in every frame, so its errors don't average out.
    hertz = [375.0 * F64(1 + rng.below(60)), 50.0 * 450.0.pow(rng.float())][rng.below(2)]
    (level, (left, right)) = (6000.0 * 0.03.pow(rng.float()), any_pan(edit rng))
    (phase, lag) = (rng.float(), [0.0, 0.0, rng.float()][rng.below(3)])
    for at, edit both in sides {
      turns = phase + hertz * F64(at) / 48_000.0
      both.0 += level * left * (tau * turns).sin()
      both.1 += level * right * (tau * (turns + lag)).sin()
    }
  }

  stereo_by(length, at => sides[at])
}

fn expect_drawn_sides_kept(seed: Int) {
  var rng = random.new(seed)
  length = rng.between(4800, [8000, 30_000, 80_000][rng.below(3)])
  samples = any_steady_sound(length, edit rng)
  result = coded(
    samples,
    2,
    rng.between(12, [12, 32, 100][rng.below(3)]),
  ) catch BitRateTooLow(low) {
    // The header takes much of a short loop's bytes, and a few don't fit in what's left.
    expect length < 16_384 and low.needed <= 16
    coded(samples, 2, low.needed)
  }

  expect_sides_kept(samples, result)
}

test "each side of any steady sound keeps its power" (seed: Int) {
  set_time_limit(120s)
  expect_drawn_sides_kept(seed)
}

// The first is refused at 12 kbit/s, and the second needs a trim of over 1 dB.
test "so do those that were hardest" { expect_drawn_sides_kept(each(545_460_846_656, 29_898)) }

// Noise in a plain sum and difference would leave a correlation of 2ab / (a² + b²).
test "a panned hiss isn't spread out" (seed: Int) {
  set_time_limit(120s)
  var rng = random.new(seed)
  (values, right) =
    (any_hiss(rng.between(4800, 20_000), edit rng), 2.0.pow(2.0 * rng.float() - 1.0))
  samples = stereo_by(values.size, at => (2000.0 * values[at], 2000.0 * right * values[at]))
  result = coded(samples, 2, rng.between(12, 64))
  expect correlation(result) >= 2.0 * right / (1.0 + right * right) - 0.05
}
