// A hiss gets few bits, and is mostly filled in with noise. It still has to stay where it was put.

import math { tau }
import ./measures { channel_of, coded, decibels, power, rounded }

fn stereo_by(length: Size, sides_at: fn(Int) -> (F64, F64)) -> List<i16> {
  var samples = List<i16>()
  for at in 0..length {
    (left, right) = sides_at(at)
    samples.extend([rounded(left), rounded(right)])
  }

  samples
}

fn hiss(at: Int) -> F64 { F64(at * at).sin() }

fn expect_sides_kept(samples: [i16], result: [i16]) {
  for channel in 0..2 {
    change = decibels(power(channel_of(result, channel)) / power(channel_of(samples, channel)))
    expect change.abs() <= 1.0
  }
}

fn correlation(samples: [i16]) -> F64 {
  (left, right) = (channel_of(samples, 0), channel_of(samples, 1))
  products = List.filled_by(left.size, at => Int(left[at]) * right[at])
  F64(products.sum()) / F64(left.size) / (power(left) * power(right)).sqrt()
}

test "a hiss that's louder on the left stays so, and isn't spread out" {
  samples = stereo_by(48_000, at => (8000.0 * hiss(at), 4000.0 * hiss(at)))
  result = coded(samples, 2, each(12, 32))
  expect_sides_kept(samples, result)
  expect correlation(result) >= 0.78
}

test "equal sides stay equal" {
  result = coded(stereo_by(48_000, at => (8000.0 * hiss(at), 8000.0 * hiss(at))), 2, each(12, 32))
  expect channel_of(result, 0) == channel_of(result, 1)
}

test "a whistle on the left doesn't spill into the right" {
  samples = stereo_by(48_000, at => {
    whistle = 4000.0 * (tau * 15_000.0 * F64(at) / 48_000.0).sin()
    (1000.0 * hiss(at) + whistle, 1000.0 * hiss(at))
  })

  expect_sides_kept(samples, coded(samples, 2, each(12, 32)))
}
