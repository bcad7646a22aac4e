import math { pi }
import random
import ./steady

type TestLength = Int where 1 <= it <= 8000

fn loud_noise(size: Size, seed: Int) -> List<i16> {
  var rng = random.new(seed)
  List.filled_by(size, _ => i16(rng.below(65_536) - 32_768))
}

// Each bit of the pattern chooses one frame's window.
fn windows_from(pattern: Int, length: Int) -> List<Window> {
  List.filled_by(layout.frame_count(length), frame => Window.all[(pattern >> frame) & 1])
}

fn expect_round_trip(samples: [i16], channels: Channels, pattern: Int) {
  sound = Sound { sample_rate: 48_000, channels, samples }
  result = steady.round_trip(sound, windows_from(pattern, sound.length()))
  expect result.size == samples.size
  for at, sample in samples { expect (Int(result[at]) - sample).abs() <= 1 }
}

test "a loop comes back across every sequence of windows" {
  expect_round_trip(loud_noise(each(4096, 3073, 3700), 1), 1, each(0..16))
}

test "so does one with full frames outside its seam" {
  expect_round_trip(loud_noise(6000, 1), 1, each(0..16))
}

test "the shortest loops come back" {
  length = each(1, 2, 3, 7, 8, 9, 15, 17, 128, 1023, 1024, 1025, 2047)
  expect_round_trip(loud_noise(2 * length, 2), 2, each(0..4))
}

test "any loop comes back" (length: TestLength, channels: Channels, pattern: u8, seed: Int) {
  expect_round_trip(loud_noise(length * channels, seed), channels, pattern)
}

test "the loudest loops come back" {
  period = each(1, 2, 50, 9999)
  samples = List.filled_by(3500, at => if at / period % 2 == 0 { i16(-32_768) } else { 32_767 })
  expect_round_trip(samples, 1, each(0b0000, 0b0110, 0b1001))
}

// The window's height, at a distance inside an edge whose overlap reaches this far each way.
fn plain_slope(inside: F64, reach: Int) -> F64 {
  progress = ((inside + F64(reach)) / F64(2 * reach)).clamp(0.0, 1.0)
  (pi / 2.0 * (pi / 2.0 * progress).sin().powi(2)).sin()
}

// One coefficient of the textbook MDCT, whose window wraps around the loop.
fn plain_mdct(samples: [i16], start: Int, size: Int, reaches: (Int, Int), bin: Int) -> F64 {
  var sum = 0.0
  for at in -reaches.0..size + reaches.1 {
    time = F64(at) + 0.5
    height = plain_slope(time, reaches.0) * plain_slope(F64(size) - time, reaches.1)
    sample = F64(samples[(start + at).floor_mod(samples.size)])
    sum += sample * height * (pi / F64(size) * time * (F64(bin) + 0.5)).cos()
  }

  sum * (2.0 / F64(size)).sqrt()
}

// A round trip would also pass if the blocks didn't overlap at all.
test "the coefficients are the textbook MDCT's, across the join and at a switch" {
  samples = loud_noise(3472, 3)  // The frames have 1024, 1024, 712 and 712 samples.
  sound = Sound { sample_rate: 48_000, channels: 1, samples }
  windows = [Window.long, :short, :long, :long]
  (frame, offset, size, reaches) = each(
    (0, 0, 1024, (356, 64)),
    (1, 0, 128, (64, 64)),
    (1, 896, 128, (64, 64)),
    (2, 0, 712, (64, 356)),
    (3, 0, 712, (356, 356)),
  )

  coefficients = analyse(sound, windows, frame).values[0]
  for bin in 0..size by 37 {
    exact = plain_mdct(samples, layout.frame_start(3472, frame) + offset, size, reaches, bin)
    expect (F64(coefficients[offset + bin]) / F64(1 << extra_bits) - exact).abs() < 0.25
  }
}
