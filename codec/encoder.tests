import ambience
import math { tau }
import random { Rng }
import ./clip { Clip }
import ../examples/scenes { Scene }
import ../tests/helpers/measures { error_power }
import ../tests/helpers/waves { rounded }

test "a file uses nearly all of its bit rate, and no more" {
  samples = each(Scene.all).synthesise(48_000)
  bit_rate = each(12, 32, 64)
  file = encode(Sound { sample_rate: 48_000, channels: 2, samples }, bit_rate)
  expect 240 * bit_rate <= file.size <= 250 * bit_rate
  expect Clip.open(file).length == 48_000
}

test "a bit rate that's too low is refused, with the lowest that works" {
  var rng = random.new(1)
  samples = List.filled_by(each(1, 700, 20_000), _ => i16(rng.below(20_000)))
  input = Sound { sample_rate: each(48_000, 192_000), channels: 1, samples }
  var needed = 0
  _ = encode(input, 1) catch e { needed = e.needed }
  expect needed > 1
  expect encode(input, needed - 1) fails BitRateTooLow { .. }
  expect encode(input, needed) succeeds
}

test "the extremes of sample rate and bit rate work" {
  samples = List.filled_by(1500, at => i16(at * at % 999))
  sample_rate = each(1, 0xffff_ffff)
  file = encode(Sound { sample_rate, channels: 2, samples }, 0xffff)
  expect Clip.open(file).sample_rate() == sample_rate
}

// Returns a hum that may have a faint tick, drip or clatter near its join.
fn disturbed_hum(length: Size, edit rng: Rng) -> List<i16> {
  (cycles, level) = (F64(1 + rng.below(length / 200)), 16_000.0 * 0.05.pow(rng.float()))
  var samples =
    List.filled_by(length, at => rounded(level * (tau * cycles * F64(at) / F64(length)).sin()))
  (start, size) = (rng.between(-1500, 500), [0, 10, 1 + rng.below(500)][rng.below(3)])
  (peak, pitch, noise) = (level * rng.float(), rng.float() / 2.0, F64(rng.below(2)))
  for time in 0..size {
    turns = pitch * F64(time) + noise * rng.float()
    samples[(start + time).floor_mod(length)] += rounded(peak * (tau * turns).sin())
  }

  samples
}

fn without_boosts(input: Sound, bit_rate: BitRate) -> List<u8> {
  Drafter { input, survey: Survey(input), allowed: allowed_size(input, bit_rate) }.unboosted().file
}

fn errors_by_channel(file: [u8], sides: [List<i16>]) -> List<F64> {
  played = ambience.decode(Clip.open(file))
  List.filled_by(sides.size, channel => {
    side = sides[channel]
    error_power(List.filled_by(side.size, at => played[at * sides.size + channel]), side)
  })
}

test "boosts never add more than 3 dB to a channel's error over the whole loop" {
  set_time_limit(120s)
  var rng = random.new(each(0..60))
  (length, channels) = (rng.between(6144, [24_000, 24_000, 65_536][rng.below(3)]), 1 + rng.below(2))
  sides = List.filled_by(channels, _ => disturbed_hum(length, edit rng))
  samples = List.filled_by(length * channels, at => sides[at % channels][at / channels])
  input = Sound { sample_rate: 48_000, channels, samples }
  var bit_rate = rng.between(12, 20)
  file = encode(input, bit_rate) catch e {
    bit_rate = e.needed
    encode(input, bit_rate)
  }

  before = errors_by_channel(without_boosts(input, bit_rate), sides)
  for channel, error in errors_by_channel(file, sides) {
    expect error <= 10.0.pow(0.3) * before[channel]
  }
}
