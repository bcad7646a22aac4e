// A buzz has a sharp edge in every cycle, but it's a steady sound.

import ambience { Channels, Clip, Sound }
import crc
import math { tau }
import random { Rng }
import ./helpers/checksums
import ./helpers/measures { channel_of, closeness, coded, decibels, encoded, error_power, power }
import ./helpers/waves { rounded, sawtooth }

test "a low sawtooth is accepted at 12 kbit/s, and is close at 32" {
  samples = sawtooth(48_000, each(400, 320, 800))
  sound = Sound { sample_rate: 48_000, channels: 1, samples }
  expect ambience.encode(sound, 12) succeeds
  expect ambience.encode(sound, 32).size <= 4000
  expect closeness(samples, 32) >= 14.0
}

test "ten seconds of a low sawtooth are close at 32 kbit/s" {
  expect closeness(sawtooth(480_000, 400), 32) >= 14.0
}

test "a low sawtooth that has no overtones above 20 kHz is close at 32 kbit/s" {
  cycle = List.filled_by(400, at => {
    var sum = 0.0
    for h in 1..=166 { sum += 6000.0 / F64(h) * (tau * F64(h * at) / 400.0).sin() }
    rounded(sum)
  })

  expect closeness(List.filled_by(48_000, at => cycle[at % 400]), 32) >= 14.0
}

test "a sawtooth that's louder on the left gives exactly these bytes and samples" {
  samples = sawtooth(48_000, 400).flat_map(left => [left, left / 2])
  file = encoded(samples, 2, 32)
  expect file.starts_with("AMB3") and file.size == 7959 and crc.crc32(0, file) == 0x3027_1bf4

  played = ambience.decode(Clip.open(file))
  expect checksums.of_samples(played) == 0x2929_2bc3
  for channel in 0..2 {
    side = channel_of(samples, channel)
    expect decibels(power(side) / error_power(channel_of(played, channel), side)) >= 17.0
  }
}

// Returns a sawtooth or a square wave of 50 to 240 Hz, at any level. It may have a whole number of
// cycles, or of samples in each cycle, or neither.
fn any_buzz(length: Size, edit rng: Rng) -> List<i16> {
  drawn = 48_000.0 / (50.0 + 190.0 * rng.float())
  period = [F64(length) / (F64(length) / drawn).round(), drawn.round(), drawn][rng.below(3)]
  level = 32_767.0 * [1.0, 0.3, 0.001.pow(rng.float())][rng.below(3)]
  (phase, is_square) = (rng.float(), rng.below(2) == 0)
  List.filled_by(length, at => {
    turns = phase + F64(at) / period
    part = turns - turns.floor()
    rounded(level * (2.0 * (if is_square { part.round() } else { part }) - 1.0))
  })
}

test "any low buzz is accepted at 16 kbit/s, and is close at 32" (channels: Channels, seed: Int) {
  set_time_limit(120s)
  var rng = random.new(seed)
  length = rng.between(16_384, [16_600, 30_000][rng.below(2)])
  sides = List.filled_by(channels, _ => any_buzz(length, edit rng))
  samples = List.filled_by(length * channels, at => sides[at % channels][at / channels])
  expect ambience.encode(Sound { sample_rate: 48_000, channels, samples }, 16) succeeds
  expect decibels(power(samples) / error_power(coded(samples, channels, 32), samples)) >= 12.0
}
