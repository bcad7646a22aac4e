// What a listener would notice, measured through the package's public calls.

import random
import ./helpers/measures { channel_of, coded, decibels, error_power, errors, power }
import ./helpers/rumble
import ./helpers/waves { sine }
import ../examples/scenes { Scene }

test "more bits sound closer, and the loudness is kept at any rate" {
  (scene, least) = each((Scene.rain, 4.0), (Scene.wind, 20.0), (Scene.market, 17.0))
  samples = scene.synthesise(30_000)
  ratios = [12, 32, 64].map(bit_rate => {
    result = coded(samples, 2, bit_rate)
    expect decibels(power(result) / power(samples)).abs() < 0.5
    decibels(power(samples) / error_power(result, samples))
  })

  expect ratios[1] > least
  expect ratios[0] + 3.0 < ratios[1] < ratios[2] - 3.0
}

test "the demo's scenes are as close as they've always been" {
  set_time_limit(120s)
  (scene, at_32, at_12) =
    each((Scene.rain, 10.2, 5.3), (Scene.wind, 22.8, 11.1), (Scene.market, 20.6, 5.4))
  samples = scene.synthesise(8 * 48_000 + 123)
  for (bit_rate, least) in [(32, at_32), (12, at_12)] {
    expect decibels(power(samples) / error_power(coded(samples, 2, bit_rate), samples))
      >= least - 0.2
  }
}

// The third differences of an error leave out most of its rumble, and keep any hiss.
test "a steady rumble comes back close, and without hiss" {
  var rng = random.new(1)
  samples = rumble.synthesise(48_000, 80.0, 3, 2500.0, edit rng)
  (bit_rate, least, most_hiss) = each((12, 22.0, 150), (32, 39.0, 12))
  result = coded(samples, 1, bit_rate)
  expect decibels(power(samples) / error_power(result, samples)) > least

  var hiss = errors(result, samples)
  for _ in 0..3 {
    hiss = List.filled_by(hiss.size - 8, at => hiss[at + 8] - hiss[at])
  }

  expect hiss.sum(value => value * value) < most_hiss * hiss.size
}

// A smooth sound hides nothing. A click would show as a sudden change in the error's slope.
test "a low hum has no click at the join, and no more error there than elsewhere" {
  length = each(10_240, 10_241, 10_700, 11_263)
  samples = List.filled_by(length, at => sine(20_000.0, 0.1 + F64(23 * at) / F64(length)))
  error = errors(coded(samples, 1, 32), samples)
  bends = List.filled_by(length, at => {
    (error[(at + length - 1) % length] - 2 * error[at] + error[(at + 1) % length]).abs()
  })

  expect bends.all(bend => bend <= 8)
  worst_elsewhere = error[1024..length - 2048].map(value => value.abs()).max() else 0
  expect (error.first_items(256) + error.last_items(256)).all(
    value => value.abs() <= 2 * worst_elsewhere
  )
}

test "wind is as accurate around the join as it is elsewhere" {
  length = each(20_480, 20_481, 21_000)
  samples = Scene.wind.synthesise(length)
  result = coded(samples, 2, 32)
  around_join = error_power(
    result.last_items(2048) + result.first_items(2048),
    samples.last_items(2048) + samples.first_items(2048),
  )

  expect decibels(around_join / error_power(result, samples)) < 3.0
}

test "a drip has no noise ahead of it, even across the join" {
  (length, start) = (6001, each(10, 900, 1024, 1030, 2040, 5200, 5990))
  var samples = List.filled(length, i16(0))
  for time in 0..1500 {
    samples[(start + time) % length] = sine(20_000.0 * (-F64(time) / 200.0).exp(), F64(time) / 30.0)
  }

  // Two short blocks may overlap the start. A long block would reach up to 2,048 samples ahead.
  result = coded(samples, 1, 32)
  for ahead in 256..2048 { expect result[(start - ahead).floor_mod(length)] == 0 }
  expect decibels(power(samples) / error_power(result, samples)) > 20.0
}

test "a silent loop stays silent" {
  silence = List.filled(6000, i16(0))
  expect coded(silence, each(1, 2), 32) == silence
}

test "a sound at full scale clips, and doesn't wrap around" {
  (period, channels) = (each(300, 9999), each(1, 2))
  samples = List.filled_by(6000, at => if at / period % 2 == 0 { i16(32_767) } else { -32_768 })
  result = coded(samples, channels, 96)
  for at, sample in samples { expect result[at].sign() == sample.sign() }
}

test "a sound in the centre stays there, and so does one at the side" {
  rain = Scene.rain.synthesise(10_000)
  centred = coded(List.filled_by(rain.size, at => rain[at - at % 2]), 2, 16)
  expect channel_of(centred, 0) == channel_of(centred, 1) and power(centred) > power(rain) / 4.0

  at_left = coded(List.filled_by(rain.size, at => if at % 2 == 0 { rain[at] } else { 0 }), 2, 16)
  expect power(channel_of(at_left, 1)) == 0.0 and power(at_left) > power(rain) / 8.0
}

test "a faint tick on the left leaves the right silent" {
  var samples = List.filled(2 * 10_240, i16(0))
  samples[2 * 4600] = 28
  expect channel_of(coded(samples, 2, 32), 1).count(sample => sample != 0) == 0
}

// Returns silence with some ticks, tones and bursts of noise in it. Half of them are faint.
fn sparse_sounds(length: Size, edit rng: random.Rng) -> List<i16> {
  var samples = List.filled(length, i16(0))
  for _ in 0..rng.below(2 + length / 2000) {
    (start, size) = (rng.below(length), [1, 1 + rng.below(3000)][rng.below(2)])
    level = [64.0, 32_000.0][rng.below(2)] * rng.float()
    (pitch, noise) = (rng.float() / 2.0, F64(rng.below(2)))
    for time in 0..size {
      samples[(start + time) % length] = sine(level, 0.25 + pitch * F64(time) + noise * rng.float())
    }
  }

  samples
}

// A sound spreads over the windows that hold it, and the longest has 2,048 samples.
fn expect_silence_kept(original: [i16], result: [i16]) {
  var quiet_for = 0
  for at in -2047..original.size + 2047 {
    quiet_for = if original[at.floor_mod(original.size)] == 0 { quiet_for + 1 } else { 0 }
    if quiet_for > 2 * 2047 { expect result[at - 2047] == 0 }
  }
}

test "a channel is silent away from its own sounds, whatever the other has" (seed: Int) {
  var rng = random.new(seed)
  length = 1 + rng.below(60_000)
  sides = [sparse_sounds(length, edit rng), sparse_sounds(length, edit rng)]
  result = coded(List.filled_by(2 * length, at => sides[at % 2][at / 2]), 2, 24 + rng.below(64))
  for channel, side in sides { expect_silence_kept(side, channel_of(result, channel)) }
}
