// test/many_conversions.sh draws other tones and rates.

import ./helpers/conversion { Trial }

test "a converted tone repeats exactly from its first sample, with an error 60 dB below it" {
  set_time_limit(120s)
  (hertz, clip_rate) = each((1000, 44_100), (15_000, 44_100), (1000, 8000), (1000, 96_000))
  outcome = Trial { hertz, clip_rate, rate: 48_000 }.run()
  expect outcome.is_repeating and outcome.error <= -60.0
  expect outcome.loudness.abs() < 1.0
}

test "a tone that's too high for the mixer comes out 60 dB down" {
  set_time_limit(120s)
  expect Trial { hertz: 30_000, clip_rate: 96_000, rate: 48_000 }.run().loudness <= -60.0
}
