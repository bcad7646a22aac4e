// A hum or a whistle hides no error, so it shows whether the join is coded as well as the rest.

import ambience { Sound }
import random
import ./helpers/measures { closeness, encoded }
import ./helpers/tones { Recording, Tone }
import ./helpers/waves { ticked_hum }

test "a tone has no burst of distortion at the join, and the rest doesn't pay for that" {
  (length, tone, bit_rate, most_bytes, near_join, whole) = each(
    (48_228, Tone { cycles: 3898, harmonics: 4 }, 16, 2009, -9.65, -18.2),
    (28_673, Tone { cycles: 140 }, 12, 896, -27.65, -35.6),
    (32_344, Tone { cycles: 630 }, 12, 1010, -26.45, -32.8),
    (25_601, Tone { cycles: 502 }, 16, 1066, -35.65, -41.0),
  )

  (size, errors) = Recording { length, tones: [tone] }.measure(bit_rate)
  expect errors[0].excess() <= 3.0
  expect size <= most_bytes

  // With no boosts, both of these are just over their limits.
  expect errors[0].near_join < near_join and errors[0].whole < whole
}

test "a tone in a loop of a fifth of a second or less has an even join" {
  (length, cycles, bit_rate, most_bytes, near_join) =
    each((6331, 77, 16, 263, -26.15), (9437, 1623, 12, 294, -12.75))
  (size, errors) = Recording { length, tones: [Tone { cycles }] }.measure(bit_rate)
  expect errors[0].excess() <= 3.0
  expect size <= most_bytes

  // With no boosts, this is just over its limit.
  expect errors[0].near_join < near_join
}

test "each of two tones in stereo has an even join" {
  recording = Recording { length: 28_673, tones: [Tone { cycles: 140 }, Tone { cycles: 558 }] }
  (size, errors) = recording.measure(12)
  expect errors[each(0, 1)].excess() <= 3.0
  expect size <= 1792
}

test "a tone that's so deep that it's louder at the join still has an even join" {
  (_, errors) = Recording { length: 6323, tones: [Tone { cycles: 1, harmonics: 4 }] }.measure(12)
  expect errors[0].excess() <= 3.0
}

test "a join is made even one frame at a time, where boosting several would cost too much" {
  (length, tone) = each(
    (18_813, Tone { cycles: 6575, harmonics: 4 }),
    (19_457, Tone { cycles: 114, harmonics: 4 }),
  )
  (_, errors) = Recording { length, tones: [tone] }.measure(12)
  expect errors[0].excess() <= 3.0
}

test "a tone in a whole number of frames is even and close" {
  (_, errors) = Recording { length: 28_672, tones: [Tone { cycles: 140 }] }.measure(12)
  expect errors[0].excess().abs() <= 1.0 and errors[0].whole <= -38.0
}

// test/many_tones.sh draws thousands more, and longer ones.
test "any steady tone has at most 3 dB more error near the join than elsewhere" {
  set_time_limit(120s)
  var rng = random.new(each(0..100))
  (shortest, longest) = each((6144, 16_383), (16_384, 20_000))
  recording = tones.draw_recording(shortest, longest, edit rng)
  expect recording.excess(tones.draw_bit_rate(edit rng)).avoidable <= 3.0
}

test "a clatter at the join doesn't take the bits of a quiet background" {
  var rng = random.new(1)
  length = each(8000, 20_000)
  samples = List.filled_by(length, at => {
    level = if at < 500 or at > length - 1000 { 20_000 } else { 500 }
    i16(rng.between(-level, level))
  })

  expect ambience.encode(Sound { sample_rate: 48_000, channels: 1, samples }).starts_with("AMB1")
}

test "a tick at the join doesn't turn a hum into noise" {
  set_time_limit(120s)
  (length, bit_rate, least) = each((48_000, 12, 31.0), (24_000, 16, 29.0), (24_000, 20, 29.0))
  samples = ticked_hum(length)
  expect samples[..4] == [0, 6795, -5929, 3485]
  expect closeness(samples, bit_rate) >= least
  file = ambience.encode(Sound { sample_rate: 48_000, channels: 1, samples }, bit_rate)
  expect file.size <= 125 * bit_rate * length / 48_000
}

test "a join only gets extra bits in a loop of 6,144 samples or more" {
  (length, magic) = each((6143, "AMB1"), (6144, "AMB2"))
  file = encoded(ticked_hum(length), 1, 32)
  expect file.starts_with(magic) and file.size == 508
}
