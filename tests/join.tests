// A hum or a whistle hides no error, so it shows whether the join is coded as well as the rest.

import random
import ../examples/tones { Recording, Tone }

// Each has a length, cycles, harmonics and a bit rate, then the most bytes that it may take, and
// an error that its join only gets below if it has more bits than other frames.
const hard_tones = [
  (48_228, 3898, 4, 16, 2009, -9.65),
  (28_673, 140, 1, 12, 896, -27.65),
  (32_344, 630, 1, 12, 1010, -26.45),
  (25_601, 502, 1, 16, 1066, -35.65),
]

test "a tone has no burst of distortion at the join" {
  (length, cycles, harmonics, bit_rate, most_bytes, unaided) = hard_tones[each(0..hard_tones.size)]
  (size, errors) = Recording { length, tones: [Tone { cycles, harmonics }] }.measure(bit_rate)
  expect errors[0].excess() <= 3.0
  expect errors[0].near_join < unaided
  expect size <= most_bytes
}

test "nor does either of two tones in stereo" {
  recording = Recording { length: 28_673, tones: [Tone { cycles: 140 }, Tone { cycles: 558 }] }
  (size, errors) = recording.measure(12)
  expect errors[each(0, 1)].excess() <= 3.0
  expect size <= 1792
}

test "a tone in a whole number of frames is even and close" {
  (_, errors) = Recording { length: 28_672, tones: [Tone { cycles: 140 }] }.measure(12)
  expect errors[0].excess().abs() <= 1.0 and errors[0].whole <= -38.0
}

// test/many_tones.sh draws thousands more, and longer ones.
test "any steady tone has at most 3 dB more error near the join than elsewhere" {
  set_time_limit(120s)
  var rng = random.new(each(0..100))
  recording = tones.draw_recording(20_000, edit rng)
  expect recording.excess(tones.draw_bit_rate(edit rng)).avoidable <= 3.0
}
