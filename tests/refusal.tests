// The rate that a refusal asks for only holds the bands' energies, so its message has to warn.

import ambience { BitRateTooLow, Sound }
import random
import ./helpers/measures { closeness, encoded }
import ./helpers/tones { Recording, Tone }
import ./helpers/waves { sine }

test "a refusal asks for the least rate that fits, and warns that it may be only noise" {
  samples = List.filled_by(48_000, at => sine(8000.0, 4500.0 * F64(at) / 48_000.0))
  sound = Sound { sample_rate: 48_000, channels: 1, samples }
  expect ambience.encode(sound, 7) fails BitRateTooLow { needed: 8 }
  expect "{BitRateTooLow { needed: 8 }}"
    == "this sound needs at least 8 kbit/s for each channel, and may be only noise without more"
  expect ambience.encode(sound, 8) succeeds
  expect closeness(samples, 12) >= 27.0
}

test "a second of silence needs 4 kbit/s, and uses no more at any rate" {
  silence = List.filled(48_000, i16(0))
  expect encoded(silence, 1, 3) fails BitRateTooLow { needed: 4 }
  file = encoded(silence, 1, 4)
  (header, index, frames) = (27, 110, 47 * 6)
  expect file.starts_with("AMB1") and file.size == header + index + frames
  expect encoded(silence, 1, 65_535) == file
}

// README.md gives this margin.
test "any tone of up to 12 kHz is refused with the warning, and is close with 4 kbit/s more" {
  set_time_limit(120s)
  var rng = random.new(each(0..100)), needed = 0
  length = rng.between(6144, 30_000)
  tone = Tone {
    cycles: 1 + rng.below(length / [4, 40][rng.below(2)]),
    level: 16_000.0 * 0.01.pow(rng.float()),
    phase: rng.float(),
  }

  recording = Recording { length, tones: [tone] }
  _ = recording.measure(1) catch refusal {
    expect "{refusal}".ends_with(", and may be only noise without more")
    needed = refusal.needed
  }

  expect needed > 1 and recording.measure(needed + 4).1[0].whole <= -14.0
}
