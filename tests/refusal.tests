// The rate that a refusal asks for only holds the bands' energies, so its message has to warn.

import ambience { BitRateTooLow, Sound }
import ./measures { closeness, sine }

test "a refusal asks for the least rate that fits, and warns that it may be only noise" {
  samples = List.filled_by(48_000, at => sine(8000.0, 4500.0 * F64(at) / 48_000.0))
  sound = Sound { sample_rate: 48_000, channels: 1, samples }
  expect ambience.encode(sound, 7) fails BitRateTooLow { needed: 8 }
  expect "{BitRateTooLow { needed: 8 }}"
    == "this sound needs at least 8 kbit/s for each channel, and may be only noise without more"
  expect ambience.encode(sound, 8) succeeds
  expect closeness(samples, 12) >= 27.0
}
