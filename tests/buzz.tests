// A buzz has a sharp edge in every cycle, but it's a steady sound.

import ambience { Sound }
import math { tau }
import ./measures { closeness, rounded }

fn sawtooth(length: Size, period: Int) -> List<i16> {
  List.filled_by(length, at => i16(at % period * 50 - 25 * period))
}

test "a low sawtooth is accepted at 12 kbit/s, and is close at 32" {
  samples = sawtooth(48_000, each(400, 320, 800))
  sound = Sound { sample_rate: 48_000, channels: 1, samples }
  expect ambience.encode(sound, 12) succeeds
  expect ambience.encode(sound, 32).size <= 4000
  expect closeness(samples, 32) >= 14.0
}

test "so is ten seconds of one" { expect closeness(sawtooth(480_000, 400), 32) >= 14.0 }

test "and one that has no overtones above 20 kHz" {
  cycle = List.filled_by(400, at => {
    var sum = 0.0
    for h in 1..=166 { sum += 6000.0 / F64(h) * (tau * F64(h * at) / 400.0).sin() }
    rounded(sum)
  })

  expect closeness(List.filled_by(48_000, at => cycle[at % 400]), 32) >= 14.0
}
