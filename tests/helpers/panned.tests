// Draws steady stereo sounds, whose hisses and tones are in any place.

import math { tau }
import random { Rng }
import ./rumble
import ./waves { stereo_by }

// Returns white, dull or bright noise, whose power is 1.
pub fn any_hiss(length: Size, edit rng: Rng) -> List<F64> {
  hertz = 300.0 * 20.0.pow(rng.float())
  var values =
    rumble.synthesise(length, hertz, rng.below(3), 4000.0, edit rng).map(value => F64(value))
  if rng.below(3) == 0 {
    for at in 1..length by 2 { values[at] = -values[at] }
  }

  values.map(value => value / 4000.0)
}

// Returns each side's share of a sound. It's often near the centre, and may be upside down on one.
fn any_pan(edit rng: Rng) -> (F64, F64) {
  gap = [0.0, 8.0, 8.0, 50.0][rng.below(4)] * rng.float()
  quieter = 10.0.pow(-gap / 20.0) * [1.0, 1.0, 1.0, -1.0][rng.below(4)]
  [(1.0, quieter), (quieter, 1.0)][rng.below(2)]
}

// Returns up to three hisses and two tones, each in its own place.
pub fn any_steady_sound(length: Size, edit rng: Rng) -> List<i16> {
  var sides = List.filled(length, (0.0, 0.0))
  for _ in 0..[1, 1, 2, 3][rng.below(4)] {
    (level, (left, right)) = (1200.0 * 0.1.pow(rng.float()), any_pan(edit rng))
    for at, value in any_hiss(length, edit rng) {
      sides[at] = (sides[at].0 + level * left * value, sides[at].1 + level * right * value)
    }
  }

  for _ in 0..rng.below(3) {
    // A multiple of 375 Hz is the same in every frame, so its errors don't average out.
    hertz = [375.0 * F64(1 + rng.below(60)), 50.0 * 450.0.pow(rng.float())][rng.below(2)]
    (level, (left, right)) = (6000.0 * 0.03.pow(rng.float()), any_pan(edit rng))
    (phase, lag) = (rng.float(), [0.0, 0.0, rng.float()][rng.below(3)])
    for at, edit both in sides {
      turns = phase + hertz * F64(at) / 48_000.0
      both.0 += level * left * (tau * turns).sin()
      both.1 += level * right * (tau * (turns + lag)).sin()
    }
  }

  stereo_by(length, at => sides[at])
}
