// Turns waves into samples, and has the sounds that several tests use. They're at 48 kHz.

import ambience { Sound }
import math { tau }

// The value has to be within full scale.
pub fn rounded(value: F64) -> i16 { i16(value.round().to_int() else panic("a sample is finite")) }

pub fn sine(level: F64, turns: F64) -> i16 { rounded(level * (tau * turns).sin()) }

// Returns a tone's value at a sample, from -1 to 1.
pub fn tone_at(hertz: F64, at: Int) -> F64 { (tau * hertz * F64(at) / 48_000.0).sin() }

// Returns a hiss's value at a sample, from -1 to 1.
pub fn hiss_at(at: Int) -> F64 { F64(at * at).sin() }

pub fn stereo_by(length: Size, sides_at: fn(Int) -> (F64, F64)) -> List<i16> {
  var samples = List<i16>()
  for at in 0..length {
    (left, right) = sides_at(at)
    samples.extend([rounded(left), rounded(right)])
  }

  samples
}

pub fn sawtooth(length: Size, period: Int) -> List<i16> {
  List.filled_by(length, at => i16(at % period * 50 - 25 * period))
}

// This is the file in README.md's first example.
pub fn buzz_file() -> List<u8> {
  ambience.encode(Sound { sample_rate: 48_000, channels: 1, samples: sawtooth(48_000, 200) }, 32)
}

// Returns a mono hum of 60 Hz, which has a tick in its first ten samples.
pub fn ticked_hum(length: Size) -> List<i16> {
  List.filled_by(length, at => {
    rounded(8000.0 * (tone_at(60.0, at) + if at < 10 { hiss_at(at) } else { 0.0 }))
  })
}
