// Synthesises steady tones, and measures how well the join of a coded one compares with the rest.

import ambience { BitRate, Clip, Sound }
import math { tau }
import random { Rng }
import ./measures { decibels, power, worst_stretch }
import ./waves { rounded }

const sample_rate = 48_000

// Harmonic h has 1 / h of the level. The phase is the part of a cycle that's done at the start.
pub data Tone { cycles: Int, harmonics: Int = 1, level: F64 = 12_000.0, phase: F64 = 0.0 }

// A loop that has one tone in each channel.
pub data Recording { length: Size, tones: List<Tone> }

pub fn Recording.samples(self) -> List<i16> {
  sines = List.filled_by(@length, at => (tau * F64(at) / F64(@length)).sin())
  var samples = List.filled(@length * @tones.size, i16(0))
  for channel, tone in @tones {
    start = (tone.phase * F64(@length)).to_int() else panic("a phase is finite")
    for at in 0..@length {
      var sum = 0.0
      for h in 1..=tone.harmonics {
        sum += tone.level / F64(h) * sines[h * (tone.cycles * at + start) % @length]
      }

      samples[at * @tones.size + channel] = rounded(sum)
    }
  }

  samples
}

// One channel's errors, in decibels above the sound, so that less is better. The first two are of
// the worst 1,024 samples in a row.
pub data Errors { near_join: F64, elsewhere: F64, whole: F64 }

pub fn Errors.excess(self) -> F64 { @near_join - @elsewhere }

// Returns the size of a recording's file, and each channel's errors.
pub fn Recording.measure(self, bit_rate: BitRate) -> (Size, List<Errors>) {
  (samples, channels) = (@samples(), @tones.size)
  file = ambience.encode(Sound { sample_rate, channels, samples }, bit_rate)
  played = ambience.decode(Clip.open(file) catch _ { panic("an encoded file opens") })
  errors = List.filled_by(channels, channel => {
    var recorded = List<i16>(), wrong = List<F64>()
    for at in channel..samples.size by channels {
      recorded.push(samples[at])
      wrong.push(F64(Int(played[at]) - samples[at]))
    }

    level = power(recorded)
    Errors {
      near_join: worst_stretch(wrong.last_items(2048) + wrong.first_items(1024), level),
      elsewhere: worst_stretch(wrong[1024..@length - 3072], level),
      whole: decibels(wrong.sum(error => error * error) / F64(@length) / level),
    }
  })

  (file.size, errors)
}

// Returns a steady tone for each channel, of any pitch and level, with or without overtones.
pub fn draw_recording(shortest: Size, longest: Size, edit rng: Rng) -> Recording {
  var length = rng.between(shortest, longest)

  // The last two frames are smallest if the length is just over a multiple of 1,024.
  if rng.below(2) == 0 { length -= length % 1024 - rng.below([2, 200][rng.below(2)]) }
  tones = List.filled_by(1 + rng.below(2), _ => {
    // Half of the pitches are spread evenly over the octaves, and half over the hertz.
    highest = F64(length / 2 - 1)
    cycles = [highest.pow(rng.float()), highest * rng.float()][rng.below(2)]
    Tone {
      cycles: cycles.ceil().to_int_clamped(1, length),
      harmonics: [1, 1, 4, 2 + rng.below(20)][rng.below(4)],
      level: [12_000.0, 16_000.0 * 0.001.pow(rng.float())][rng.below(2)],
      phase: [0.0, rng.float()][rng.below(2)],
    }
  })

  Recording { length, tones }
}

// Favours the low rates, which have no bits to spare.
pub fn draw_bit_rate(edit rng: Rng) -> BitRate { rng.between(12, [12, 20, 64][rng.below(3)]) }

// How many decibels more error a recording has near its join than elsewhere, in its worst channel.
// A channel counts under `at_finest` if it's over 3 dB, and a higher rate would gain nothing there.
pub data Excess { avoidable: F64 = 0.0, at_finest: F64 = 0.0 }

// If the bit rate is too low, this takes the lowest that isn't.
pub fn Recording.excess(self, bit_rate: BitRate) -> Excess {
  (_, errors) = @measure(bit_rate) catch e { @measure(e.needed) }
  var excess = Excess {}
  for channel, found in errors {
    if found.excess() > 3.0 and found.near_join < @measure(0xffff).1[channel].near_join + 0.1 {
      excess.at_finest = max(excess.at_finest, found.excess())
    } else {
      excess.avoidable = max(excess.avoidable, found.excess())
    }
  }

  excess
}
