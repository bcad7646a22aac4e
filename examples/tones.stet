// Synthesises steady tones, and measures how well the join of a coded one compares with the rest.

import ambience { BitRate, Clip, Sound }
import math { tau }

const sample_rate = 48_000

// Harmonic h has 1 / h of the level. The phase is the part of a cycle that's done at the start.
pub data Tone { cycles: Int, harmonics: Int = 1, level: F64 = 12_000.0, phase: F64 = 0.0 }

// A loop that has one tone in each channel.
pub data Recording { length: Size, tones: List<Tone> }

pub fn Recording.samples(self) -> List<i16> {
  sines = List.filled_by(@length, at => (tau * F64(at) / F64(@length)).sin())
  var samples = List.filled(@length * @tones.size, i16(0))
  for channel, tone in @tones {
    start = (tone.phase * F64(@length)).to_int() else panic("a phase is finite")
    for at in 0..@length {
      var sum = 0.0
      for h in 1..=tone.harmonics {
        sum += tone.level / F64(h) * sines[h * (tone.cycles * at + start) % @length]
      }

      samples[at * @tones.size + channel] = i16(sum.round().to_int() else panic("a sum is finite"))
    }
  }

  samples
}

// One channel's errors, in decibels above the sound, so that less is better. The first two are of
// the worst 1,024 samples in a row.
pub data Errors { near_join: F64, elsewhere: F64, whole: F64 }

pub fn Errors.excess(self) -> F64 { @near_join - @elsewhere }

// Returns the size of a recording's file, and each channel's errors.
pub fn Recording.measure(self, bit_rate: BitRate) -> (Size, List<Errors>) {
  (samples, channels) = (@samples(), @tones.size)
  file = ambience.encode(Sound { sample_rate, channels, samples }, bit_rate)
  played = ambience.decode(Clip.open(file) catch _ { panic("an encoded file opens") })
  errors = List.filled_by(channels, channel => {
    var power = 0, squares = List<Int>()
    for at in channel..samples.size by channels {
      power += Int(samples[at]).pow(2)
      squares.push((Int(played[at]) - samples[at]).pow(2))
    }

    in_decibels = 10.0 * (F64(@length) / F64(power)).log10()
    Errors {
      near_join: in_decibels + worst_stretch(squares.last_items(2048) + squares.first_items(1024)),
      elsewhere: in_decibels + worst_stretch(squares[1024..@length - 3072]),
      whole: 10.0 * (F64(squares.sum()) / F64(power)).log10(),
    }
  })

  (file.size, errors)
}

// Returns the highest mean of 1,024 squares in a row, in decibels.
fn worst_stretch(squares: [Int]) -> F64 {
  var sum = squares[..1024].sum(), worst = sum
  for at in 1024..squares.size {
    sum += squares[at] - squares[at - 1024]
    worst = max(worst, sum)
  }

  10.0 * (F64(worst) / 1024.0).log10()
}
