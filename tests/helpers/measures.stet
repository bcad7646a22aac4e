// Codes sounds at 48 kHz and measures what comes back.

import ambience { Channels, Clip, Sound }

pub fn encoded(samples: [i16], channels: Channels, bit_rate: Int) -> List<u8> {
  ambience.encode(Sound { sample_rate: 48_000, channels, samples }, bit_rate)
}

pub fn coded(samples: [i16], channels: Channels, bit_rate: Int) -> List<i16> {
  file = encoded(samples, channels, bit_rate)
  ambience.decode(Clip.open(file))
}

pub fn power(samples: [i16]) -> F64 {
  F64(samples.sum(sample => Int(sample) * sample)) / F64(samples.size)
}

pub fn errors(a: [i16], b: [i16]) -> List<Int> { List.filled_by(a.size, at => Int(a[at]) - b[at]) }

pub fn error_power(a: [i16], b: [i16]) -> F64 {
  F64(errors(a, b).sum(error => error * error)) / F64(a.size)
}

pub fn decibels(ratio: F64) -> F64 { 10.0 * ratio.log10() }

pub fn channel_of(samples: [i16], channel: Int) -> List<i16> {
  List.filled_by(samples.size / 2, at => samples[2 * at + channel])
}

// Returns how many decibels a mono sound's error is below it.
pub fn closeness(samples: [i16], bit_rate: Int) -> F64 {
  decibels(power(samples) / error_power(coded(samples, 1, bit_rate), samples))
}

// Returns how loud the worst 1,024 values in a row are, in decibels above some power.
pub fn worst_stretch(values: [F64], reference: F64) -> F64 {
  var sum = values[..1024].sum(value => value * value), worst = sum
  for at in 1024..values.size {
    sum += values[at].powi(2) - values[at - 1024].powi(2)
    worst = max(worst, sum)
  }

  decibels(worst / 1024.0 / reference)
}
