// Gives a mixer something to play, and takes its output.

import ambience { Channels, Mixer, SampleRate, Sound }
import random

// Returns a file of loud noise.
pub fn noise_file(length: Int, channels: Channels, sample_rate: SampleRate = 48_000) -> List<u8> {
  var rng = random.new(length)
  samples = List.filled_by(length * channels, _ => i16(rng.between(-20_000, 20_000)))
  ambience.encode(Sound { sample_rate, channels, samples }, 500)
}

// Returns the next `count` samples of both sides.
pub fn next(edit mixer: Mixer, count: Size) -> List<i16> {
  var out = List.filled(2 * count, i16(-1))
  mixer.mix(edit out)
  out
}
