// Checks the rules that aren't proved, on the loudest sounds of every length up to five frames.
// That gives every size that a block can have, each of which rounds in its own way.

import ambience { Clip, Sound }
import random

const longest = 5 * 1024

// Bursts get short windows, and the others mostly get long ones.
type Texture = noise | constant | whistle | bursts

fn Texture.synthesise(self, length: Int, channels: Int) -> List<i16> {
  var rng = random.new(length)
  List.filled_by(length * channels, at => {
    match self {
      :noise => full_scale(rng.below(2))
      :constant => full_scale(0)
      :whistle => full_scale(at / channels)
      :bursts => if (at / channels + length) % 1700 < 200 { full_scale(rng.below(2)) } else { 0 }
    }
  })
}

fn full_scale(parity: Int) -> i16 {
  if parity % 2 == 0 { -32_768 } else { 32_767 }
}

fn broken_rule(sound: Sound) -> Text? {
  back = ambience.bypass(sound)
  if back.size != sound.samples.size { return "bypass changed the length" }
  for at, sample in sound.samples {
    if (Int(back[at]) - sample).abs() > 1 { return "bypass changed a sample by over a step" }
  }

  // The lowest rate that isn't refused leaves the least room for a slip in the budget.
  var lowest = 1
  _ = ambience.encode(sound, 1) catch e { lowest = e.needed }
  bit_rate = lowest + [0, 0, 20, 300][sound.length() % 7 % 4]
  file = ambience.encode(sound, bit_rate) catch _ { return "the needed bit rate was refused" }
  paid_for = max(sound.length(), sound.sample_rate / 10) * sound.channels
  if 8 * file.size * sound.sample_rate > 1000 * bit_rate * paid_for {
    return "the file is over its bit rate"
  }

  clip = Clip.open(file) catch _ { return "the file didn't open" }
  if ambience.decode(clip).size != sound.samples.size { return "coding changed the length" }
  none
}

fn main() -> u8 {
  for length in 1..=longest {
    for channels in 1..=2 {
      for texture in Texture.all {
        samples = texture.synthesise(length, channels)
        sample_rate = [8000, 44_100, 48_000][length % 3]
        if broken_rule(Sound { sample_rate, channels, samples }) is some(rule) {
          Console.print("{rule}: {texture.name}, length {length}, channels {channels}")
          return 1
        }
      }
    }
  }

  0
}
