// Plays a tone through a mixer of another rate, and measures what comes out.

import ambience { BitRate, Clip, Mixer, MixerRate, Sound }
import ./ideal
import ./measures { worst_stretch }
import ./waves { sine }

const peak = 12_000.0
const tone_power = peak * peak / 2.0

// A mono tone of one second.
pub data Trial { hertz: Int, clip_rate: MixerRate, rate: MixerRate, bit_rate: BitRate = 64 }

// These are of the worst 1,024 samples in a row, in decibels above the tone. The edge is whatever
// the clip decodes to between 0.45 and 0.55 of the lower rate, where the filter falls off.
pub data Outcome { error: F64, loudness: F64, edge: F64, is_repeating: Bool }

pub fn Trial.run(self) -> Outcome {
  samples = List.filled_by(@clip_rate, at => sine(peak, F64(at * @hertz) / F64(@clip_rate)))
  file = ambience.encode(Sound { sample_rate: @clip_rate, channels: 1, samples }, @bit_rate)
  clip = Clip.open(file) catch _ { panic("an encoded file opens") }
  var mixer = Mixer(@rate), out = List.filled(2 * 2 * @rate, i16(0))
  _ = mixer.start(clip) catch _ { panic("the mixer has room, and the clip's rate is in range") }
  mixer.mix(edit out)

  // This goes far enough to have every stretch that crosses the join.
  (pass, count) = (ambience.decode(clip), @rate + 1024)

  // The mix clips, and the codec's noise can take a very high tone that far.
  expected =
    ideal.convert(pass, @clip_rate, 0, @rate, count).map(value => value.clamp(-32_768.0, 32_767.0))
  found = List.filled_by(count, at => F64(out[2 * at]))
  Outcome {
    error: worst_stretch(List.filled_by(count, at => found[at] - expected[at]), tone_power),
    loudness: worst_stretch(found, tone_power),
    edge: worst_stretch(ideal.convert(pass, @clip_rate, 0, @rate, count, (45, 55)), tone_power),
    is_repeating: out[..out.size / 2] == out[out.size / 2..],
  }
}
