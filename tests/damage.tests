// Files that were changed after they were written, or that no encoder wrote.

import ambience { Channels, Clip, Sound }
import random
import ./helpers/checksums
import ../examples/scenes { Scene }

fn rain_file(length: Int) -> List<u8> {
  ambience.encode(Sound {
    sample_rate: 48_000,
    channels: 2,
    samples: Scene.rain.synthesise(length),
  })
}

test "a real file is refused if it's cut anywhere, or any byte is changed" {
  var file = rain_file(2500)
  expect Clip.open(file) succeeds
  for at in 0..file.size {
    expect Clip.open(file[..at]) fails :truncated
    file[at] ^= 0x55
    expect Clip.open(file) fails _
    file[at] ^= 0x55
  }
}

test "a forged file with a good checksum is refused, or else plays" (seed: Int) {
  set_time_limit(120s)
  var rng = random.new(seed)
  original = rain_file(1 + rng.below(3500))
  for _ in 0..40 {
    var file = copy original
    for _ in 0..=rng.below(3) { file[rng.below(file.size)] ^= u8(1) << rng.below(8) }
    checksums.mend(edit file)
    clip = Clip.open(file) catch _ { continue }
    expect ambience.decode(clip).size == clip.length * clip.channels()
  }
}

type Samples = List<i16> where it.size >= 2

test "whatever is encoded opens and plays" (samples: Samples, channels: Channels, repeats: u8) {
  whole = List.filled_by(channels * (1 + 13 * Int(repeats)), at => samples[at % samples.size])
  file = ambience.encode(Sound { sample_rate: 48_000, channels, samples: whole }, 64)
  expect ambience.decode(Clip.open(file)).size == whole.size
}
