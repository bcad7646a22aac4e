// The masking model and the quantiser's tables are part of the file format, so tuning one would
// make old files unplayable, or change their sound. If this fails, the format needs a new magic.

import ambience { Clip, Player }
import ./helpers/checksums

// The boosted ones are in the second format, and the panned one, which has a trim too, is in the
// third. The others were written, and their samples summed, by
// the codec from before it was tuned.
const saved = embed "saved/"

// Returns a saved file's length, sample rate and channels, and the checksum of its samples.
fn contents_of(name: Str) -> (Int, Int, Int, u32) {
  (_, file) = saved.first_where(entry => entry.0 == "{name}.amb") else panic("that file is saved")
  clip = Clip.open(file)
  samples = ambience.decode(clip)
  expect samples.size == clip.length * clip.channels()
  (clip.length, clip.sample_rate(), clip.channels(), checksums.of_samples(samples))
}

// The first has both windows, and coupled and uncoupled frames. The next two have two and three
// groups in their index, and the fourth has all the bits that its bands can use.
test contents_of {
  "market"          => (4801, 48_000, 2, 0x054a_cb23)
  "rain_mono"       => (35_001, 22_050, 1, 0x7a30_7f24)
  "wind_long"       => (67_000, 44_100, 2, 0xcbf0_7bb1)
  "market_dense"    => (5121, 8000, 1, 0x853a_aefc)
  "rain_96k"        => (6000, 96_000, 2, 0x5436_8c49)
  "tiny"            => (9, 48_000, 1, 0x7a5b_3fb3)
  "hum_boosted"     => (28_673, 48_000, 2, 0xf69b_c7e1)
  "whistle_boosted" => (17_501, 48_000, 1, 0xac66_9d28)
  "hiss_panned"     => (9000, 48_000, 2, 0xb556_16cd)
}

test "a saved file gives the same samples from any starting point" {
  (_, file) = saved[each(0..saved.size)]
  clip = Clip.open(file)
  pass = ambience.decode(clip)
  var buffer = List.filled(600 * clip.channels(), i16(0))
  for start in 0..clip.length by 1 + clip.length / 23 {
    var player = Player(clip, start)
    player.play(edit buffer)
    expect buffer
      == List.filled_by(buffer.size, at => pass[(start * clip.channels() + at) % pass.size])
  }
}

test "a saved file is refused if it's cut, or a byte of its header or index has any other value" {
  var file = copy saved[each(0..saved.size)].1
  expect Clip.open(file[..file.size - 1]) fails :truncated
  for at in 0..37 {
    for change in 1..=255 {
      file[at] ^= u8(change)
      expect Clip.open(file) fails _
      file[at] ^= u8(change)
    }
  }
}
