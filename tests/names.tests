// Giving a file a name, reading it, and taking it off.

import ambience { Clip, Damaged, Mixer, NameTooLong, Player, Sound, with_name }
import ./helpers/mixing { next }
import ./helpers/waves { buzz_file }

// These are of all the unnamed formats, and some are from earlier versions of the package.
const saved = embed "saved/"

fn shape_of(clip: Clip) -> (Int, Int, Int) { (clip.length, clip.sample_rate(), clip.channels()) }

test "an encoded file has no name until it's given one" {
  file = buzz_file()
  expect Clip.open(file).name == ""
  named = with_name(file, "rain, light")
  expect named.size <= 4014
  expect Clip.open(named).name == "rain, light"
  expect shape_of(Clip.open(named)) == (48_000, 48_000, 1)
}

test "a second name replaces the first" {
  file = buzz_file()
  renamed = with_name(with_name(file, "rain, light"), "wind")
  expect Clip.open(renamed).name == "wind"
  expect renamed == with_name(file, "wind")
}

test "the empty name takes a name off" {
  file = buzz_file()
  expect file.size == 3971
  expect with_name(with_name(file, "wind"), "") == file
  expect with_name(file, "") == file
}

test "a name comes back with all of its bytes" {
  (name, size) =
    each((" Küche 雨 ", 12), ("雨".repeat(85), 255), ("\0\n", 2), (" ", 1), ("AMB1", 4))
  named = with_name(buzz_file(), name)
  expect Clip.open(named).name == name and Clip.open(named).name.size == size
}

test "a name of over 255 bytes is refused" {
  file = buzz_file()
  expect with_name(file, "é".repeat(128)) fails NameTooLong { size: 256 }
  expect with_name(with_name(file, "wind"), "a".repeat(70_000)) fails NameTooLong { size: 70_000 }
  expect "{NameTooLong { size: 256 }}" == "the name has 256 bytes, and the most is 255"
}

test "a saved file of any format can be named, and sounds exactly as it did" {
  (_, file) = saved[each(0..saved.size)]
  named = with_name(file, "hum")
  expect Clip.open(named).name == "hum"
  expect shape_of(Clip.open(named)) == shape_of(Clip.open(file))
  expect ambience.decode(Clip.open(named)) == ambience.decode(Clip.open(file))
  expect with_name(named, "") == file
}

test "a named silence plays, and a mixer accepts it" {
  samples = List.filled(2 * 48_000, i16(0))
  named = with_name(ambience.encode(Sound { sample_rate: 48_000, channels: 2, samples }), "gap")
  clip = Clip.open(named)
  var player = Player(clip, position: 47_900), buffer = [i16(1); 512], mixer = Mixer(48_000)
  player.play(edit buffer)
  expect buffer.all(sample => sample == 0) and player.position == 156
  layer = mixer.start(clip)
  expect mixer.has(layer)
}

fn mixed(file: [u8]) -> List<i16> {
  var mixer = Mixer(48_000)
  _ = mixer.start(Clip.open(file), position: -100)
  next(edit mixer, 600)
}

test "a name doesn't change a mix, whether or not the clip is converted" {
  (_, file) = saved[each(0..saved.size)]
  expect mixed(with_name(file, "hum")) == mixed(file)
}

test "bytes that wouldn't open are refused for that, whatever the name" {
  (file, name) = (buzz_file(), each("wind", "", "é".repeat(128)))
  expect with_name(file[..file.size - 1], name) fails Damaged.truncated
  expect with_name(file + [0], name) fails Damaged.trailing_bytes
  expect with_name("RIFF", name) fails Damaged.wrong_format

  // Replacing a damaged name doesn't hide the damage.
  var named = with_name(file, "rain")
  named[17] = 'p'
  expect with_name(named, name) fails Damaged.bad_checksum
}

test "a file keeps only its last name, and is itself again without one" (names: List<Text>) {
  (_, original) = saved[names.size % saved.size]
  var file = copy original
  for name in names {
    if name.size > 255 {
      expect with_name(file, name) fails NameTooLong { size: name.size }
      continue
    }

    file = with_name(file, name)
    expect Clip.open(file).name == name
    expect file == with_name(original, name)
    expect file.size <= original.size + name.size + 32
  }

  expect with_name(file, "") == original
}
