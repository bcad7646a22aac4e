// Encodes three minutes of each scene, plays half an hour of it, and prints how long that took.

import ambience { Clip, Player, Sound }
import crc
import ../../examples/scenes { Scene, channels, sample_rate }
import ../helpers/checksums

const length = 180 * sample_rate + 77
const passes = 10

// The spec asks for "seconds". This leaves room for a slow and busy machine.
const time_limit = 30s

// Checksums of each scene's file and of one pass of it, from the plain codec. The tests compare
// the two a lane at a time, on one core. This holds the built program to the same answers.
table plain_checksums(scene: Scene) -> (u32, u32) {
  :rain   => (0x4de6_7266, 0x9c4a_87cc)
  :wind   => (0xb323_121d, 0x3281_9ac4)
  :market => (0x4401_d612, 0x7b12_2b8a)
}

fn main() {
  for scene in Scene.all {
    samples = scene.synthesise(length)
    started = Clock.monotonic()
    file = ambience.encode(Sound { sample_rate, channels, samples })
    encoded = Clock.monotonic()
    clip = Clip.open(file)
    opened = Clock.monotonic()
    play_passes(clip)
    played = Clock.monotonic()
    Console.print("{scene.name}: encoded as {file.size} bytes in {encoded - started}")
    Console.print("  opened in {opened - encoded}, and half an hour played in {played - opened}")

    sums = (crc.crc32(0, file), checksums.of_samples(ambience.decode(clip)))
    if sums != plain_checksums(scene) { panic("the answers aren't the plain codec's") }
    if file.size > 8000 * length / sample_rate { panic("the file is over its bit rate") }
    if max(encoded - started, played - encoded) > time_limit { panic("that was too slow") }
    try_longest_name(file)
  }
}

fn try_longest_name(file: [u8]) {
  name = "雨".repeat(85)
  named = ambience.with_name(file, name)
  clip = Clip.open(named)
  if clip.name != name { panic("the name didn't come back") }
  if ambience.decode(clip) != ambience.decode(Clip.open(file)) { panic("a name changed the sound") }
  if ambience.with_name(named, "") != file { panic("taking a name off changed the file") }
}

// Starts in the middle of the loop, and compares all that's played with one pass from its start.
fn play_passes(clip: Clip) {
  pass = ambience.decode(clip)
  if pass.size != length * channels { panic("the loop's length changed") }

  var player = Player(clip, length / 2), buffer = [i16(0); 480 * channels]
  var at = length / 2 * channels, left = passes * pass.size
  while left > 0 {
    count = min(buffer.size, min(left, pass.size - at))
    player.play(edit buffer[..count])
    if buffer[..count] != pass[at..at + count] { panic("two passes differ") }
    at = (at + count) % pass.size
    left -= count
  }
}
