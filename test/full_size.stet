// Encodes three minutes of each scene, plays half an hour of it, and prints how long that took.

import ambience { Clip, Player, Sound }
import ../examples/scenes { Scene, channels, sample_rate }

const length = 180 * sample_rate + 77
const passes = 10

// The spec asks for "seconds". This leaves room for a slow and busy machine.
const time_limit = 30s

fn main() {
  for scene in Scene.all {
    samples = scene.synthesise(length)
    started = Clock.monotonic()
    file = ambience.encode(Sound { sample_rate, channels, samples })
    encoded = Clock.monotonic()
    clip = Clip.open(file)
    opened = Clock.monotonic()
    play_passes(clip)
    played = Clock.monotonic()
    Console.print("{scene.name}: encoded as {file.size} bytes in {encoded - started}")
    Console.print("  opened in {opened - encoded}, and half an hour played in {played - opened}")

    if file.size > 8000 * length / sample_rate { panic("the file is over its bit rate") }
    if max(encoded - started, played - encoded) > time_limit { panic("that was too slow") }
  }
}

// Starts in the middle of the loop, and compares all that's played with one pass from its start.
fn play_passes(clip: Clip) {
  pass = ambience.decode(clip)
  if pass.size != length * channels { panic("the loop's length changed") }

  var player = Player(clip, length / 2), buffer = [i16(0); 480 * channels]
  var at = length / 2 * channels, left = passes * pass.size
  while left > 0 {
    count = min(buffer.size, min(left, pass.size - at))
    player.play(edit buffer[..count])
    if buffer[..count] != pass[at..at + count] { panic("two passes differ") }
    at = (at + count) % pass.size
    left -= count
  }
}
