// Runs the mixer's longest and busiest cases, and prints how long they took.

import ambience { Clip, Handle, Mixer, Sound, full }
import ../../examples/scenes { Scene }
import ../helpers/mixing { next }

const rate = 48_000
const minute = 60 * rate

// A minute of 16 layers that are converted from 44.1 kHz should take at most three seconds. This
// leaves room for a slow and busy machine.
const time_limit = 12s

fn main() {
  time_a_full_mixer()
  expect_no_drift()
  expect_the_longest_fade()
}

fn encoded(scene: Scene, length: Size, sample_rate: Int) -> List<u8> {
  ambience.encode(Sound { sample_rate, channels: 2, samples: scene.synthesise(length) })
}

// Mixes some samples in the small buffers that a game has.
fn pass(edit mixer: Mixer, count: Int) {
  var buffer = [i16(0); 2 * 256]
  for done in 0..count by 256 { mixer.mix(edit buffer[..2 * min(count - done, 256)]) }
}

// Every layer has a new fade each second, so its levels change at almost every sample.
fn time_a_minute(files: [List<u8>], is_heard: Bool) -> Duration {
  clips = files.map(file => Clip.open(file))
  started = Clock.monotonic()
  var mixer = Mixer(rate), layers = List<Handle>()
  for at in 0..16 {
    layers.push(mixer.start(clips[at % clips.size], 7919 * at, 0, 0))
  }

  for second in 0..60 {
    for at, layer in layers {
      level = if (at + second) % 2 == 0 { full - at } else { at }
      if is_heard { mixer.fade(layer, level, full - level, rate) }
    }

    pass(edit mixer, rate)
  }

  Clock.monotonic() - started
}

fn time_a_full_mixer() {
  for clip_rate in [44_100, 48_000, 192_000] {
    files = Scene.all.map(scene => encoded(scene, 8 * clip_rate + 123, clip_rate))
    (heard, silent) = (time_a_minute(files, true), time_a_minute(files, false))
    Console.print("a minute of 16 layers at {clip_rate} took {heard}, or {silent} at level 0")
    if clip_rate == 44_100 and heard > time_limit { panic("that was too slow") }
    if clip_rate == 44_100 and silent > heard / 5 { panic("layers at level 0 weren't cheap") }
  }
}

fn expect_no_drift() {
  file = encoded(:market, 44_101, 44_100)
  var fresh = Mixer(rate)
  _ = fresh.start(Clip.open(file), position: 40_501)
  expected = next(edit fresh, 2 * rate)
  for level in [full, 0] {
    var mixer = Mixer(rate)
    layer = mixer.start(Clip.open(file), 0, level, level)
    pass(edit mixer, 60 * minute)
    mixer.fade(layer, full, full, 0)
    if next(edit mixer, 2 * rate) != expected { panic("an hour at level {level} drifted") }
  }
}

fn expect_the_longest_fade() {
  file = ambience.encode(Sound { sample_rate: rate, channels: 1, samples: [-32_768] }, 500)
  sample = Int(ambience.decode(Clip.open(file))[0])
  var mixer = Mixer(rate), done = 0
  layer = mixer.start(Clip.open(file))
  mixer.stop(layer, 100_000_000)
  for (k, level) in [(1, 65_535), (75_000_000, 32_768), (99_999_999, 6), (100_000_000, 0)] {
    pass(edit mixer, k - 1 - done)
    if not mixer.has(layer) { panic("the layer went before sample {k}") }
    if next(edit mixer, 1)[0] != (sample * level + 32_768) >> 16 { panic("sample {k} is wrong") }
    done = k
  }

  if mixer.has(layer) { panic("the layer didn't go") }
}
