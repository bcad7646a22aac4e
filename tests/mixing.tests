// Layers that are at the mixer's own rate, as a game sees them.

import ambience { Clip, Handle, Level, Mixer, Player, Sound, full }
import ./helpers/mixing { next, noise_file }
import ./helpers/waves { buzz_file }

test "with no layers there's silence" {
  var mixer = Mixer(each(8000, 48_000, 192_000))
  expect next(edit mixer, 0) == [] and next(edit mixer, 300) == List.filled(600, i16(0))
}

test "a stereo layer at full gives what a player gives" {
  file = noise_file(4801, 2)
  var mixer = Mixer(48_000), player = Player(Clip.open(file), -100)
  _ = mixer.start(Clip.open(file), position: -100)
  var played = List.filled(2 * 3 * 4801, i16(0))
  player.play(edit played)
  expect next(edit mixer, 3 * 4801) == played
}

test "a mono layer at full and 0 is on the left alone" {
  file = noise_file(4801, 1)
  var mixer = Mixer(48_000)
  _ = mixer.start(Clip.open(file), left: full, right: 0)
  expect next(edit mixer, 4801) == ambience.decode(Clip.open(file)).flat_map(sample => [sample, 0])
}

// The codec is lossy, so this sweeps past a value, and somewhere it decodes to exactly that.
fn file_near(value: i16) -> List<u8> {
  samples = List.filled_by(4096, at => i16(value + (at - 2048).abs() / 4 - 256))
  ambience.encode(Sound { sample_rate: 48_000, channels: 1, samples }, 500)
}

// Returns the mix of some samples that are all at one level.
fn mix_of(samples: [i16], level: Level) -> i16 {
  files = samples.map(sample => file_near(sample))
  var mixer = Mixer(48_000)
  for at, file in files {
    position = ambience.decode(Clip.open(file)).find(samples[at]) else panic("the clip has it")
    _ = mixer.start(Clip.open(file), position, level, level)
  }

  out = next(edit mixer, 1)
  expect out[1] == out[0]
  out[0]
}

test "only the sum is rounded, and halves go up" {
  expect mix_of([1001], 32_768) == 501 and mix_of([-1001], 32_768) == -500
  expect mix_of([1, 1], 32_768) == 1
}

test "only the sum is clipped" {
  expect mix_of([30_000, 30_000], full) == 32_767 and mix_of([-30_000, -30_000], full) == -32_768
  var samples = [i16(30_000); 3]
  samples[each(0..3)] = -30_000
  expect mix_of(samples, full) == 30_000
}

// Expects the next samples of a mono layer to be at some levels.
fn expect_levels(edit mixer: Mixer, pass: [i16], position: Int, levels: [Level]) {
  for at, level in levels {
    sample = i16((pass[position + at] * level + 32_768).floor_div(65_536))
    expect next(edit mixer, 1) == [sample, sample]
  }
}

test "a fade starts at the next sample, and its last level stays" {
  file = noise_file(4801, 1)
  var mixer = Mixer(48_000)
  layer = mixer.start(Clip.open(file), left: 0, right: 0)
  mixer.fade(layer, full, full, 4)
  levels: List<Level> = [32_768, 46_340, 56_755, full, full, full]
  expect_levels(edit mixer, ambience.decode(Clip.open(file)), 0, levels)
}

test "a stopped layer is gone after its last sample, unless a fade calls that off" {
  file = noise_file(4801, 1)
  pass = ambience.decode(Clip.open(file))
  var mixer = Mixer(48_000)
  layer = mixer.start(Clip.open(file))
  mixer.stop(layer, 4)
  expect_levels(edit mixer, pass, 0, [56_755, 46_340])
  if each(true, false) {
    expect_levels(edit mixer, pass, 2, [32_768])
    expect mixer.has(layer)
    expect_levels(edit mixer, pass, 3, [0])
    expect not mixer.has(layer)
    mixer.fade(layer, full, full, 0)
    expect_levels(edit mixer, pass, 4, [0, 0])
  } else {
    mixer.fade(layer, full, full, 2)
    expect_levels(edit mixer, pass, 2, [56_755, full, full, full])
    expect mixer.has(layer)
  }
}

test "a second stop replaces the first" {
  file = buzz_file()
  var mixer = Mixer(48_000)
  layer = mixer.start(Clip.open(file))
  mixer.stop(layer, 4)
  expect next(edit mixer, 2) == [-1186, -1186, -2636, -2636]

  // The levels are now 40,131, 32,767, 23,170 and 0.
  mixer.stop(layer, 4)
  expect next(edit mixer, 3) == [-3215, -3215, -2340, -2340, -1579, -1579]
  expect mixer.has(layer)
  expect next(edit mixer, 1) == [0, 0]
  expect not mixer.has(layer)
}

test "a handle works in a copy of its mixer, and leaves the original alone" {
  file = buzz_file()
  var original = Mixer(48_000)
  layer = original.start(Clip.open(file))
  expect next(edit original, 2) == [-1370, -1370, -3728, -3728]

  var copied = copy original
  copied.stop(layer, 0)
  expect not copied.has(layer) and original.has(layer)
  expect next(edit copied, 2) == [0, 0, 0, 0]
  expect next(edit original, 2) == [-5250, -5250, -4681, -4681]
}

test "a seventeenth layer is refused until one has gone, and the old handle then does nothing" {
  file = noise_file(4801, 1)
  (clip, pass) = (Clip.open(file), ambience.decode(Clip.open(file)))
  var mixer = Mixer(48_000), layers = List<Handle>()
  for _ in 0..16 { layers.push(mixer.start(clip, left: 0, right: 0)) }
  mixer.stop(layers[3], 1000)
  expect_levels(edit mixer, pass, 0, [0, 0])
  expect mixer.start(clip) fails :no_room

  mixer.stop(layers[7], 0)
  newest = mixer.start(clip, position: 100)
  mixer.fade(layers[7], 5, 5, 0)
  mixer.stop(layers[7], 0)
  expect_levels(edit mixer, pass, 100, [full, full, full])
  expect mixer.has(newest) and layers.filter(layer => not mixer.has(layer)) == [layers[7]]
}

test "a clip is refused only if its rate is outside the range" {
  (rate, is_allowed) =
    each((1, false), (7999, false), (8000, true), (192_000, true), (192_001, false))
  file = noise_file(100, 1, rate)
  var mixer = Mixer(48_000)
  if is_allowed {
    layer = mixer.start(Clip.open(file))
    expect mixer.has(layer)
  } else {
    expect mixer.start(Clip.open(file)) fails :rate_out_of_range(_)
    expect next(edit mixer, 2) == [0, 0, 0, 0]
  }
}

test "a layer at level 0 keeps moving" {
  file = noise_file(4801, 1)
  var mixer = Mixer(48_000)
  layer = mixer.start(Clip.open(file), left: 0, right: 0)
  expect next(edit mixer, 10_000).all(sample => sample == 0)
  mixer.fade(layer, full, full, 0)
  expect_levels(edit mixer, ambience.decode(Clip.open(file)), 398, [full, full])
}
