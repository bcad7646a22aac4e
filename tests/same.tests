// Compares the package with the plain codec in plain/, which does the same without the tuning.
// They have to agree on every byte and every sample.

import ambience { BitRate, Channels, Clip, SampleRate, Sound }
import random
import ./helpers/checksums
import ./helpers/panned { any_steady_sound }
import ./helpers/rumble
import ./helpers/tones { Recording, Tone }
import ./helpers/waves { hiss_at, stereo_by, ticked_hum }
import ./plain/attacks
import ./plain/clip
import ./plain/encoder
import ./plain/lapped
import ../examples/scenes { Scene }

fn expect_same(sound: Sound, bit_rate: BitRate) {
  expect ambience.bypass(sound) == lapped.round_trip(sound, attacks.choose_windows(sound))
  file = encoder.encode(sound, bit_rate) catch e {
    expect ambience.encode(sound, bit_rate) fails ambience.BitRateTooLow { needed: e.needed }
    return
  }

  expect ambience.encode(sound, bit_rate) == file
  expect ambience.decode(Clip.open(file)) == clip.decode(file)
}

test "each scene gives the plain codec's bytes and samples" {
  samples = each(Scene.all).synthesise(9001)
  expect_same(Sound { sample_rate: 48_000, channels: each(1, 2), samples }, each(16, 32, 64, 200))
}

test "the plain codec agrees on a loop whose index has several groups" {
  samples = Scene.market.synthesise(70_001)
  expect_same(Sound { sample_rate: 48_000, channels: 2, samples }, 32)
}

// This one is close to the line between a smooth sound and an attack.
test "the plain codec agrees on a rumble" {
  var rng = random.new(1)
  samples = rumble.synthesise(30_000, 160.0, 2, 4000.0, edit rng)
  expect_same(Sound { sample_rate: 48_000, channels: each(1, 2), samples }, 32)
}

// Its edges vary, so that only some of them are taken for a buzz.
test "the plain codec agrees on an uneven buzz" {
  var rng = random.new(1)
  samples = List.filled_by(30_000, at => i16(if at % 700 == 0 { rng.below(20_000) } else { 0 }))
  expect_same(Sound { sample_rate: 48_000, channels: each(1, 2), samples }, 64)
}

// The first two fit in their drafts' spare bytes, and the third needs a higher cutoff. The second
// is too long for all of it to be played. The fourth is short, the fifth is boosted a frame at a
// time, and the last is stereo.
test "the plain codec agrees on a tone whose join is boosted" {
  set_time_limit(120s)
  (length, parts, bit_rate) = each(
    (28_673, [Tone { cycles: 140 }][..], 12),
    (175_105, [Tone { cycles: 70_945 }][..], 12),
    (17_501, [Tone { cycles: 7102 }][..], 16),
    (6331, [Tone { cycles: 77 }][..], 16),
    (18_813, [Tone { cycles: 6575, harmonics: 4 }][..], 12),
    (28_673, [Tone { cycles: 140 }, Tone { cycles: 558 }][..], 12),
  )

  samples = Recording { length, tones: parts }.samples()
  sound = Sound { sample_rate: 48_000, channels: parts.size, samples }
  expect ambience.encode(sound, bit_rate).starts_with("AMB2")
  expect_same(sound, bit_rate)
}

// The second is too long for all of it to be played.
test "the plain codec agrees on a hum whose join can't have all the bits that it wants" {
  set_time_limit(120s)
  samples = ticked_hum(each(24_000, 72_000))
  expect_same(Sound { sample_rate: 48_000, channels: 1, samples }, 12)
}

test "the plain codec agrees on a sound whose bands are in many places" (seed: Int) {
  set_time_limit(120s)
  var rng = random.new(seed)
  samples = any_steady_sound(1 + rng.below(4000), edit rng)
  expect_same(Sound { sample_rate: 48_000, channels: 2, samples }, rng.between(12, 40))
}

// Its trim takes two tries. The second is too long for all of it to be played at first.
test "the plain codec agrees on a hiss that has to be trimmed" {
  set_time_limit(120s)
  samples = stereo_by(each(5000, 70_000), at => (32_767.0 * hiss_at(at), 20_000.0 * hiss_at(at)))
  sound = Sound { sample_rate: 48_000, channels: 2, samples }
  expect ambience.encode(sound, 12)[26] % 16 > 11
  expect_same(sound, 12)
}

// Some of these are as loud as a sound can be, and some give many coefficients the same size.
type Texture = silence | hiss | noise | square | clicks | centred

fn Texture.sample(self, at: Int, period: Int, edit rng: random.Rng) -> i16 {
  i16(match self {
    :silence => 0
    :hiss => rng.below(5) - 2
    :noise => rng.below(65_536) - 32_768
    :square => if at / period % 2 == 0 { 32_767 } else { -32_768 }
    :clicks => if at % (7 * period) == 0 { 30_000 } else { 0 }
    :centred => at / 2 * (at / 2) * period % 20_011 - 10_000
  })
}

// Returns a sound that changes its texture now and then.
fn patchwork(size: Size, seed: Int) -> List<i16> {
  var rng = random.new(seed), samples = List<i16>()
  while samples.size < size {
    (texture, period) = (Texture.all[rng.below(Texture.all.size)], 1 << rng.below(12))
    for at in 0..rng.below(6000) { samples.push(texture.sample(at, period, edit rng)) }
  }

  samples.truncate(size)
  samples
}

test "the plain codec agrees on loops of the lengths where the frames change" {
  length = each(1, 2, 7, 9, 127, 128, 129, 1023, 1024, 1025, 2047, 3072, 3073, 4095, 4096, 5121)
  channels = each(1, 2)
  samples = patchwork(length * channels, length)
  expect_same(Sound { sample_rate: 48_000, channels, samples }, 64)
}

test "the plain codec agrees on each texture by itself" {
  var rng = random.new(1)
  (texture, period, channels) = (each(Texture.all), each(1, 9999), each(1, 2))
  samples = List.filled_by(5500 * channels, at => texture.sample(at, period, edit rng))
  expect_same(Sound { sample_rate: 48_000, channels, samples }, 100)
}

test "the plain codec agrees on any sound" (channels: Channels, odd_rate: SampleRate, seed: Int) {
  var rng = random.new(seed)
  samples = patchwork((1 + rng.below(8000)) * channels, seed)
  sample_rate = [8000, 44_100, 48_000, 96_000, odd_rate][rng.below(5)]
  expect_same(Sound { sample_rate, channels, samples }, 1 + rng.below(4 << rng.below(8)))
}

test "the plain codec agrees on a sound whose join is played, even with no bits to spare" {
  set_time_limit(120s)
  seed = each(0..24)
  var rng = random.new(seed)
  channels = 1 + rng.below(2)
  samples = patchwork(rng.between(6144, 18_000) * channels, seed)
  sound = Sound { sample_rate: [8000, 48_000, 96_000][rng.below(3)], channels, samples }
  var lowest = 1
  _ = ambience.encode(sound, 1) catch e { lowest = e.needed }
  expect_same(sound, lowest + [0, 4, 30][rng.below(3)])
}

test "a forged frame is refused or played as it is by the plain codec" (seed: Int) {
  var rng = random.new(seed)
  (length, channels) = (1 + rng.below(5000), 1 + rng.below(2))
  sound = Sound { sample_rate: 48_000, channels, samples: patchwork(length * channels, seed) }
  original = ambience.encode(sound, 40 + rng.below(80))
  for _ in 0..8 {
    var file = copy original
    file[rng.between(clip.overhead(length), file.size - 1)] ^= u8(1) << rng.below(8)
    checksums.mend(edit file)
    expected = clip.decode(file) catch _ {
      expect Clip.open(file) fails :bad_frame(_)
      continue
    }

    expect ambience.decode(Clip.open(file)) == expected
  }
}
