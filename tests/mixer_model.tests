// Compares the mixer with the rules in README.md and NOTES.md, followed one sample at a time.

import ambience { Clip, FadeLength, Handle, Level, Mixer, Sound, full }
import random { Rng }
import ./helpers/mixing { next, noise_file }
import ../mixer/converter { Converter }

data PlainLayer {
  samples: List<(Int, Int)>,
  played: Int = 0,
  levels: [Int; 2],
  from: [Int; 2] = [0, 0],
  to: [Int; 2] = [0, 0],
  k: Int = 0,
  n: Int = 0,
  is_stopping: Bool = false,
  is_gone: Bool = false,
}

fn PlainLayer.fade(edit self, to: [Int; 2], n: Int, is_stopping: Bool) {
  if @is_gone { return }
  (@from, @to, @k, @n, @is_stopping) = (@levels, to, 0, n, is_stopping)
  if n == 0 { (@levels, @is_gone) = (to, is_stopping) }
}

// Returns each side's sample times its level.
fn PlainLayer.step(edit self) -> (Int, Int) {
  if @is_gone { return (0, 0) }
  if @k < @n {
    @k += 1
    for side in 0..2 {
      @levels[side] = ((@from[side].pow(2) * (@n - @k) + @to[side].pow(2) * @k) / @n).isqrt()
    }

    @is_gone = @is_stopping and @k == @n
  }

  (left, right) = @samples[@played]
  @played += 1
  (left * @levels[0], right * @levels[1])
}

fn plain_mix(edit layers: [PlainLayer], count: Int) -> List<i16> {
  var out = List<i16>()
  for _ in 0..count {
    var left = 0, right = 0
    for edit layer in layers {
      products = layer.step()
      (left, right) = (left + products.0, right + products.1)
    }

    for sum in [left, right] {
      out.push(i16((sum + 32_768).floor_div(65_536).clamp(-32_768, 32_767)))
    }
  }

  out
}

// Conversion has its own tests, so a converted clip's samples come from a converter.
fn samples_of(clip: Clip, position: Int, count: Size) -> List<(Int, Int)> {
  if clip.sample_rate() == 48_000 {
    pass = ambience.decode(clip)
    return List.filled_by(count, at => {
      first = (position + at).floor_mod(clip.length) * clip.channels()
      (Int(pass[first]), Int(pass[first + clip.channels() - 1]))
    })
  }

  var converter = Converter(clip, position, 48_000), left = [i32(0)], right = [i32(0)]
  List.filled_by(count, at => {
    converter.write(at, edit left, edit right)
    (Int(left[0]), Int(right[0]))
  })
}

fn draw_level(edit rng: Rng) -> Level {
  [0, 0, full, rng.below(full), rng.below(4000)][rng.below(5)]
}

fn draw_length(edit rng: Rng) -> FadeLength {
  [0, rng.below(4), rng.below(300), rng.below(300), 100_000_000][rng.below(5)]
}

const run_length = 1000

test "any requests give the plain model's mix, however it's cut into buffers" (seed: Int) {
  set_time_limit(120s)
  files = [
    noise_file(701, 2),
    noise_file(1, 1),
    noise_file(333, 1),
    noise_file(500, 2, 44_100),
    noise_file(90, 1, 100_003),
    noise_file(90, 1, 7999),
  ]

  var rng = random.new(seed), mixer = Mixer(48_000), now = 0
  var handles = List<Handle>(), layers = List<PlainLayer>()

  // Some runs have few layers, and so seldom clip. Others keep the mixer full.
  starts = [1, 3, 20][rng.below(3)]
  while now < run_length {
    choice = rng.below(10 + starts)
    levels = [draw_level(edit rng), draw_level(edit rng)]
    if choice >= 10 or layers.is_empty() {
      (clip, position) = (Clip.open(files[rng.below(files.size)]), rng.between(-2000, 2000))
      if clip.sample_rate() < 8000 {
        expect mixer.start(clip, position, levels[0], levels[1]) fails :rate_out_of_range(7999)
      } else if layers.count(layer => not layer.is_gone) == 16 {
        expect mixer.start(clip, position, levels[0], levels[1]) fails :no_room
      } else {
        handles.push(mixer.start(clip, position, levels[0], levels[1]))
        samples = samples_of(clip, position, run_length - now)
        layers.push(PlainLayer { samples, levels: [levels[0], levels[1]] })
      }
    } else if choice >= 7 {
      count = min(rng.below([3, 50, 300][rng.below(3)]), run_length - now)
      cut = rng.between(0, count)
      expect next(edit mixer, cut) + next(edit mixer, count - cut) == plain_mix(edit layers, count)
      now += count
    } else {
      (which, length) = (rng.below(layers.size), draw_length(edit rng))
      if choice < 4 {
        mixer.fade(handles[which], levels[0], levels[1], length)
        layers[which].fade([levels[0], levels[1]], length, is_stopping: false)
      } else {
        mixer.stop(handles[which], length)
        layers[which].fade([0, 0], length, is_stopping: true)
      }
    }

    expect handles.map(handle => mixer.has(handle)) == layers.map(layer => not layer.is_gone)
  }
}

test "a converted sample that's past full scale isn't clipped before its level is applied" {
  square = List.filled_by(800, at => if at % 40 < 20 { i16(32_767) } else { -32_768 })
  file = ambience.encode(Sound { sample_rate: 8000, channels: 1, samples: square }, 500)
  var mixer = Mixer(48_000)
  _ = mixer.start(Clip.open(file), left: full / 2, right: full)
  out = next(edit mixer, 240)
  expect out.chunks(2).any(sides => sides[0] > 18_000 and sides[1] == 32_767)
}
