import ambience { Sound }
import math { tau }
import ../tests/helpers/ideal
import ../tests/helpers/measures { worst_stretch }
import ../tests/helpers/mixing { noise_file }
import ../tests/helpers/waves { rounded }

fn Converter.sides(edit self, done: Int, count: Size) -> (List<i32>, List<i32>) {
  var left = List.filled(count, i32(0)), right = List.filled(count, i32(0))
  for at in 0..count by max_count {
    end = min(at + max_count, count)
    @write(done + at, edit left[at..end], edit right[at..end])
  }

  (left, right)
}

type TestLength = Int where 1 <= it <= 3000

test "a sample depends only on its place, even after years" (
  clip_rate: Rate,
  rate: Rate,
  length: TestLength,
  position: i32,
  seconds: u32,
) {
  file = noise_file(length, 2, clip_rate)
  var early = Converter(Clip.open(file), position, rate)
  var late = Converter(Clip.open(file), position + Int(seconds) * clip_rate, rate)
  (left, right) = early.sides(Int(seconds) * rate, 200)
  expect late.sides(0, 200) == (left, right)
  expect late.sides(77, 3) == (left[77..80], right[77..80])
}

test "each side of a short loop is close to an ideal conversion, across the join" {
  (clip_rate, rate) = each((44_100, 48_000), (48_000, 44_100), (8000, 192_000), (191_999, 8000))
  length = 2500
  cycles = [3, length * min(clip_rate, rate) * 39 / (100 * clip_rate)]
  samples = List.filled_by(2 * length, at => {
    rounded(12_000.0 * (tau * F64(cycles[at % 2] * (at / 2)) / F64(length)).cos())
  })

  file = ambience.encode(Sound { sample_rate: clip_rate, channels: 2, samples }, 500)
  pass = ambience.decode(Clip.open(file))
  var converter = Converter(Clip.open(file), -20, rate)
  (left, right) = converter.sides(0, 1500)
  for side, found in [left, right] {
    channel = List.filled_by(length, at => pass[2 * at + side])
    expected = ideal.convert(channel, clip_rate, -20, rate, found.size)
    errors = List.filled_by(found.size, at => F64(found[at]) - expected[at])
    expect worst_stretch(errors, 12_000.0 * 12_000.0 / 2.0) <= -60.0
  }
}
