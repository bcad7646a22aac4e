import ambience
import ../codec/sound { Channels }
import ../tests/helpers/mixing { noise_file }

type TestLength = Int where 1 <= it <= 5000
type Move = Int where -6000 <= it <= 6000
type Runs = List<(Move, Count)> where it.size <= 5

fn expect_runs(length: Int, channels: Channels, runs: [(Move, Count)]) {
  file = noise_file(length, channels)
  source = Clip.open(file)
  pass = ambience.decode(source)
  var window = Window(source), first = 0
  for (move, count) in runs {
    first += move
    window.cover(first, count)
    places = List.filled_by(count, at => (first + at).floor_mod(length) * channels)
    expect window.left[..count] == places.map(place => pass[place])
    expect window.right[..count] == places.map(place => pass[place + channels - 1])
  }
}

test "runs may overlap, touch, shrink, go back, and be longer than the loop" {
  runs: Runs = [(-31, 200), (199, 300), (300, capacity), (1, 2), (-1, 600)]
  expect_runs(each(1, 7, 4801), each(1, 2), runs)
}

test "a window has the loop's samples, wherever it was before" (
  length: TestLength,
  channels: Channels,
  runs: Runs,
) {
  expect_runs(length, channels, runs + [(3, 10)])
}
