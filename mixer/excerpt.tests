import ambience
import ../codec/sound { Channels }
import ../tests/helpers/mixing { noise_file }

type TestLength = Int where 1 <= it <= 5000
type Move = Int where -6000 <= it <= 6000
type Requests = List<(Move, Count)> where it.size <= 5

fn expect_covered(length: Int, channels: Channels, requests: [(Move, Count)]) {
  file = noise_file(length, channels)
  source = Clip.open(file)
  pass = ambience.decode(source)
  var excerpt = Excerpt(source), first = 0
  for (move, count) in requests {
    first += move
    excerpt.cover(first, count)
    places = List.filled_by(count, at => (first + at).floor_mod(length) * channels)
    expect excerpt.left[..count] == places.map(place => pass[place])
    expect excerpt.right[..count] == places.map(place => pass[place + channels - 1])
  }
}

test "excerpts may overlap, touch, shrink, go back, and be longer than the loop" {
  requests: Requests = [(-31, 200), (199, 300), (300, capacity), (1, 2), (-1, 600)]
  expect_covered(each(1, 7, 4801), each(1, 2), requests)
}

test "an excerpt has the loop's samples, wherever it was before" (
  length: TestLength,
  channels: Channels,
  requests: Requests,
) {
  expect_covered(length, channels, requests + [(3, 10)])
}
