import random

// These give ties, silence, and the largest dot products and energies that a band can have.
fn any_target(width: Int, edit rng: random.Rng) -> List<i32> {
  (kind, level, peak) = (rng.below(4), (1 << rng.below(29)) - 1, rng.below(width))
  List.filled_by(width, at => {
    i32(match kind {
      0 => rng.between(-level, level)
      1 => level * rng.between(-1, 1)
      2 => if at == peak { level } else { rng.between(-level, level) / 300 }
      else => rng.between(-3, 3)
    })
  })
}

fn expect_same_shapes(most_pulses: pyramid.Pulses, seed: Int) {
  var rng = random.new(seed), widths: Row = [0; lanes], pulses: Row = [0; lanes]
  var targets: Numbers = [[0; lanes]; max_width], shapes: Numbers = [[7; lanes]; max_width]
  var expected = List<List<i32>>(), search = PulseSearch.new()
  for lane in 0..lanes {
    width = 4 << rng.below(5)
    var count = min(rng.between(0, 2 * most_pulses), most_pulses)
    while pyramid.shape_count(width, count) > 1 << pyramid.max_index_bits { count -= 1 }
    target = any_target(width, edit rng)
    var shape = List.filled(width, i32(0))
    pyramid.search(target, count, edit shape)
    expected.push(shape)
    (widths[lane], pulses[lane]) = (i32(width), i32(count))
    for at, value in target { targets[width - 1 - at][lane] = value }
  }

  search.find(targets, widths, pulses, edit shapes)
  indexes = indexes_of(shapes, widths, false)
  for lane, shape in expected {
    expect shapes[..shape.size].map(row => row[lane]).reversed() == shape
    expect indexes[lane] == pyramid.index_of(shape)
  }

  if most_pulses <= 5 { expect indexes_of(shapes, widths, true) == indexes }
}

test "shapes are the ones that are found one at a time" (most_pulses: pyramid.Pulses, seed: Int) {
  expect_same_shapes(most_pulses, seed)
}

test "shapes are the ones that are found one at a time, where the products change size" {
  expect_same_shapes(each(5, small_pulses, small_pulses + 1, 63, pyramid.max_pulses), each(0..20))
}

test "a band whose pulses are all placed at once waits for one that places them singly" {
  pulses = i32(each(small_pulses, max_pulses))
  var targets = [[i32(0); lanes]; 4], shapes: Numbers = [[7; lanes]; max_width]
  var search = PulseSearch.new()
  targets[0][0] = magnitude_mask
  search.find(targets, [4; lanes], [pulses; lanes], edit shapes)
  expect shapes[..4].map(row => row[0]) == [pulses, 0, 0, 0]
  expect shapes[..4].map(row => row[1]) == [0, 0, 0, pulses]
}
