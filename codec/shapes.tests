import random

test "shapes come out as they do one at a time" (seed: Int, most_pulses: pyramid.Pulses) {
  var rng = random.new(seed), widths: Row = [0; lanes], expected = List<List<i32>>()
  var bands = Remainders { low: [0; lanes], high: [0; lanes], pulses: [0; lanes] }
  for lane in 0..lanes {
    width = 4 << rng.below(5)
    var pulses = rng.between(0, most_pulses), shape = List.filled(width, i32(0))
    while pyramid.shape_count(width, pulses) > 1 << pyramid.max_index_bits { pulses -= 1 }
    count = pyramid.shape_count(width, pulses)
    index = [0, count - 1, min(narrow_limit, count - 1), rng.below(count)][min(rng.below(8), 3)]
    _ = pyramid.shape_at(index, pulses, edit shape)
    expected.push(shape.reversed() + List.filled(max_width - width, i32(0)))
    (widths[lane], bands.pulses[lane]) = (i32(width), i32(pulses))
    (bands.low[lane], bands.high[lane]) = (u32.wrap(index), u32(index >> 32))
  }

  var numbers: Numbers = [[7; lanes]; max_width]
  tallies = decode(bands, widths, max_width, edit numbers)
  for lane, shape in expected {
    expect numbers.map(row => row[lane]) == shape
    expect tallies.squares()[lane] == shape.sum(value => value * value)
    expect tallies.filled()[lane] == shape.count(value => value != 0)
  }
}
