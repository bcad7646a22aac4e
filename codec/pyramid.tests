import random

// These follow from V(n, k) = V(n - 1, k) + V(n, k - 1) + V(n - 1, k - 1), which counts shapes.
test shape_count {
  1, 5  => 2
  2, 3  => 12
  3, 2  => 18
  4, 4  => 192
  8, 5  => 9424
  9, 9  => 864_146
  64, 0 => 1
}

fn expect_round_trip(width: Width, pulses: Pulses, index: Int) {
  var shape = List.filled(width, i32(0))
  tally = shape_at(index, pulses, edit shape)
  expect tally.squares == shape.sum(value => Int(value) * value)
  expect tally.zeros == shape.count(value => value == 0)
  expect shape.sum(value => Int(value.abs())) == pulses
  expect index_of(shape) == index
}

test "every index of a small pyramid has its own shape" {
  (width, pulses) = (each(1..6), each(0..6))
  for index in 0..shape_count(width, pulses) { expect_round_trip(width, pulses, index) }
}

test "indexes of the largest pyramids come back" (width: Width, seed: Int) {
  var pulses: Pulses = max_pulses, rng = random.new(seed)
  while shape_count(width, pulses) > 1 << max_index_bits { pulses -= 1 }
  count = shape_count(width, pulses)
  for index in [0, count - 1, rng.below(count)] { expect_round_trip(width, pulses, index) }
}

type Target = List<i32> where 1 <= it.size <= max_width

test "a search places every pulse, and never against the target" (target: Target, pulses: Pulses) {
  var shape = List.filled(target.size, i32(0))
  search(target, pulses, edit shape)
  expect shape.sum(value => Int(value.abs())) == pulses
  for at, value in shape { expect Int(value) * target[at] >= 0 }
}

fn cosine(a: [i32], b: [i32]) -> F64 {
  var ab = 0.0, aa = 0.0, bb = 0.0
  for at, value in a {
    ab += F64(value) * F64(b[at])
    aa += F64(value) * F64(value)
    bb += F64(b[at]) * F64(b[at])
  }

  ab / (aa * bb).sqrt()
}

test "a search comes close to the best of all shapes" {
  var rng = random.new(each(0..30)), shape = [i32(0); 4], best = 0.0
  target = List.filled_by(4, _ => i32(rng.between(-1_000_000, 1_000_000)))
  for index in 0..shape_count(4, 7) {
    _ = shape_at(index, 7, edit shape)
    best = max(best, cosine(target, shape))
  }

  search(target, 7, edit shape)
  expect cosine(target, shape) > best - 0.005
}
