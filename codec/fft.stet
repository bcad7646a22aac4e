// A fixed-point fast Fourier transform.
//
// Every pass is scaled to keep the signal's norm, which is the root of its sum of squares. So no
// value is ever larger than the input's norm, and no pass loses more precision than another.
//
// Where it rounds is part of the file format, since a saved file always gives the same samples.

import hint
import ./fixed { Rotation }
import ./rows { Points, Turns, lanes }

// The real and imaginary parts are kept apart, so that a vector can hold several of either.
pub data Signal<n> { re: [i32; n], im: [i32; n] }

pub inline fn Signal.zero<n>() -> Signal<n> { Signal { re: [0; n], im: [0; n] } }

// Stores a real value, rotated.
pub inline fn Signal.put_rotated<n>(edit self, at: Int, value: i32, rotation: Rotation) {
  @re[at] = fixed.narrow(Int(value) * rotation.cos, fixed.fraction_bits)
  @im[at] = fixed.narrow(Int(value) * rotation.sin, fixed.fraction_bits)
}

// The rotations of each pass, by the size of the transforms that it splits.
const halves_of_2048 = half_turns(2048)
const halves_of_512 = half_turns(512)
const quarters_of_1024 = List.filled_by(16, row => quarter_turns(1024, lane => row * lanes + lane))
const quarters_of_256 = List.filled_by(4, row => quarter_turns(256, lane => row * lanes + lane))
const quarters_of_64 = [quarter_turns(64, lane => lane)]
const quarters_of_16 = quarter_turns(16, lane => lane / 4)

fn half_turns(size: Int) -> List<Turns> {
  List.filled_by(size / 2 / lanes, row => Turns.by(lane => fixed.turn(-row * lanes - lane, size)))
}

fn quarter_turns(size: Int, place_of: fn(Int) -> Int) -> [Turns; 3] {
  [
    Turns.by(lane => fixed.turn(-place_of(lane), size)),
    Turns.by(lane => fixed.turn(-2 * place_of(lane), size)),
    Turns.by(lane => fixed.turn(-3 * place_of(lane), size)),
  ]
}

// Does the discrete Fourier transform, divided by √n. The signal's norm has to be under 2^30.
//
// Each pass is a function of its own, which doesn't know n. Otherwise its loop would be unrolled,
// and the code for a frame would no longer fit the processor's cache.
pub inline fn transform<n>(edit signal: Signal<n>) {
  require n is 256 | 512 | 2048

  if n == 2048 {
    split_in_two(edit signal.re, edit signal.im, halves_of_2048)
    split_in_four(edit signal.re, edit signal.im, quarters_of_1024)
  } else if n == 512 {
    split_in_two(edit signal.re, edit signal.im, halves_of_512)
  }

  split_in_four(edit signal.re, edit signal.im, quarters_of_256)
  split_in_four(edit signal.re, edit signal.im, quarters_of_64)
  finish_rows(edit signal.re, edit signal.im)
}

// Does the same for 64 points, which fit in registers.
pub inline fn transform_64(points: Four) -> Four {
  quarters = split(points, quarters_of_64[0])
  bins = finish(transposed(split(transposed(quarters), quarters_of_16)))
  [across(bins[0]), across(bins[1]), across(bins[2]), across(bins[3])]
}

simd fn split_in_two(edit re: [i32], edit im: [i32], turns: [Turns]) {
  require re.size == 2 * lanes * turns.size, im.size == re.size

  hint.no_inline()
  span = lanes * turns.size
  for row, turn in turns {
    at = row * lanes
    (a, b) = (Points.load(re, im, at), Points.load(re, im, at + span))
    times_root_half(a.plus(b)).store(edit re, edit im, at)
    times_root_half(a.minus(b)).rotated(turn).store(edit re, edit im, at + span)
  }
}

inline fn times_root_half(points: Points) -> Points {
  Points { re: rows.times_root_half(points.re), im: rows.times_root_half(points.im) }
}

// Turns each transform of 4 × span values into four of span values. The middle two change places,
// which leaves the transforms in bit-reversed order.
simd fn split_in_four(edit re: [i32], edit im: [i32], turns: [[Turns; 3]]) {
  require im.size == re.size, 0 < turns.size <= 16

  hint.no_inline()
  span = lanes * turns.size
  var start: Size = 0
  while start + 4 * span <= re.size {
    for row, turn in turns {
      at = start + row * lanes
      store_four(swap_middle(split(load_four(re, im, at, span), turn)), edit re, edit im, at, span)
    }

    start += 4 * span
  }
}

// By now each row is a transform of its own. The last two passes transpose them, so that they still
// combine whole rows, and each lane ends up where its result belongs.
simd fn finish_rows(edit re: [i32], edit im: [i32]) {
  require im.size == re.size, re.size is 256 | 512 | 2048

  hint.no_inline()
  (quarter, span) = (re.size / 4, re.size / 16)
  var start = 0
  while start < re.size {
    for at in start..start + span by lanes {
      points = transposed(swap_middle(load_four(re, im, at, span)))
      store_four(split(points, quarters_of_16), edit re, edit im, at, span)
    }

    start += quarter
  }

  for at in 0..quarter by lanes {
    points = transposed(swap_middle(load_four(re, im, at, quarter)))
    store_four(finish(points), edit re, edit im, at, quarter)
  }

  // The rows of each span are still in bit-reversed order, which only matters if it has eight.
  if span == 8 * lanes {
    for at in 0..re.size by 8 * lanes {
      swap_rows(edit re, edit im, at + lanes, at + 4 * lanes)
      swap_rows(edit re, edit im, at + 3 * lanes, at + 6 * lanes)
    }
  }
}

pub type Four = [Points; 4]

pub inline fn load_four(re: [i32], im: [i32], at: Int, span: Int) -> Four {
  [
    Points.load(re, im, at),
    Points.load(re, im, at + span),
    Points.load(re, im, at + 2 * span),
    Points.load(re, im, at + 3 * span),
  ]
}

pub inline fn store_four(points: Four, edit re: [i32], edit im: [i32], at: Int, span: Int) {
  for k in 0..4 { points[k].store(edit re, edit im, at + k * span) }
}

inline fn swap_rows(edit re: [i32], edit im: [i32], a: Int, b: Int) {
  (at_a, at_b) = (Points.load(re, im, a), Points.load(re, im, b))
  at_a.store(edit re, edit im, b)
  at_b.store(edit re, edit im, a)
}

inline fn swap_middle(points: Four) -> Four { [points[0], points[2], points[1], points[3]] }

// Takes points from four rows in turn.
inline fn transposed(points: Four) -> Four {
  (a, b) = zip(points[0], points[2])
  (c, d) = zip(points[1], points[3])
  (first, second) = zip(a, c)
  (third, fourth) = zip(b, d)
  [first, second, third, fourth]
}

inline fn zip(a: Points, b: Points) -> (Points, Points) {
  (re, im) = (rows.zip(a.re, b.re), rows.zip(a.im, b.im))
  (Points { re: re.0, im: im.0 }, Points { re: re.1, im: im.1 })
}

inline fn split(points: Four, turns: [Turns; 3]) -> Four {
  sums = butterfly(points)
  [
    halved(sums[0]),
    sums[1].half_rotated(turns[0]),
    sums[2].half_rotated(turns[1]),
    sums[3].half_rotated(turns[2]),
  ]
}

// The last pass needs no rotations.
inline fn finish(points: Four) -> Four {
  sums = butterfly(points)
  [halved(sums[0]), halved(sums[1]), halved(sums[2]), halved(sums[3])]
}

// Transposes a row, as a square of four by four.
inline fn across(points: Points) -> Points {
  Points {
    re: rows.row_by(lane => points.re[lane % 4 * 4 + lane / 4]),
    im: rows.row_by(lane => points.im[lane % 4 * 4 + lane / 4]),
  }
}

// Returns the unscaled transform of four points. They add up to at most twice the norm.
inline fn butterfly(points: Four) -> Four {
  (even_sum, even_gap) = (points[0].plus(points[2]), points[0].minus(points[2]))
  (odd_sum, odd_gap) = (points[1].plus(points[3]), points[1].minus(points[3]))
  [
    even_sum.plus(odd_sum),
    Points { re: rows.sum(even_gap.re, odd_gap.im), im: rows.gap(even_gap.im, odd_gap.re) },
    even_sum.minus(odd_sum),
    Points { re: rows.gap(even_gap.re, odd_gap.im), im: rows.sum(even_gap.im, odd_gap.re) },
  ]
}

inline fn halved(points: Points) -> Points {
  Points {
    re: rows.row_by(lane => halve(points.re[lane])),
    im: rows.row_by(lane => halve(points.im[lane])),
  }
}

// A half is rounded to even. If it always went up, the errors would add up in the first bin.
inline fn halve(value: i32) -> i32 { (value >> 1) + (value & (value >> 1) & 1) }
