// A fixed-point fast Fourier transform.
//
// Every pass is scaled to keep the signal's norm, which is the root of its sum of squares. So no
// value is ever larger than the input's norm, and no pass loses more precision than another.
//
// Where it rounds is part of the file format, since a saved file always gives the same samples.

import ./fixed
import ./rows { Points, Turns, lanes, row_size }

// The rotations of each pass, by the size of the transforms that it splits.
const halves_of_2048 = half_turns(2048)
const halves_of_512 = half_turns(512)
const quarters_of_1024 = List.filled_by(16, row => quarter_turns(1024, lane => row * lanes + lane))
const quarters_of_256 = List.filled_by(4, row => quarter_turns(256, lane => row * lanes + lane))
const quarters_of_64 = [quarter_turns(64, lane => lane)]
const quarters_of_16 = quarter_turns(16, lane => lane / 4)

inline fn half_turns(size: Int) -> List<Turns> {
  List.filled_by(size / 2 / lanes, row => Turns.by(lane => fixed.turn(-row * lanes - lane, size)))
}

inline fn quarter_turns(size: Int, place_of: fn(Int) -> Int) -> [Turns; 3] {
  [
    Turns.by(lane => fixed.turn(-place_of(lane), size)),
    Turns.by(lane => fixed.turn(-2 * place_of(lane), size)),
    Turns.by(lane => fixed.turn(-3 * place_of(lane), size)),
  ]
}

// Does the discrete Fourier transform of 256, 512 or 2,048 points, divided by the root of that
// number. The signal's norm has to be under 2^30.
//
// Each pass is a function of its own, which doesn't know the size. Otherwise its loop would be
// unrolled, and the code for a frame would no longer fit the processor's cache.
pub inline fn transform(edit signal: [i32]) {
  require signal.size is 512 | 1024 | 4096

  if signal.size == 2 * 2048 {
    split_in_two(edit signal, halves_of_2048)
    split_in_four(edit signal, quarters_of_1024)
  } else if signal.size == 2 * 512 {
    split_in_two(edit signal, halves_of_512)
  }

  split_in_four(edit signal, quarters_of_256)
  split_in_four(edit signal, quarters_of_64)
  finish_rows(edit signal)
}

// Does the same for 64 points, which fit in registers.
pub inline fn transform_64(points: Four) -> Four {
  quarters = split(points, quarters_of_64[0])
  bins = finish(transposed(split(transposed(quarters), quarters_of_16)))
  [across(bins[0]), across(bins[1]), across(bins[2]), across(bins[3])]
}

simd fn split_in_two(edit signal: [i32], turns: [Turns]) {
  require signal.size == 2 * row_size * turns.size

  span = row_size * turns.size
  for row, turn in turns {
    at = row * row_size
    (a, b) = (Points.load(signal, at), Points.load(signal, at + span))
    times_root_half(a.plus(b)).store(edit signal, at)
    times_root_half(a.minus(b)).rotated(turn).store(edit signal, at + span)
  }
}

inline fn times_root_half(points: Points) -> Points {
  Points { re: rows.times_root_half(points.re), im: rows.times_root_half(points.im) }
}

// Turns each transform of 4 × span values into four of span values. The middle two change places,
// which leaves the transforms in bit-reversed order.
simd fn split_in_four(edit signal: [i32], turns: [[Turns; 3]]) {
  require 0 < turns.size <= 16

  span = row_size * turns.size
  var start: Size = 0
  while start + 4 * span <= signal.size {
    for row, turn in turns {
      at = start + row * row_size
      store_four(swap_middle(split(load_four(signal, at, span), turn)), edit signal, at, span)
    }

    start += 4 * span
  }
}

// By now each row is a transform of its own. The last two passes transpose them, so that they still
// combine whole rows, and each lane ends up where its result belongs.
simd fn finish_rows(edit signal: [i32]) {
  require signal.size is 512 | 1024 | 4096

  (quarter, span) = (signal.size / 4, signal.size / 16)
  var start = 0
  while start < signal.size {
    for at in start..start + span by row_size {
      points = transposed(swap_middle(load_four(signal, at, span)))
      store_four(split(points, quarters_of_16), edit signal, at, span)
    }

    start += quarter
  }

  for at in 0..quarter by row_size {
    points = transposed(swap_middle(load_four(signal, at, quarter)))
    store_four(finish(points), edit signal, at, quarter)
  }

  // The rows of each span are still in bit-reversed order, which only matters if it has eight.
  if span == 8 * row_size {
    for at in 0..signal.size by 8 * row_size {
      swap_rows(edit signal, at + row_size, at + 4 * row_size)
      swap_rows(edit signal, at + 3 * row_size, at + 6 * row_size)
    }
  }
}

pub type Four = [Points; 4]

inline fn load_four(signal: [i32], at: Int, span: Int) -> Four {
  [
    Points.load(signal, at),
    Points.load(signal, at + span),
    Points.load(signal, at + 2 * span),
    Points.load(signal, at + 3 * span),
  ]
}

inline fn store_four(points: Four, edit signal: [i32], at: Int, span: Int) {
  for k in 0..4 { points[k].store(edit signal, at + k * span) }
}

inline fn swap_rows(edit signal: [i32], a: Int, b: Int) {
  (at_a, at_b) = (Points.load(signal, a), Points.load(signal, b))
  at_a.store(edit signal, b)
  at_b.store(edit signal, a)
}

inline fn swap_middle(points: Four) -> Four { [points[0], points[2], points[1], points[3]] }

// Takes points from four rows in turn.
inline fn transposed(points: Four) -> Four {
  (a, b) = zip(points[0], points[2])
  (c, d) = zip(points[1], points[3])
  (first, second) = zip(a, c)
  (third, fourth) = zip(b, d)
  [first, second, third, fourth]
}

inline fn zip(a: Points, b: Points) -> (Points, Points) {
  (re, im) = (rows.zip(a.re, b.re), rows.zip(a.im, b.im))
  (Points { re: re.0, im: im.0 }, Points { re: re.1, im: im.1 })
}

inline fn split(points: Four, turns: [Turns; 3]) -> Four {
  sums = butterfly(points)
  [
    halved(sums[0]),
    sums[1].half_rotated(turns[0]),
    sums[2].half_rotated(turns[1]),
    sums[3].half_rotated(turns[2]),
  ]
}

// The last pass needs no rotations.
inline fn finish(points: Four) -> Four {
  sums = butterfly(points)
  [halved(sums[0]), halved(sums[1]), halved(sums[2]), halved(sums[3])]
}

// Transposes a row, as a square of four by four.
inline fn across(points: Points) -> Points {
  Points {
    re: rows.row_by(lane => points.re[lane % 4 * 4 + lane / 4]),
    im: rows.row_by(lane => points.im[lane % 4 * 4 + lane / 4]),
  }
}

// Returns the unscaled transform of four points. They add up to at most twice the norm.
inline fn butterfly(points: Four) -> Four {
  (even_sum, even_gap) = (points[0].plus(points[2]), points[0].minus(points[2]))
  (odd_sum, odd_gap) = (points[1].plus(points[3]), points[1].minus(points[3]))
  [
    even_sum.plus(odd_sum),
    Points {
      re: rows.signal_sum(even_gap.re, odd_gap.im),
      im: rows.signal_gap(even_gap.im, odd_gap.re),
    },
    even_sum.minus(odd_sum),
    Points {
      re: rows.signal_gap(even_gap.re, odd_gap.im),
      im: rows.signal_sum(even_gap.im, odd_gap.re),
    },
  ]
}

inline fn halved(points: Points) -> Points {
  Points {
    re: rows.row_by(lane => halve(points.re[lane])),
    im: rows.row_by(lane => halve(points.im[lane])),
  }
}

// A half is rounded to even. If it always went up, the errors would add up in the first bin.
inline fn halve(value: i32) -> i32 { (value >> 1) + (value & (value >> 1) & 1) }
