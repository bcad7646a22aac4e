// Arithmetic on rows of 16 numbers, which become vectors in a `simd fn`.

import masks
import ./fixed { Rotation }

pub const lanes = 16
pub type Row = [i32; lanes]

// A byte that has been widened to fill a lane.
pub type Byte = i32 where 0 <= it <= 255

pub inline fn row_by(value_at: fn(Int) -> i32) -> Row {
  var row: Row = [0; lanes]
  for lane in 0..lanes { row[lane] = value_at(lane) }
  row
}

// Makes a row of any type, given its zero. Arithmetic on a type that has a range needs fewer
// guards.
pub inline fn of<T: Plain>(zero: T, value_at: fn(Int) -> T) -> [T; lanes] {
  var row = [zero; lanes]
  for lane in 0..lanes { row[lane] = value_at(lane) }
  row
}

pub inline fn load(values: [i32], at: Int) -> Row {
  require 0 <= at <= values.size - lanes

  row_by(lane => values[at + lane])
}

pub inline fn store(edit values: [i32], at: Int, row: Row) {
  require 0 <= at <= values.size - lanes

  for lane in 0..lanes { values[at + lane] = row[lane] }
}

// Returns a bit for each lane that passes a test.
pub inline fn lanes_where(passes: fn(Int) -> Bool) -> u16 {
  masks.bitmask_x16(lane => passes(lane))
}

pub inline fn sum(a: Row, b: Row) -> Row { row_by(lane => a[lane] + b[lane]) }
pub inline fn gap(a: Row, b: Row) -> Row { row_by(lane => a[lane] - b[lane]) }

// These are only for the transforms, whose inner loops have no guards. Those keep a signal's norm,
// so the limit on that shows that they never wrap.
pub inline fn signal_sum(a: Row, b: Row) -> Row { row_by(lane => a[lane] +% b[lane]) }
pub inline fn signal_gap(a: Row, b: Row) -> Row { row_by(lane => a[lane] -% b[lane]) }

pub inline fn reversed(row: Row) -> Row { row_by(lane => row[lanes - 1 - lane]) }

// Takes numbers from two rows in turn.
pub inline fn zip(a: Row, b: Row) -> (Row, Row) {
  (
    row_by(lane => if lane % 2 == 0 { a[lane / 2] } else { b[lane / 2] }),
    row_by(lane => if lane % 2 == 0 { a[8 + lane / 2] } else { b[8 + lane / 2] }),
  )
}

// Takes numbers from four rows in turn.
pub inline fn zip_four(a: Row, b: Row, c: Row, d: Row) -> [Row; 4] {
  (outer, inner) = (zip(a, c), zip(b, d))
  (low, high) = (zip(outer.0, inner.0), zip(outer.1, inner.1))
  [low.0, low.1, high.0, high.1]
}

// Returns the even and the odd places of two rows.
pub inline fn unzip(a: Row, b: Row) -> (Row, Row) {
  (
    row_by(lane => if lane < 8 { a[2 * lane] } else { b[2 * lane - 16] }),
    row_by(lane => if lane < 8 { a[2 * lane + 1] } else { b[2 * lane - 15] }),
  )
}

// Undoes zip_four.
pub inline fn unzip_four(four: [Row; 4]) -> [Row; 4] {
  (low, high) = (unzip(four[0], four[1]), unzip(four[2], four[3]))
  (outer, inner) = (unzip(low.0, high.0), unzip(low.1, high.1))
  [outer.0, inner.0, outer.1, inner.1]
}

// Products need twice the room, so a row's even and odd lanes are multiplied apart.
pub type Wide = [Int; lanes / 2]

pub type Squares = [u64; lanes / 2]

pub inline fn square(value: i32) -> u64 { u64(Int(value) * value) }

// Adds each two neighbours in `a` and then in `b`.
pub inline fn pair_sums(a: Squares, b: Squares) -> Squares {
  var evens: Squares = [0; 8], odds: Squares = [0; 8], sums: Squares = [0; 8]
  for k in 0..8 {
    evens[k] = if k < 4 { a[2 * k] } else { b[2 * k - 8] }
  }

  for k in 0..8 {
    odds[k] = if k < 4 { a[2 * k + 1] } else { b[2 * k - 7] }
  }

  for k in 0..8 { sums[k] = evens[k] + odds[k] }
  sums
}

// Returns the top 32 bits of each lane's product, which `product` gives from the lane's parity and
// its place among the lanes of that parity.
inline fn tops_by(product: fn(Int, Int) -> Int) -> Row {
  even = halves_by(k => product(0, k))
  odd = halves_by(k => product(1, k))
  row_by(lane => if lane % 2 == 0 { even[lane + 1] } else { odd[lane] })
}

inline fn halves_by(number_at: fn(Int) -> Int) -> Row {
  var numbers: Wide = [0; lanes / 2], row: Row = [0; lanes]
  for k in 0..lanes / 2 { numbers[k] = number_at(k) }
  for k in 0..lanes / 2 {
    (row[2 * k], row[2 * k + 1]) = (i32.wrap(numbers[k]), i32.wrap(numbers[k] >> 32))
  }

  row
}

// Does fixed.scale in each lane.
pub inline fn scaled(row: Row, fractions: Row) -> Row {
  row_by(k => i32(fixed.scale(row[k], fractions[k])))
}

// Adding this rounds a product's top 32 bits to the nearest.
const half = 1 << 31

// Multiplies each lane by √½, and rounds to the nearest. 2^32 √½ is too large for a lane, but
// 2^32 (√½ - 1) isn't.
pub inline fn times_root_half(row: Row) -> Row {
  excess = 4 * (fixed.root_half - fixed.one)
  signal_sum(row, tops_by((parity, k) => Int(row[2 * k + parity]) * excess + half))
}

// Sixteen rotations, ready to multiply a row's even and odd lanes. They're doubled, so that a
// result needs no shift, and the cosine is negated, since an i32 can hold -2^31 and not 2^31.
pub type Turns { minus_cos: [Wide; 2], sin: [Wide; 2] }

pub inline fn Turns.by(rotation_at: fn(Int) -> Rotation) -> Turns {
  var turns = Turns { minus_cos: [[0; lanes / 2]; 2], sin: [[0; lanes / 2]; 2] }
  for lane in 0..lanes {
    rotation = rotation_at(lane)
    turns.minus_cos[lane % 2][lane / 2] = i32(-2 * Int(rotation.cos))
    turns.sin[lane % 2][lane / 2] = i32(2 * Int(rotation.sin))
  }

  turns
}

// Returns a row times a cosine or a sine, in one lane. Turns.by made sure that those fit an i32.
inline fn times(row: Row, factors: [Wide; 2], parity: Int, k: Int) -> Int {
  Int(row[2 * k + parity]) * i32.wrap(factors[parity][k])
}

// Sixteen complex numbers.
pub data Points { re: Row, im: Row }

// A signal is stored a row at a time, as 16 real parts and then 16 imaginary ones.
pub const row_size = 2 * lanes

pub inline fn Points.load(signal: [i32], at: Int) -> Points {
  Points { re: load(signal, at), im: load(signal, at + lanes) }
}

pub inline fn Points.store(self, edit signal: [i32], at: Int) {
  store(edit signal, at, @re)
  store(edit signal, at + lanes, @im)
}

pub inline fn Points.plus(self, other: Points) -> Points {
  Points { re: signal_sum(@re, other.re), im: signal_sum(@im, other.im) }
}

pub inline fn Points.minus(self, other: Points) -> Points {
  Points { re: signal_gap(@re, other.re), im: signal_gap(@im, other.im) }
}

// Returns half of each point's rotation, rounded to the nearest.
pub inline fn Points.half_rotated(self, turns: Turns) -> Points {
  Points {
    re: tops_by((p, k) => half -% times(@re, turns.minus_cos, p, k) -% times(@im, turns.sin, p, k)),
    im: tops_by((p, k) => half +% times(@re, turns.sin, p, k) -% times(@im, turns.minus_cos, p, k)),
  }
}

// The parts have to be under 2^30.
pub inline fn Points.rotated(self, turns: Turns) -> Points { @plus(self).half_rotated(turns) }

pub inline fn Points.conjugate(self) -> Points {
  Points { re: @re, im: signal_gap([0; lanes], @im) }
}
