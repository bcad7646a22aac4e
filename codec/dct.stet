// The orthonormal cosine transform of type IV, in fixed point. It's its own inverse.

import hint
import ./fft { Signal }
import ./fixed { Rotation }
import ./rows { Points, Row, Turns, lanes }

// The two sizes that nearly all blocks have.
pub const long_size = 1024
pub const short_size = 128

const long_turns = pair_turns(long_size)
const short_turns = pair_turns(short_size)

fn pair_turns(size: Int) -> List<Turns> {
  List.filled_by(size / 2 / lanes, row => {
    Turns.by(lane => fixed.turn(-(8 * (row * lanes + lane) + 1), 16 * size))
  })
}

// Transforms a block of any size up to long_size. Its norm has to be at most 2^29.
pub fn transform(edit block: [i32]) {
  require 1 <= block.size <= long_size

  // One value is its own transform. In by_chirp, every bin would round it the same way, and those
  // errors would add up.
  if block.size == 1 { return }

  if block.size == long_size {
    var pairs = Signal<long_size / 2>.zero()
    pair_up(block, edit pairs)
    transform_long(edit pairs)
    unpair(pairs, edit block)
  } else if block.size == short_size {
    var pairs = Signal<short_size / 2>.zero()
    pair_up(block, edit pairs)
    transform_shorts(edit pairs)
    unpair(pairs, edit block)
  } else if block.size < short_size {
    by_chirp<2 * short_size>(edit block)
  } else {
    by_chirp<2 * long_size>(edit block)
  }
}

// Packs values into half as many complex numbers, so that one Fourier transform does the job. The
// real parts are the even values, and the imaginary parts are the odd ones, from last to first.
pub simd fn pair_up<n>(values: [i32], edit pairs: Signal<n>) {
  require values.size == 2 * n, n % lanes == 0

  pair_up_by(edit pairs, at => rows.load(values, at))
}

// Does the same, given the row of values that starts at any place.
pub inline fn pair_up_by<n>(edit pairs: Signal<n>, row_at: fn(Int) -> Row) {
  require n % lanes == 0

  for at in 0..n by lanes {
    (a, b) = (row_at(2 * at), row_at(2 * at + lanes))
    even = rows.row_by(lane => if lane < 8 { a[2 * lane] } else { b[2 * lane - 16] })
    odd = rows.row_by(lane => if lane < 8 { b[15 - 2 * lane] } else { a[31 - 2 * lane] })
    rows.store(edit pairs.re, at, even)
    rows.store(edit pairs.im, n - lanes - at, odd)
  }
}

pub simd fn unpair<n>(pairs: Signal<n>, edit values: [i32]) {
  require values.size == 2 * n, n % lanes == 0

  for at in 0..n by lanes {
    (a, b) = rows.zip(rows.load(pairs.re, at), rows.reversed(rows.load(pairs.im, n - lanes - at)))
    rows.store(edit values, 2 * at, a)
    rows.store(edit values, 2 * at + lanes, b)
  }
}

// Transforms a long block that has been paired up.
pub fn transform_long(edit pairs: Signal<long_size / 2>) {
  rows.rotate(edit pairs.re, edit pairs.im, long_turns)
  fft.transform(edit pairs)
  rotate_and_conjugate(edit pairs.re, edit pairs.im, long_turns)
}

simd fn rotate_and_conjugate(edit re: [i32], edit im: [i32], turns: [Turns]) {
  require re.size == lanes * turns.size, im.size == re.size

  hint.no_inline()
  for row, turn in turns {
    Points.load(re, im, row * lanes).rotated(turn).conjugate().store(edit re, edit im, row * lanes)
  }
}

// Transforms a run of short blocks that have been paired up as one. That puts their imaginary parts
// in the opposite order to their real ones.
pub simd fn transform_shorts<n>(edit pairs: Signal<n>) {
  require n % (short_size / 2) == 0

  for re_at in 0..n by short_size / 2 {
    im_at = n - short_size / 2 - re_at
    var points: fft.Four = [Points { re: [0; lanes], im: [0; lanes] }; 4]
    for row in 0..4 {
      points[row] = Points {
        re: rows.load(pairs.re, re_at + row * lanes),
        im: rows.load(pairs.im, im_at + row * lanes),
      }.rotated(short_turns[row])
    }

    bins = fft.transform_64(points)
    for row in 0..4 {
      result = bins[row].rotated(short_turns[row]).conjugate()
      rows.store(edit pairs.re, re_at + row * lanes, result.re)
      rows.store(edit pairs.im, im_at + row * lanes, result.im)
    }
  }
}

// The chirp's spectrum is held with this many fraction bits, to keep its norm under 2^30.
const chirp_bits = 24

// Bluestein's method, which suits any size. Since 2jk = j² + k² - (k - j)², the transform is a
// convolution with a chirp, between two rotations. It's much slower than pairing, but only the
// last two frames of a loop need it.
fn by_chirp<n>(edit block: [i32]) {
  require 1 <= block.size <= n / 2

  var outer = [Rotation { cos: 0, sin: 0 }; n / 2], product = Signal<n>.zero()
  for k, value in block {
    outer[k] = fixed.turn(-(2 * k + 1) * (2 * k + 1), 16 * block.size)
    product.put_rotated(k, value, outer[k])
  }

  fft.transform(edit product)
  chirp = chirp_spectrum<n>(block.size)
  for k in 0..n {
    (re, im) = (Int(product.re[k]), Int(product.im[k]))
    product.re[k] = i32(fixed.round_off(re * chirp.re[k] - im * chirp.im[k], chirp_bits))

    // The transform of a conjugate is the conjugate of the inverse transform.
    product.im[k] = i32(-fixed.round_off(re * chirp.im[k] + im * chirp.re[k], chirp_bits))
  }

  fft.transform(edit product)
  for k in 0..block.size {
    half = Int(product.re[k]) * outer[k].cos + Int(product.im[k]) * outer[k].sin
    block[k] = i32(fixed.round_off(half, fixed.fraction_bits - 1))
  }
}

// The chirp is scaled by √(n / 2 size), so that each bin of its spectrum is near 1, and below 2.
fn chirp_spectrum<n>(size: Int) -> Signal<n> {
  require 1 <= size <= n / 2

  height = i32(((n << (2 * chirp_bits)) / (2 * size)).isqrt())
  var chirp = Signal<n>.zero()
  for k in 0..size {
    rotation = fixed.turn(k * k, 4 * size)
    chirp.put_rotated(k, height, rotation)
    chirp.put_rotated((n - k) % n, height, rotation)
  }

  fft.transform(edit chirp)
  chirp
}
