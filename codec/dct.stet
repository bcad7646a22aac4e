// The orthonormal cosine transform of type IV, in fixed point. It's its own inverse.

import ./fft
import ./fixed
import ./rows { Points, Row, Turns, lanes, row_size }

// The two sizes that nearly all blocks have.
pub const long_size = 1024
pub const short_size = 128

const long_turns = pair_turns(long_size)
const short_turns = pair_turns(short_size)

inline fn pair_turns(size: Int) -> List<Turns> {
  List.filled_by(size / 2 / lanes, row => {
    Turns.by(lane => fixed.turn(-(8 * (row * lanes + lane) + 1), 16 * size))
  })
}

// Transforms two blocks of the same size, which may be anything up to long_size, or one block if
// the second is empty. A block's norm has to be at most 2^29.
pub fn transform(edit block: [i32], edit other: [i32]) {
  require 1 <= block.size <= long_size, other.is_empty() or other.size == block.size

  // One value is its own transform. In by_chirp, every bin would round it the same way, and those
  // errors would add up.
  if block.size == 1 { return }

  if block.size == long_size or block.size == short_size {
    by_pairs(edit block)
    if not other.is_empty() { by_pairs(edit other) }
  } else if block.size < short_size {
    by_chirp<2 * short_size>(edit block, edit other)
  } else {
    by_chirp<2 * long_size>(edit block, edit other)
  }
}

fn by_pairs(edit block: [i32]) {
  require block.size == long_size or block.size == short_size

  pair_up(edit block)
  if block.size == long_size { transform_long(edit block) } else { transform_shorts(edit block) }
  unpair(edit block)
}

// Packs values into half as many complex numbers, so that one Fourier transform does the job. The
// real parts are the even values, and the imaginary parts are the odd ones, from last to first.
pub simd fn pair_up(edit values: [i32]) {
  require values.size % (2 * row_size) == 0

  for at in 0..values.size / 2 by row_size {
    mirror = values.size - row_size - at
    (early, late) = paired(Points.load(values, at), Points.load(values, mirror))
    early.store(edit values, at)
    late.store(edit values, mirror)
  }
}

// Pairs up 32 values with the 32 that mirror them.
pub inline fn paired(early: Points, late: Points) -> (Points, Points) {
  (early_even, early_odd) = rows.unzip(early.re, early.im)
  (late_even, late_odd) = rows.unzip(late.re, late.im)
  (
    Points { re: early_even, im: rows.reversed(late_odd) },
    Points { re: late_even, im: rows.reversed(early_odd) },
  )
}

pub simd fn unpair(edit values: [i32]) {
  require values.size % (2 * row_size) == 0

  for at in 0..values.size / 2 by row_size {
    mirror = values.size - row_size - at
    (early, late) = (Points.load(values, at), Points.load(values, mirror))
    unpaired(early.re, late.im).store(edit values, at)
    unpaired(late.re, early.im).store(edit values, mirror)
  }
}

// Returns 32 values in their own order.
pub inline fn unpaired(even: Row, odd: Row) -> Points {
  (re, im) = rows.zip(even, rows.reversed(odd))
  Points { re, im }
}

// Transforms a long block that has been paired up.
pub fn transform_long(edit pairs: [i32]) {
  require pairs.size == long_size

  rotate(edit pairs, long_turns)
  fft.transform(edit pairs)
  rotate_and_conjugate(edit pairs, long_turns)
}

simd fn rotate(edit pairs: [i32], turns: [Turns]) {
  require pairs.size == row_size * turns.size

  for row, turn in turns {
    Points.load(pairs, row * row_size).rotated(turn).store(edit pairs, row * row_size)
  }
}

simd fn rotate_and_conjugate(edit pairs: [i32], turns: [Turns]) {
  require pairs.size == row_size * turns.size

  for row, turn in turns {
    Points.load(pairs, row * row_size).rotated(turn).conjugate().store(edit pairs, row * row_size)
  }
}

// Transforms a run of short blocks that have been paired up as one. That puts their imaginary parts
// in the opposite order to their real ones.
pub simd fn transform_shorts(edit pairs: [i32]) {
  require pairs.size % short_size == 0

  for re_at in 0..pairs.size by short_size {
    im_at = pairs.size - short_size - re_at + lanes
    var points: fft.Four = [Points { re: [0; lanes], im: [0; lanes] }; 4]
    for row in 0..4 {
      points[row] = Points {
        re: rows.load(pairs, re_at + row * row_size),
        im: rows.load(pairs, im_at + row * row_size),
      }.rotated(short_turns[row])
    }

    bins = fft.transform_64(points)
    for row in 0..4 {
      result = bins[row].rotated(short_turns[row]).conjugate()
      rows.store(edit pairs, re_at + row * row_size, result.re)
      rows.store(edit pairs, im_at + row * row_size, result.im)
    }
  }
}

// The chirp's spectrum is held with this many fraction bits, to keep its norm under 2^30.
const chirp_bits = 24

// Bluestein's method, which suits any size. Since 2jk = j² + k² - (k - j)², the transform is a
// convolution with a chirp, between two rotations. It's much slower than by_pairs, but only the
// last two frames of a loop need it.
fn by_chirp<n>(edit block: [i32], edit other: [i32]) {
  require 1 <= block.size <= n / 2, other.size <= n / 2

  var outer = [i32(0); n], spectrum = [i32(0); 2 * n]
  fill_rotations(edit outer, block.size, k => (-(2 * k + 1) * (2 * k + 1), 16 * block.size))
  fill_chirp<n>(edit spectrum, block.size)
  fft.transform(edit spectrum)
  convolve<n>(edit block, outer, spectrum)
  if not other.is_empty() { convolve<n>(edit other, outer, spectrum) }
}

// Returns where a signal keeps a point's real part.
inline fn place_of(point: Size) -> Size { point / lanes * row_size + point % lanes }

// Sets a signal's first points to rotations, each by some fraction of a turn.
inline fn fill_rotations(edit signal: [i32], count: Size, fraction_at: fn(Int) -> (Int, Int)) {
  for k in 0..count {
    (numerator, denominator) = fraction_at(k)
    signal[place_of(k)] = i32.wrap(fixed.angle_of(numerator, denominator))
  }

  angles_to_rotations(edit signal, count)
}

// Replaces the angles in a signal's first real parts.
simd fn angles_to_rotations(edit signal: [i32], count: Size) {
  require 2 * count <= signal.size, signal.size % row_size == 0

  for first in 0..count by lanes {
    edit re = signal[2 * first..][..lanes]
    var im = [i32(0); lanes]
    for k in 0..min(count - first, lanes) {
      rotation = fixed.rotation_by(u32.wrap(re[k]))
      (re[k], im[k]) = (rotation.cos, rotation.sin)
    }

    rows.store(edit signal, 2 * first + lanes, im)
  }
}

// The chirp is scaled by √(n / 2 size), so that each bin of its spectrum is near 1, and below 2.
fn fill_chirp<n>(edit signal: [i32; 2 * n], size: Size) {
  require 1 <= size <= n / 2

  height = ((n << (2 * chirp_bits)) / (2 * size)).isqrt()
  fill_rotations(edit signal, size, k => (k * k, 4 * size))
  for k in 0..size {
    for part in [0, lanes] {
      value = i32(fixed.scale(height, signal[place_of(k) + part]))
      signal[place_of(k) + part] = value
      if k > 0 { signal[place_of(n - k) + part] = value }
    }
  }
}

simd fn convolve<n>(edit block: [i32], outer: [i32; n], spectrum: [i32; 2 * n]) {
  require 1 <= block.size <= n / 2

  var values = [i32(0); n / 2], product = [i32(0); 2 * n]
  values[..block.size].copy_from(block)
  for at in 0..block.size by lanes {
    (row, turn) = (rows.load(values, at), Points.load(outer, 2 * at))
    Points {
      re: rows.row_by(k => fixed.narrow(Int(row[k]) * turn.re[k], fixed.fraction_bits)),
      im: rows.row_by(k => fixed.narrow(Int(row[k]) * turn.im[k], fixed.fraction_bits)),
    }.store(edit product, 2 * at)
  }

  fft.transform(edit product)
  multiply_and_conjugate(edit product, spectrum)

  // The transform of a conjugate is the conjugate of the inverse transform.
  fft.transform(edit product)
  for at in 0..block.size by lanes {
    (bin, turn) = (Points.load(product, 2 * at), Points.load(outer, 2 * at))
    rows.store(edit values, at, rows.row_by(k => {
      half = Int(bin.re[k]) * turn.re[k] + Int(bin.im[k]) * turn.im[k]
      i32(fixed.round_off(half, fixed.fraction_bits - 1))
    }))
  }

  block.copy_from(values[..block.size])
}

simd fn multiply_and_conjugate(edit signal: [i32], by: [i32]) {
  require by.size == signal.size, signal.size % row_size == 0

  for at in 0..signal.size by row_size {
    (a, b) = (Points.load(signal, at), Points.load(by, at))
    Points {
      re: rows.row_by(k => {
        i32(fixed.round_off(Int(a.re[k]) * b.re[k] - Int(a.im[k]) * b.im[k], chirp_bits))
      }),
      im: rows.row_by(k => {
        i32(-fixed.round_off(Int(a.re[k]) * b.im[k] + Int(a.im[k]) * b.re[k], chirp_bits))
      }),
    }.store(edit signal, at)
  }
}
