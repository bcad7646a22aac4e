// The orthonormal cosine transform of type IV, in fixed point. It's its own inverse.

import ./fft { Signal }
import ./fixed { Rotation }

// The two sizes that nearly all blocks have.
pub const long_size = 1024
pub const short_size = 128

const long_rotations = rotations(long_size)
const short_rotations = rotations(short_size)

fn rotations(size: Int) -> List<Rotation> {
  List.filled_by(size / 2, k => fixed.turn(-(8 * k + 1), 16 * size))
}

// Transforms a block of any size up to long_size. Its norm has to be at most 2^29.
pub fn transform(edit block: [i32]) {
  require 1 <= block.size <= long_size

  // One value is its own transform. In by_chirp, every bin would round it the same way, and those
  // errors would add up.
  if block.size == 1 { return }

  if block.size == long_size {
    by_pairs<long_size / 2>(edit block, long_rotations)
  } else if block.size == short_size {
    by_pairs<short_size / 2>(edit block, short_rotations)
  } else if block.size < short_size {
    by_chirp<2 * short_size>(edit block)
  } else {
    by_chirp<2 * long_size>(edit block)
  }
}

// Packs the values into half as many complex numbers, so that one Fourier transform does the job.
fn by_pairs<n>(edit block: [i32], rotations: [Rotation]) {
  require block.size == 2 * n, rotations.size == n

  var packed = Signal<n>.zero(), odd = [i32(0); n]
  for k in 0..n { (packed.re[k], odd[k]) = (block[2 * k], block[2 * k + 1]) }
  for k in 0..n {
    packed.put_rotated(k, packed.re[k], odd[n - 1 - k], rotations[k])
  }

  var spectrum = fft.transform(edit packed)
  for k in 0..n {
    spectrum.put_rotated(k, spectrum.re[k], spectrum.im[k], rotations[k])
  }

  for k in 0..n {
    block[2 * k] = spectrum.re[k]
    block[2 * k + 1] = -spectrum.im[n - 1 - k]
  }
}

// The chirp's spectrum is held with this many fraction bits, to keep its norm under 2^30.
const chirp_bits = 24

// Bluestein's method, which suits any size. Since 2jk = j² + k² - (k - j)², the transform is a
// convolution with a chirp, between two rotations. It's much slower than by_pairs, but only the
// last two frames of a loop need it.
fn by_chirp<n>(edit block: [i32]) {
  require 1 <= block.size <= n / 2

  var outer = [Rotation { cos: 0, sin: 0 }; n / 2], rotated = Signal<n>.zero()
  for k, value in block {
    outer[k] = fixed.turn(-(2 * k + 1) * (2 * k + 1), 16 * block.size)
    rotated.put_rotated(k, value, 0, outer[k])
  }

  var product = fft.transform(edit rotated)
  chirp = chirp_spectrum<n>(block.size)
  for k in 0..n {
    (re, im) = (Int(product.re[k]), Int(product.im[k]))
    product.re[k] = i32(fixed.round_off(re * chirp.re[k] - im * chirp.im[k], chirp_bits))

    // The transform of a conjugate is the conjugate of the inverse transform.
    product.im[k] = i32(-fixed.round_off(re * chirp.im[k] + im * chirp.re[k], chirp_bits))
  }

  conjugate = fft.transform(edit product)
  for k in 0..block.size {
    half = Int(conjugate.re[k]) * outer[k].cos + Int(conjugate.im[k]) * outer[k].sin
    block[k] = i32(fixed.round_off(half, fixed.fraction_bits - 1))
  }
}

// The chirp is scaled by √(n / 2 size), so that each bin of its spectrum is near 1, and below 2.
fn chirp_spectrum<n>(size: Int) -> Signal<n> {
  require 1 <= size <= n / 2

  height = i32(((n << (2 * chirp_bits)) / (2 * size)).isqrt())
  var chirp = Signal<n>.zero()
  for k in 0..size {
    rotation = fixed.turn(k * k, 4 * size)
    chirp.put_rotated(k, height, 0, rotation)
    chirp.put_rotated((n - k) % n, height, 0, rotation)
  }

  fft.transform(edit chirp)
}
