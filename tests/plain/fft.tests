// A fixed-point fast Fourier transform.
//
// Every pass is scaled to keep the signal's norm, which is the root of its sum of squares. So no
// value is ever larger than the input's norm, and no pass loses more precision than another.

import ./fixed { Rotation }

const max_size = 2048

// The real and imaginary parts are kept apart, so that a vector can hold several of either.
pub data Signal<n> { re: [i32; n], im: [i32; n] }

pub fn Signal.zero<n>() -> Signal<n> { Signal { re: [0; n], im: [0; n] } }

// Stores (re + i im) × rotation / 2^halvings.
pub fn Signal.put_rotated<n>(
  edit self,
  at: Int,
  re: i32,
  im: i32,
  rotation: Rotation,
  halvings: Int = 0,
) {
  bits = fixed.fraction_bits + halvings
  @re[at] = fixed.narrow(Int(re) * rotation.cos -% Int(im) * rotation.sin, bits)
  @im[at] = fixed.narrow(Int(re) * rotation.sin +% Int(im) * rotation.cos, bits)
}

// The rotations of every pass. One whose parts have `span` values uses those from span to 2 × span.
data Twiddles<n> { cos: [i32; n], sin: [i32; n] }

const by_halves = twiddles<max_size>(1, 2)
const by_one_quarter = twiddles<max_size / 4>(1, 4)
const by_two_quarters = twiddles<max_size / 4>(2, 4)
const by_three_quarters = twiddles<max_size / 4>(3, 4)

fn twiddles<n>(part: Int, parts: Int) -> Twiddles<n> {
  var table = Twiddles { cos: [i32(0); n], sin: [i32(0); n] }
  for at in 1..n {
    span = 1 << (at.bit_width() - 1)
    rotation = fixed.turn(-part * (at - span), parts * span)
    (table.cos[at], table.sin[at]) = (rotation.cos, rotation.sin)
  }

  table
}

fn Twiddles.at<n>(self, at: Int) -> Rotation { Rotation { cos: @cos[at], sin: @sin[at] } }

// Returns the discrete Fourier transform, divided by √n. The signal's norm has to be under 2^30.
// The signal is used as scratch space.
pub fn transform<n>(edit signal: Signal<n>) -> Signal<n> {
  require n.is_power_of_two(), 16 <= n <= max_size

  if n.trailing_zeros() % 2 == 1 { split_in_two(edit signal) }
  if n >= 1024 { split_in_four(edit signal, 256) }
  if n >= 256 { split_in_four(edit signal, 64) }
  if n >= 64 { split_in_four(edit signal, 16) }
  split_in_four(edit signal, 4)
  finish_in_order(signal)
}

fn split_in_two<n>(edit signal: Signal<n>) {
  for a in 0..n / 2 {
    b = a + n / 2
    (sum_re, gap_re) = sum_and_gap(signal.re[a], signal.re[b])
    (sum_im, gap_im) = sum_and_gap(signal.im[a], signal.im[b])
    signal.re[a] = fixed.times_root_half(sum_re)
    signal.im[a] = fixed.times_root_half(sum_im)
    signal.put_rotated(
      b,
      fixed.times_root_half(gap_re),
      fixed.times_root_half(gap_im),
      by_halves.at(b),
    )
  }
}

// Turns each transform of 4 × span values into four of span values. The middle two change places,
// which leaves the final results in bit-reversed order.
fn split_in_four<n>(edit signal: Signal<n>, span: Int) {
  for group in 0..n / (4 * span) {
    for k in 0..span {
      at = 4 * span * group + k
      (re, im) = butterfly(signal, at, span)
      signal.re[at] = halve(re[0])
      signal.im[at] = halve(im[0])
      signal.put_rotated(at + span, re[2], im[2], by_two_quarters.at(span + k), 1)
      signal.put_rotated(at + 2 * span, re[1], im[1], by_one_quarter.at(span + k), 1)
      signal.put_rotated(at + 3 * span, re[3], im[3], by_three_quarters.at(span + k), 1)
    }
  }
}

// The last pass needs no rotations, and puts each result in its proper place.
fn finish_in_order<n>(signal: Signal<n>) -> Signal<n> {
  var result = Signal<n>.zero()
  for k in 0..n / 4 {
    (re, im) = butterfly(signal, Int(u32(k).reverse_bits() >> (32 - n.trailing_zeros())), 1)
    for part in 0..4 {
      result.re[k + part * (n / 4)] = halve(re[part])
      result.im[k + part * (n / 4)] = halve(im[part])
    }
  }

  result
}

// Returns the unscaled transform of four values that are `span` apart.
fn butterfly<n>(signal: Signal<n>, at: Int, span: Int) -> ([i32; 4], [i32; 4]) {
  (a, b, c, d) = (at, at + span, at + 2 * span, at + 3 * span)
  (even_sum_re, even_gap_re) = sum_and_gap(signal.re[a], signal.re[c])
  (even_sum_im, even_gap_im) = sum_and_gap(signal.im[a], signal.im[c])
  (odd_sum_re, odd_gap_re) = sum_and_gap(signal.re[b], signal.re[d])
  (odd_sum_im, odd_gap_im) = sum_and_gap(signal.im[b], signal.im[d])
  (re0, re2) = sum_and_gap(even_sum_re, odd_sum_re)
  (im0, im2) = sum_and_gap(even_sum_im, odd_sum_im)
  (re1, re3) = sum_and_gap(even_gap_re, odd_gap_im)
  (im3, im1) = sum_and_gap(even_gap_im, odd_gap_re)
  ([re0, re1, re2, re3], [im0, im1, im2, im3])
}

// Four values add up to at most twice the norm, so these never wrap.
fn sum_and_gap(a: i32, b: i32) -> (i32, i32) { (a +% b, a -% b) }

// A half is rounded to even. If it always went up, the errors would add up in the first bin.
fn halve(value: i32) -> i32 { (value >> 1) + (value & (value >> 1) & 1) }
