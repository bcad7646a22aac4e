// Converts a loop to another rate ideally, in floating point, to judge the mixer by.
//
// A loop is a sum of tones that each have a whole number of cycles in it. This finds them all, and
// adds up those that are at most half of the lower rate.

import math { tau }

// Returns `count` samples at `rate`, from a position in one pass of a mono loop. The band is in
// hundredths of the lower rate.
pub fn convert(
  pass: [i16],
  clip_rate: Int,
  position: Int,
  rate: Int,
  count: Size,
  band: (Int, Int) = (0, 50),
) -> List<F64> {
  (length, lower) = (pass.size, min(clip_rate, rate))
  values =
    List.filled_by(length, at => Complex { re: F64(pass[(position + at).floor_mod(length)]) })
  least = (band.0 * lower * length).ceil_div(100 * clip_rate)
  most = min(band.1 * lower * length / (100 * clip_rate), length / 2)
  var tones = turned_sums(values, -1, length, most + 1)
  for cycles, edit tone in tones {
    // Most tones have a mirror image, at minus their pitch.
    copies = if cycles < least { 0 } else if cycles == 0 or 2 * cycles == length { 1 } else { 2 }
    tone = tone.times(Complex { re: F64(copies) / F64(length) })
  }

  turned_sums(tones, clip_rate, rate * length, count).map(sum => sum.re)
}

data Complex { re: F64 = 0.0, im: F64 = 0.0 }

fn Complex.times(self, other: Complex) -> Complex {
  Complex { re: @re * other.re - @im * other.im, im: @re * other.im + @im * other.re }
}

fn turn(numerator: Int, denominator: Int) -> Complex {
  angle = tau * F64(numerator % denominator) / F64(denominator)
  Complex { re: angle.cos(), im: angle.sin() }
}

// Result j is the sum of each value k, turned by j × k × numerator / denominator of a turn. This is
// Bluestein's method, which makes that a convolution, since 2jk = j² + k² - (j - k)².
fn turned_sums(values: [Complex], numerator: Int, denominator: Int, count: Size) -> List<Complex> {
  size = 1 << (values.size + count).bit_width()
  var a = List.filled(size, Complex {}), b = List.filled(size, Complex {})
  for k, value in values { a[k] = value.times(turn(k * k * numerator, 2 * denominator)) }
  for k in 1 - values.size..count {
    b[k.floor_mod(size)] = turn(-k * k * numerator, 2 * denominator)
  }

  (of_a, of_b) = (fourier(a), fourier(b))
  backwards = fourier(List.filled_by(size, k => of_a[k].times(of_b[k])))
  List.filled_by(count, j => {
    sum = backwards[(size - j) % size].times(Complex { re: 1.0 / F64(size) })
    sum.times(turn(j * j * numerator, 2 * denominator))
  })
}

// The size has to be a power of two.
fn fourier(values: [Complex]) -> List<Complex> {
  half = values.size / 2
  turns = List.filled_by(half, at => turn(at, values.size))
  var now = copy values, next = copy values, run = 1
  while run <= half {
    for at in 0..half {
      k = at % run
      (a, b) = (now[at], now[at + half].times(turns[k * (half / run)]))
      next[2 * at - k] = Complex { re: a.re + b.re, im: a.im + b.im }
      next[2 * at - k + run] = Complex { re: a.re - b.re, im: a.im - b.im }
    }

    swap(edit now, edit next)
    run *= 2
  }

  now
}
