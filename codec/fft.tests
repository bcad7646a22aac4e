import math { tau }
import random

data Signal<n> { re: [i32; n], im: [i32; n] }

fn transformed<n>(signal: Signal<n>) -> Signal<n> {
  var values = List<i32>(), result = copy signal
  for at in 0..n by lanes {
    values += signal.re[at..at + lanes] + signal.im[at..at + lanes]
  }

  if n == 64 {
    store_four(transform_64(load_four(values, 0, row_size)), edit values, 0, row_size)
  } else {
    transform(edit values)
  }

  for at in 0..n by lanes {
    result.re[at..at + lanes].copy_from(values[2 * at..][..lanes])
    result.im[at..at + lanes].copy_from(values[2 * at + lanes..][..lanes])
  }

  result
}

// Checks some bins against the transform's definition, in floating point.
fn expect_definition<n>(signal: Signal<n>, step: Int) {
  result = transformed(signal)
  for bin in 0..n by step {
    var re = 0.0, im = 0.0
    for at in 0..n {
      radians = -tau * F64(bin * at % n) / F64(n)
      re += F64(signal.re[at]) * radians.cos() - F64(signal.im[at]) * radians.sin()
      im += F64(signal.re[at]) * radians.sin() + F64(signal.im[at]) * radians.cos()
    }

    expect (F64(result.re[bin]) - re / F64(n).sqrt()).abs() < 16.0
    expect (F64(result.im[bin]) - im / F64(n).sqrt()).abs() < 16.0
  }
}

fn noise<n>(seed: Int) -> Signal<n> {
  var rng = random.new(seed), signal = Signal { re: [i32(0); n], im: [i32(0); n] }
  for at in 0..n {
    signal.re[at] = i32(rng.between(-1 << 23, 1 << 23))
    signal.im[at] = i32(rng.between(-1 << 23, 1 << 23))
  }

  signal
}

test "the transform follows its definition at each size" (seed: Int) {
  expect_definition(noise<64>(seed), 1)
  expect_definition(noise<256>(seed), 5)
  expect_definition(noise<512>(seed), 11)
  expect_definition(noise<2048>(seed), 67)
}

test "the largest norm fits, even when it all ends in one bin" {
  level = i32((1 << 27) - 1)
  expect_definition(Signal { re: [level; 64], im: [0; 64] }, 1)
}
