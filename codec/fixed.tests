import math { tau }

test round_off {
  5, 2  => 1
  6, 2  => 2
  -5, 2 => -1
  -7, 2 => -2
}

test "a rotation agrees with floating point to eight places" (numerator: i16, denominator: u16) {
  parts = Int(denominator) + 1
  radians = tau * F64(numerator) / F64(parts)
  rotation = turn(numerator, parts)
  expect (F64(rotation.cos) / F64(one) - radians.cos()).abs() < 1e-8
  expect (F64(rotation.sin) / F64(one) - radians.sin()).abs() < 1e-8
}

test "a logarithm agrees with floating point" (number: Size) {
  exact = F64(log_steps) * F64(number + 1).log2()
  expect exact - 1.001 < F64(log(number + 1)) <= exact + 0.001
}

test "a root agrees with floating point" {
  for logarithm in 0..2 * log_steps * 32 {
    exact = 2.0.pow(F64(logarithm) / F64(2 * log_steps))
    expect (F64(root_of_log(logarithm)) - exact).abs() <= 1.0 + exact * 1e-6
  }
}
