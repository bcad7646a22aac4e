import ./waves { rounded }

test "a tone under half of the lower rate is kept at its pitch, and one over it is removed" {
  pass = List.filled_by(101, at => {
    angle = tau * F64(at) / 101.0
    rounded(9000.0 * (25.0 * angle).sin() + 9000.0 * (26.0 * angle).cos())
  })

  for at, value in convert(pass, 16_001, -7, 8000, 300) {
    expected = 9000.0 * (25.0 * tau * (-7.0 + F64(at) * 16_001.0 / 8000.0) / 101.0).sin()
    expect (value - expected).abs() < 1.0
  }
}
