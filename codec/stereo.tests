import ./layout { Window }
import ./uneven { uneven_frame }

test "an exchange undoes itself, whatever the pans" (window: Window, pans: Pans, seed: Int) {
  original = uneven_frame(window, 2, seed)
  var frame = copy original
  for _ in 0..2 { exchange(edit frame, pans) }
  for channel, values in frame.values {
    for at, value in values { expect (value - original.values[channel][at]).abs() <= 1 }
  }
}

test "each step of a pan is about 1 dB, and the last is all on one side" {
  expect direction_of(-max_pan) == Rotation { cos: fixed.one, sin: 0 }
  expect direction_of(max_pan) == Rotation { cos: 0, sin: fixed.one }
  pan = each(1 - max_pan..max_pan)
  Rotation { cos, sin } = direction_of(i8(pan))
  expect (20.0 * (F64(sin) / F64(cos)).log10() - 0.969 * F64(pan)).abs() < 0.01
}
