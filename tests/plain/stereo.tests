// Couples a stereo frame's channels, by coding their sum and difference.
//
// That saves bits where they're alike. It also keeps a sound in the centre, since noise that was
// filled in for left and right separately would spread it out.

import ./fixed
import ./lapped { Frame, extra_bits }

// Whether the sum and difference look cheaper, by at least an eighth of a bit for each pair.
pub fn is_worth_coupling(frame: Frame) -> Bool {
  require frame.channels == 2

  // The sum and difference are filled with different noise, which wouldn't cancel in a silent
  // channel.
  if frame.values.any(values => values.all(value => value == 0)) { return false }

  var saving = 0
  for at in 0..frame.layout.size {
    (left, right) = (frame.values[0][at], frame.values[1][at])
    (mid, side) = rotate(left, right)
    saving += cost(left) + cost(right) - cost(mid) - cost(side)
  }

  8 * saving > frame.layout.size
}

fn cost(coefficient: i32) -> Int { (coefficient.abs() >> extra_bits).bit_width() }

// Turns left and right into mid and side, or back again. It keeps their total energy.
pub fn exchange(edit frame: Frame) {
  require frame.channels == 2

  for at in 0..frame.layout.size {
    (frame.values[0][at], frame.values[1][at]) = rotate(frame.values[0][at], frame.values[1][at])
  }
}

fn rotate(a: i32, b: i32) -> (i32, i32) {
  (fixed.times_root_half(a + b), fixed.times_root_half(a - b))
}
