// Couples a stereo frame's channels, by coding their sum and difference.
//
// That saves bits where they're alike. It also keeps a sound in the centre, since noise that was
// filled in for left and right separately would spread it out.

import ./lapped { Frame, extra_bits }
import ./rows { Row, lanes }

// Whether the sum and difference look cheaper, by at least an eighth of a bit for each pair.
pub simd fn is_worth_coupling(frame: Frame) -> Bool {
  require frame.channels == 2

  // The sum and difference are filled with different noise, which wouldn't cancel in a silent
  // channel.
  if frame.values.any(values => values.all(value => value == 0)) { return false }

  // A last row may go past the frame's size, where the values are 0 and save nothing.
  var savings: Row = [0; lanes]
  for at in 0..frame.layout.size by lanes {
    (left, right) = (rows.load(frame.values[0], at), rows.load(frame.values[1], at))
    (mid, side) = rotate(left, right)
    for k in 0..lanes {
      savings[k] += spare(mid[k]) + spare(side[k]) - spare(left[k]) - spare(right[k])
    }
  }

  8 * savings.sum() > frame.layout.size
}

// Returns how many of 32 bits a coefficient doesn't need.
inline fn spare(coefficient: i32) -> i32 { i32((coefficient.abs() >> extra_bits).leading_zeros()) }

// Turns left and right into mid and side, or back again. It keeps their total energy.
pub simd fn exchange(edit frame: Frame) {
  require frame.channels == 2

  for at in 0..frame.layout.size by lanes {
    (a, b) = rotate(rows.load(frame.values[0], at), rows.load(frame.values[1], at))
    rows.store(edit frame.values[0], at, a)
    rows.store(edit frame.values[1], at, b)
  }
}

inline fn rotate(a: Row, b: Row) -> (Row, Row) {
  (rows.times_root_half(rows.sum(a, b)), rows.times_root_half(rows.gap(a, b)))
}
