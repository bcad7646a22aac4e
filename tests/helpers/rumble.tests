// Steady low noise, such as deep wind or distant traffic.

import math { tau }
import random { Rng }
import ./waves { rounded }

// Returns a mono loop at 48 kHz, whose root mean square is `level`. It's white noise that falls by
// 6 dB an octave above some pitch, for each of its filters.
pub fn synthesise(length: Size, hertz: F64, filters: Int, level: F64, edit rng: Rng) -> List<i16> {
  var values = List.filled_by(length, _ => rng.float() - 0.5)
  for _ in 0..filters {
    // A filter first hears the end of the loop, so that the loop has no join of its own.
    var state = 0.0
    for value in values.last_items(4000) { state += (value - state) * tau * hertz / 48_000.0 }
    for edit value in values {
      state += (value - state) * tau * hertz / 48_000.0
      value = state
    }
  }

  gain = level / (values.sum(value => value * value) / F64(length)).sqrt()
  values.map(value => rounded((value * gain).clamp(-32_768.0, 32_767.0)))
}
