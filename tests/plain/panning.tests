// Chooses the pans of a coupled frame's bands, so that little leaks from one side to the other.

import ./bands { Bands, max_bands }
import ./fixed
import ./lapped { Frame }
import ./stereo

// Each of some coefficients, on the left and on the right.
type Pairs = List<(Int, Int)>

pub fn choose_pans(frame: Frame) -> List<Int> {
  var by_band = List.filled(max_bands, Pairs()), whole = Pairs()
  for block in 0..frame.layout.block_count() {
    (start, end) = frame.layout.block(block)
    for index, band in Bands(end - start, frame.layout.window).all() {
      for at in start + band.start..start + band.end() {
        pair = (Int(frame.values[0][at]), Int(frame.values[1][at]))
        by_band[index].push(pair)
        whole.push(pair)
      }
    }
  }

  usual = if suits(sums_of(whole), 0, 0) { 0 } else { best_pan(sums_of(whole)) }
  var faint = 1 + min(whole.sum(pair => pair.0 * pair.0), whole.sum(pair => pair.1 * pair.1)) / 1024
  loop {
    var pans = List<Int>(), changes = 0
    for pairs in by_band {
      (sums, last) = (sums_of(pairs), pans.last() else usual)
      choices = [last, usual].filter(pan => suits(sums, pan, faint))
      pan = choices.min_by(choice => leak(sums, choice).abs()) else best_pan(sums)
      changes += Int(pan != last)
      pans.push(pan)
    }

    if changes <= 6 { return pans }
    faint *= 2
  }
}

// The sums of left², right² and left × right, which have been cut to 28 bits by a shift.
data Sums { count: Int, left: Int, right: Int, both: Int, shift: Int }

fn sums_of(pairs: Pairs) -> Sums {
  shift = max(pairs.sum(((left, right)) => left * left + right * right).bit_width() - 28, 0)
  Sums {
    count: pairs.size,
    left: pairs.sum(pair => pair.0 * pair.0) >> shift,
    right: pairs.sum(pair => pair.1 * pair.1) >> shift,
    both: pairs.sum(pair => pair.0 * pair.1) >> shift,
    shift,
  }
}

fn leak(sums: Sums, pan: Int) -> Int {
  (cos, sin) = stereo.weights(pan)
  across = fixed.round_off(cos * sin, 30) * (sums.left - sums.right)
  fixed.round_off(across - fixed.round_off(cos * cos - sin * sin, 30) * sums.both, 30)
}

fn suits(sums: Sums, pan: Int, faint: Int) -> Bool {
  (amount, product) = (leak(sums, pan).abs(), sums.left * sums.right)
  by_chance = max(product - sums.both * sums.both, 0) / max(sums.count - 2, 1)
  amount * amount <= product / 256 + 16 * by_chance or (amount << sums.shift) <= faint
}

fn best_pan(sums: Sums) -> Int {
  var low = -31
  while low < 30 and (leak(sums, low + 1) < 0) == (sums.both >= 0) { low += 1 }
  if low == -31 or low == 30 {
    return if sums.left >= sums.right { -31 } else { 31 }
  }

  if leak(sums, low).abs() < leak(sums, low + 1).abs() { low } else { low + 1 }
}
