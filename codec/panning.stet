// Chooses whether a stereo frame's channels are coupled, and the pans of its bands.
//
// A band's sum and difference are filled with separate noise, which loses whatever they had in
// common. That's its leak, and it moves power from one side to the other. At the right pan there's
// none.

import ./bands { Bands, max_bands }
import ./fixed
import ./lapped { Frame }
import ./stereo { Coupling, Pan, Pans, max_pan }

// Each change of pan from one band to the next takes about 20 bits, which a low rate can't spare
// many of. The bands that leak the most get them.
const most_changes = 6

// A leak that's 30 dB below the quieter side isn't worth one.
const faint_bits = 10

// Couples a frame's channels if that's worthwhile, and says how. A frame of any size goes through
// this before it's surveyed or written.
pub fn couple(edit frame: Frame) -> Coupling {
  coupling = choose_coupling(frame)
  stereo.couple(edit frame, coupling)
  coupling
}

fn choose_coupling(frame: Frame) -> Coupling {
  if frame.channels == 1 or not stereo.is_worth_coupling(frame) { return none }

  var whole = Powers {}, by_band = [Balance {}; max_bands]
  for at, powers in measure(frame) {
    whole.add(powers)
    by_band[at] = Balance(powers)
  }

  overall = Balance(whole)
  usual: Pan = if overall.suits(0, 0) { 0 } else { overall.best_pan() }
  var faint = 1 + (min(whole.left, whole.right) >> faint_bits)
  while faint < whole.left + whole.right {
    if pans_for(by_band, usual, faint) is some(pans) { return pans }
    faint *= 2
  }

  [usual; max_bands]
}

// Returns none if that takes too many changes.
fn pans_for(by_band: [Balance; max_bands], usual: Pan, faint: Int) -> Pans? {
  var pans = copy stereo.centred, last = usual, changes = 0
  for at, band in by_band {
    pans[at] = band.next_pan(last, usual, faint)
    changes += Int(pans[at] != last)
    last = pans[at]
  }

  if changes <= most_changes { pans } else { none }
}

// Keeps the pan of the band below if it will do, unless the usual one is better.
inline fn Balance.next_pan(self, last: Pan, usual: Pan, faint: Int) -> Pan {
  if @suits(usual, faint) {
    if @leak(usual).abs() < @leak(last).abs() or not @suits(last, faint) { usual } else { last }
  } else {
    if @suits(last, faint) { last } else { @best_pan() }
  }
}

// Over some coefficients, these are the sums of left², of right² and of left × right.
data Powers { count: Int = 0, left: Int = 0, right: Int = 0, both: Int = 0 }

inline fn Powers.add(edit self, other: Powers) {
  @count += other.count
  @left += other.left
  @right += other.right
  @both += other.both
}

fn measure(frame: Frame) -> [Powers; max_bands] {
  var by_band = [Powers {}; max_bands]
  for block in 0..frame.layout.block_count() {
    (start, end) = frame.layout.block(block)
    for index, band in Bands(end - start, frame.layout.window).all() {
      var powers = Powers {}
      for at in start + band.start..start + band.end() {
        (left, right) = (Int(frame.values[0][at]), Int(frame.values[1][at]))
        powers.add(Powers { count: 1, left: left * left, right: right * right, both: left * right })
      }

      by_band[index].add(powers)
    }
  }

  by_band
}

// Some powers, shifted down so that their products fit. `gap` is the left's less the right's, and
// `slack` is the square of the largest leak that's worth leaving alone.
data Balance { gap: Int = 0, both: Int = 0, slack: Int = 0, shift: Int = 0 }

// A leak may be a sixteenth of the sides' mean, which moves at most about half a dB. It may also be
// four times what chance gives, since in a narrow band that's a lot, and averages out.
inline fn Balance.new(powers: Powers) -> Balance {
  shift = max((powers.left + powers.right).bit_width() - 28, 0)
  (left, right, both) = (powers.left >> shift, powers.right >> shift, powers.both >> shift)
  by_chance = max(left * right - both * both, 0) / max(powers.count - 2, 1)
  Balance { gap: left - right, both, slack: left * right / 256 + 16 * by_chance, shift }
}

// Returns the sum of the products of a pan's sum and difference.
inline fn Balance.leak(self, pan: Pan) -> Int {
  (cos, sin) = (Int(stereo.direction_of(pan).cos), Int(stereo.direction_of(pan).sin))
  (across, along) = (fixed.scale(cos, sin), fixed.scale(cos - sin, cos + sin))
  fixed.round_off(across * @gap - along * @both, fixed.fraction_bits)
}

inline fn Balance.suits(self, pan: Pan, faint: Int) -> Bool {
  leak = @leak(pan).abs()
  leak * leak <= @slack or leak <= faint >> @shift
}

// The leak changes its sign just once between the left and the right.
fn Balance.best_pan(self) -> Pan {
  var low: Pan = -max_pan, high: Pan = max_pan
  while high - low > 1 {
    middle = (low + high) >> 1
    if (@leak(middle) < 0) == (@both >= 0) { low = middle } else { high = middle }
  }

  // The last step is far larger than the others, and only at its end is the quiet side kept quiet.
  if low == -max_pan or high == max_pan {
    return if @gap >= 0 { -max_pan } else { max_pan }
  }

  if @leak(low).abs() < @leak(high).abs() { low } else { high }
}
