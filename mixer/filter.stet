// Works out a clip's value between its samples, less whatever is too high for the mixer's rate.
//
// It's a sinc in a Blackman window, which cuts off at half of the lower of the two rates. It's flat
// up to 0.45 of that rate, and passes next to nothing from 0.55. A tone only needs 0.4 and 0.6, but
// the codec's noise spreads to either side of a tone, and has to be converted with it.

import ../codec/fixed
import ../codec/rows { lanes }
import ../codec/tables

pub const min_rate = 8000
pub const max_rate = 192_000
pub const max_ratio = max_rate / min_rate

pub type Rate = Int where min_rate <= it <= max_rate

// The curve reaches this many samples of the lower rate to each side.
const reach = 32

// This is one side of the curve, as fractions, with curve_steps points for each of those samples.
const curve_steps = 256
const curve: [i32; reach * curve_steps + 1] = tables.filled_by(step => curve_at(step))

fn curve_at(step: Int) -> i32 {
  if step == 0 { return fixed.one }
  radians = 2 * fixed.half_pi * step / curve_steps
  sinc = Int(fixed.turn(step, 2 * curve_steps).sin) * fixed.one / radians
  once = Int(fixed.turn(step, 2 * reach * curve_steps).cos)
  twice = Int(fixed.turn(step, reach * curve_steps).cos)
  i32(fixed.scale(sinc, (42 * fixed.one + 50 * once + 8 * twice) / 100))
}

// A tap is one of the clip's samples that a value is made from. A phase is a place between two
// samples that has its own weight for each tap, and other places lie on a line between two phases.
// The higher a clip's rate is, the more taps it needs, but the fewer phases.
pub const max_taps = 2 * reach * max_ratio
const max_phases = 128
const max_rows = (max_phases + 1) * (2 * reach / lanes + 1)
const between_bits = 15

// This is the weight at the curve's peak. It leaves room in 16 bits to add a slope.
const peak = 32_000

type Weight = i16 where -peak <= it <= peak
type Slope = i16 where -512 <= it <= 512

// Some taps' weights in one phase, and how much each has changed by the next.
data Row { weights: [Weight; lanes], slopes: [Slope; lanes] }

pub type Filter {
  pub readonly row_count: Int where 1 <= it <= max_taps / lanes,  // In each phase.
  phase_step: Int where 0 < it <= 1 << 42,  // Takes a part of a sample to a phase.
  gain: Int where 0 < it <= 1 << 23,  // Takes a total of products to a sample.
  rows: [Row; max_rows],
}

pub fn Filter.new(clip_rate: Rate, rate: Rate) -> Filter {
  lower = min(clip_rate, rate)
  row_count = (2 * reach * clip_rate).ceil_div(lanes * lower)
  phases = (max_phases * lower).ceil_div(clip_rate)
  var rows = [Row { weights: [0; lanes], slopes: [0; lanes] }; max_rows]
  for tap in 0..row_count * lanes {
    distance = (tap + 1 - row_count * lanes / 2) * phases
    var weight = weight_at(distance * lower, phases * clip_rate)
    for phase in 0..phases {
      next = weight_at((distance - phase - 1) * lower, phases * clip_rate)
      edit row = rows[phase * row_count + tap / lanes]
      (row.weights[tap % lanes], row.slopes[tap % lanes]) = (weight, next - weight)
      weight = next
    }
  }

  Filter {
    row_count,
    phase_step: (phases << (between_bits + 32)) / rate,
    gain: (lower << (dropped_bits + fixed.fraction_bits)) / (clip_rate * peak),
    rows,
  }
}

// Returns the curve's height at numerator / denominator samples of the lower rate from its peak.
fn weight_at(numerator: Int, denominator: Int) -> Weight {
  steps = ((numerator.abs() * curve_steps) << 16) / denominator
  step = steps >> 16
  if step >= reach * curve_steps { return 0 }
  rise = fixed.round_off((Int(curve[step + 1]) - curve[step]) * (steps % (1 << 16)), 16)
  i16(fixed.scale(peak, curve[step] + rise))
}

pub fn Filter.taps(self) -> Int { @row_count * lanes }

// How many taps come before the last sample that's at or before a place.
pub fn Filter.lead(self) -> Int { @taps() / 2 - 1 }

// Returns each side's value at part / the mixer's rate of a sample after the tap at `lead`. That
// may be past full scale.
pub inline fn Filter.apply(self, left: [i16], right: [i16], part: Int) -> (i32, i32) {
  require left.size == @taps(), right.size == @taps(), 0 <= part < max_rate

  fine = (part * @phase_step) >> 32
  (phase, between) = (fine >> between_bits, i16(fine % (1 << between_bits)))
  phase_rows = @rows[phase * @row_count..(phase + 1) * @row_count]
  var left_sums: Sums = [0; lanes / 2], right_sums: Sums = [0; lanes / 2]
  for at in 0..@row_count {
    // This takes the guards off the sums, which would double the loop's time.
    invariant every k in 0..lanes / 2 {
      -at * max_pair <= left_sums[k] <= at * max_pair
        and -at * max_pair <= right_sums[k] <= at * max_pair
    }

    weights = phase_rows[at].weights_at(between)
    left_pairs = pairs_of(left[at * lanes..(at + 1) * lanes], weights)
    right_pairs = pairs_of(right[at * lanes..(at + 1) * lanes], weights)
    for k in 0..lanes / 2 { left_sums[k] += left_pairs[k] }
    for k in 0..lanes / 2 { right_sums[k] += right_pairs[k] }
  }

  (@total(left_sums), @total(right_sums))
}

type Blended = i16 where it > i16.min_value()

inline fn Row.weights_at(self, between: i16) -> [Blended; lanes] {
  rows.of<Blended>(0, k => {
    @weights[k] + i16((i32(@slopes[k]) * between + (1 << (between_bits - 1))) >> between_bits)
  })
}

// Products are added in pairs, and each pair loses a few bits, so that 32 hold the sum of any
// number of rows. That takes less than a tenth of a step off a sample.
const dropped_bits = 7
const max_pair = 1 << (31 - dropped_bits)

type Sums = [i32; lanes / 2]
type Pair = i32 where -max_pair <= it <= max_pair

inline fn pairs_of(samples: [i16], weights: [Blended; lanes]) -> [Pair; lanes / 2] {
  require samples.size == lanes

  var sums: Sums = [0; lanes / 2], pairs: [Pair; lanes / 2] = [0; lanes / 2]
  for k in 0..lanes / 2 {
    sums[k] = i32(samples[2 * k]) * weights[2 * k] + i32(samples[2 * k + 1]) * weights[2 * k + 1]
  }

  for k in 0..lanes / 2 { pairs[k] = sums[k] >> dropped_bits }
  pairs
}

inline fn Filter.total(self, sums: Sums) -> i32 {
  var total = 0
  for k in 0..lanes / 2 { total += sums[k] }
  i32(fixed.scale(total, @gain))
}
