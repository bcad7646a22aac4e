// Quantises one band as an energy and a shape, and rebuilds it.
//
// A rebuilt band always has its stored energy, however few bits it got. Whatever its pulses don't
// describe is filled with noise, which keeps rain sounding like rain at low bit rates.

import ./fixed { SmallLog, log_steps }
import ./lapped { extra_bits }
import ./masking { Energy }
import ./pyramid { Pulses, Width, max_width }
import ./rows { Byte, Row, lanes }
import ./tables

// How a band's bits are spent. With no pulses, it costs nothing beyond its energy.
pub data Plan {
  pulses: PlannedPulses = 0,
  index_bits: FieldBits = 0,
  fine_bits: PlannedFineBits = 0,
  noise_bits: PlannedNoiseBits = 0,
}

// These are bytes to keep the table of plans small.
pub type PlannedPulses = u8 where it <= pyramid.max_pulses
pub type FieldBits = u8 where it <= pyramid.max_index_bits
pub type PlannedFineBits = u8 where it <= max_fine_bits
pub type PlannedNoiseBits = u8 where it <= noise_bits

// What's stored for a band, apart from its energy. `fine` refines that, `index` numbers its shape,
// and `noise` is how many eighths of its energy lie between the pulses.
pub data Detail { fine: Fine = 0, noise: Eighths = 0, index: Int = 0 }

pub type Fine = Int where 0 <= it < 1 << max_fine_bits
pub type Eighths = Int where 0 <= it <= all_noise

pub data CodedBand { energy: Energy = 0, plan: Plan = Plan {}, detail: Detail = Detail {} }

const noise_bits = 3
pub const all_noise = 1 << noise_bits
const max_fine_bits = 5
pub const max_bits = pyramid.max_index_bits + max_fine_bits + noise_bits

pub type FineBits = i32 where 0 <= it <= max_fine_bits
pub type NoiseBits = i32 where 0 <= it <= noise_bits

pub fn Plan.bits(self) -> Int { Int(@index_bits) + @fine_bits + @noise_bits }

// Returns the plan with the most pulses that fits in some number of bits.
pub fn Plan.within(bits: Size, width: Width) -> Plan { plans[width - 1][min(bits, max_bits)] }

const plans = plan_table()

fn plan_table() -> [[Plan; max_bits + 1]; max_width] {
  var table = [[Plan {}; max_bits + 1]; max_width]
  for width in 1..=max_width {
    for pulses in 1..=pyramid.max_pulses {
      if pyramid.shape_count(width, pulses) > 1 << pyramid.max_index_bits { break }
      plan = plan_for(width, pulses)
      for bits in plan.bits()..=max_bits { table[width - 1][bits] = plan }
    }
  }

  table
}

fn plan_for(width: Width, pulses: Pulses) -> Plan {
  index_bits = (pyramid.shape_count(width, pulses) - 1).bit_width()

  // This makes the energy about as accurate as each of the shape's width - 1 degrees of freedom.
  fine_bits = if width == 1 {
    max_fine_bits
  } else {
    (2 * index_bits / (width - 1) + width.bit_width() - 6) / 2
  }

  // Noise doubles the error where it's put, so it's only for shapes that would sound full of holes.
  is_sparse = width >= 8 and 2 * pulses < width
  Plan {
    pulses: u8(pulses),
    index_bits: u8(index_bits),
    fine_bits: u8(fine_bits.clamp(0, max_fine_bits)),
    noise_bits: if is_sparse { noise_bits } else { 0 },
  }
}

// The logarithm of a band's sum of squares is energy × log_steps + this + a part of one step.
pub const log_offset = 2 * extra_bits * log_steps - log_steps / 2

pub fn energy_of(band: [i32]) -> Energy { level_of(sum_of_squares(band)) / log_steps }

fn level_of(squares: Int) -> Int {
  if squares == 0 { 0 } else { max(fixed.log(squares) - log_offset, 0) }
}

// Does level_of for a row of bands, by the method of fixed.log.
pub inline fn levels_of(squares: [u64; lanes]) -> Row {
  var logs = [u64(0); lanes], mantissas: [Mantissa; lanes] = [0; lanes]
  for k in 0..lanes {
    // The shift drops the leading zeros.
    spare = (squares[k] | 1).leading_zeros()
    (logs[k], mantissas[k]) = (u64(63 - spare) * log_steps, (squares[k] <<% spare) >> 33)
  }

  for bit in reverse 0..log_steps.trailing_zeros() {
    for k in 0..lanes {
      square = u64(u32(mantissas[k])) * u32(mantissas[k])
      carry = square >> (2 * fixed.fraction_bits + 1)
      logs[k] |= carry << bit
      mantissas[k] = (square >> fixed.fraction_bits) >> carry
    }
  }

  rows.row_by(k => max(i32(logs[k]) - log_offset, 0))
}

type Mantissa = u64 where it < 2 * fixed.one

fn sum_of_squares(values: [i32]) -> Int { values.sum(value => Int(value) * value) }

pub fn quantise(band: [i32], plan: Plan) -> Detail {
  require 1 <= band.size <= max_width

  if plan.pulses == 0 { return Detail {} }

  var shape = [i32(0); max_width]
  pyramid.search(band, plan.pulses, edit shape[..band.size])
  squares = sum_of_squares(band)
  var missed = 0
  for at, value in band {
    missed += if shape[at] == 0 { Int(value) * value } else { 0 }
  }

  has_noise = plan.noise_bits > 0 and missed > 0
  Detail {
    fine: ((level_of(squares) % log_steps) << plan.fine_bits) / log_steps,
    noise: if has_noise {
      min((all_noise * missed + squares / 2) / squares, all_noise - 1)
    } else {
      0
    },
    index: pyramid.index_of(shape[..band.size]),
  }
}

// Writes a band's coefficients. Each bit of `signs` gives the sign of one coefficient's noise.
pub simd fn CodedBand.rebuild(self, signs: u64, edit band: [i32]) {
  require 1 <= band.size <= max_width

  if @energy == 0 {
    band.fill(0)
    return
  }

  fine = ((2 * @detail.fine + 1) * log_steps / 2) >> @plan.fine_bits
  norm = fixed.root_of_log(@energy * log_steps + log_offset + fine)
  if @plan.pulses == 0 {
    height = share_of(norm, all_noise, band.size)
    for at, edit value in band { value = coefficient(0, 0, height, (signs >> at) & 1 != 0) }
    return
  }

  tally = pyramid.shape_at(@detail.index, @plan.pulses, edit band)
  step = share_of(norm, all_noise - @detail.noise, tally.squares)
  height = if @detail.noise > 0 { share_of(norm, @detail.noise, tally.zeros) } else { 0 }

  for at, edit value in band {
    value = coefficient(value, step, height, (signs >> at) & 1 != 0)
  }
}

// No coefficient is larger than its band's norm, so nothing wraps.
pub inline fn coefficient(pulses: i32, step: i32, height: Height, is_negative: Bool) -> i32 {
  if pulses != 0 { pulses *% step } else if is_negative { -height } else { height }
}

pub type Height = i32 where it >= 0

// Returns the factor that gives a vector some eighths of norm², from its own sum of squares.
inline fn share_of(norm: Int, eighths: Int, squares: Int) -> Height {
  inverse = if squares < inverse_roots.size {
    inverse_roots[squares]
  } else {
    inverse_root(squares)
  }

  i32(fixed.scale(fixed.scale(norm, roots_of_eighths[eighths]), inverse))
}

// Does the same for a row of bands. Where the sum of squares is 0, so is the factor.
pub inline fn shares_of(norms: Row, eighths: Row, squares: Row) -> [Height; lanes] {
  var inverses = rows.row_by(k => inverse_roots[min(u32(squares[k]), inverse_roots.size - 1)])
  if rows.lanes_where(k => squares[k] >= inverse_roots.size) != 0 {
    inverses = inverse_root_row(squares)
  }

  shares = rows.scaled(rows.scaled(norms, rows.row_by(k => roots_of_eighths[eighths[k]])), inverses)
  rows.of<Height>(0, k => shares[k])
}

// Returns the root of each band's sum of squares, or 0 if it's silent.
pub inline fn norms_of(
  energies: [Byte; lanes],
  fine: [Byte; lanes],
  fine_bits: [FineBits; lanes],
) -> Row {
  sums = rows.of<u32>(0, k => {
    part = (fine[k] * log_steps + log_steps / 2) >> fine_bits[k]
    u32(energies[k] * log_steps + log_offset + part)
  })

  logs = rows.of<SmallLog>(0, k => sums[k])
  norms = rows.row_by(k => fixed.root_of_small_log(logs[k]))
  rows.row_by(k => if energies[k] == 0 { 0 } else { norms[k] })
}

fn inverse_root_row(numbers: Row) -> Row {
  rows.row_by(k => if numbers[k] < inverse_roots.size {
    inverse_roots[numbers[k]]
  } else {
    inverse_root(numbers[k])
  })
}

fn inverse_root(number: Size) -> i32 {
  if number == 0 { 0 } else { i32((fixed.one * fixed.one / number).isqrt()) }
}

// Most shapes have few pulses, so this table saves most of the square roots.
const inverse_roots: [i32; 2048] = tables.filled_by(number => inverse_root(number))

const roots_of_eighths: [i32; all_noise + 1] =
  tables.filled_by(eighths => i32((fixed.one * fixed.one / all_noise * eighths).isqrt()))
