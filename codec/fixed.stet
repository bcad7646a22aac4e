// Fixed-point arithmetic. Every result is an exact integer, so every machine gets the same samples.

// A fraction is stored as a multiple of 2^-30.
pub const fraction_bits = 30
pub const one = 1 << fraction_bits
pub const root_half = (one * one / 2).isqrt()

// An angle is stored as a multiple of 2^-32 of a turn.
const quarter_turn = 1 << 30
pub const half_pi = 1_686_629_713

// A point on the unit circle.
pub data Rotation { cos: i32, sin: i32 }

// Divides by 2^bits, and rounds to the nearest whole number.
pub inline fn round_off(value: Int, bits: Int) -> Int {
  require 1 <= bits <= 62

  (value + (1 << (bits - 1))) >> bits
}

// The same as round_off, for the transforms' inner loops, where guards cost too much. They
// keep a signal's norm, so a limit on that shows that the result fits.
pub inline fn narrow(value: Int, bits: Int) -> i32 {
  require 1 <= bits <= 31

  i32.wrap(u64.wrap(value +% (1 << (bits - 1))) >> bits)
}

// Multiplies a value by a fraction.
pub inline fn scale(value: Int, fraction: Int) -> Int { round_off(value * fraction, fraction_bits) }

// Returns the rotation by numerator / denominator of a turn.
pub fn turn(numerator: Int, denominator: Int) -> Rotation {
  require 0 < denominator <= 1 << 30

  rotation_by(angle_of(numerator, denominator))
}

pub inline fn angle_of(numerator: Int, denominator: Int) -> u32 {
  require 0 < denominator <= 1 << 30

  u32((numerator.floor_mod(denominator) << 32) / denominator)
}

// This has no branches, so that a loop over it can be vectorised.
pub inline fn rotation_by(angle: u32) -> Rotation {
  part = angle % quarter_turn
  (sin, cos) = (quarter_sine(part), quarter_sine(quarter_turn - part))
  is_turned = angle & quarter_turn != 0
  (x, y) = (if is_turned { -sin } else { cos }, if is_turned { cos } else { sin })
  is_opposite = angle >= 2 * quarter_turn
  Rotation { cos: if is_opposite { -x } else { x }, sin: if is_opposite { -y } else { y } }
}

// Returns the sine of a fraction of a right angle, by its Taylor series up to the 15th power.
pub inline fn quarter_sine(fraction: u32) -> i32 {
  require fraction <= one

  radians = product(fraction, half_pi)
  square = product(radians, radians)
  var series: u32 = one
  series = one - product(series, square) / (14 * 15)
  series = one - product(series, square) / (12 * 13)
  series = one - product(series, square) / (10 * 11)
  series = one - product(series, square) / (8 * 9)
  series = one - product(series, square) / (6 * 7)
  series = one - product(series, square) / (4 * 5)
  series = one - product(series, square) / (2 * 3)

  // Rounding can take the series just past 1.
  i32(min(product(radians, series), one))
}

// Multiplies two fractions, whose product has to be under 4.
pub inline fn product(a: u32, b: u32) -> u32 {
  u32((u64(a) * b + (1 << (fraction_bits - 1))) >> fraction_bits)
}

// Logarithms have this many steps for each doubling.
pub const log_steps = 64

// Returns log_steps × log₂(value), rounded down. Each squaring gives one more bit of it.
pub fn log(value: Int) -> Int {
  require value > 0

  var result = value.bit_width() - 1
  var mantissa = if result > fraction_bits {
    value >> (result - fraction_bits)
  } else {
    value << (fraction_bits - result)
  }

  for _ in 0..log_steps.trailing_zeros() {
    mantissa = (mantissa * mantissa) >> fraction_bits
    carry = mantissa >> (fraction_bits + 1)
    result = 2 * result + carry
    mantissa >>= carry
  }

  result
}

// Returns the square root of the number whose logarithm is given, rounded down.
pub fn root_of_log(logarithm: Int) -> Int {
  require 0 <= logarithm < 2 * log_steps * 32

  (Int(roots[logarithm % (2 * log_steps)]) << (logarithm / (2 * log_steps))) >> fraction_bits
}

pub type SmallLog = u32 where it < 2 * log_steps * 31

// Does root_of_log in 32 bits.
pub inline fn root_of_small_log(logarithm: SmallLog) -> i32 {
  roots[logarithm & (2 * log_steps - 1)] >> (fraction_bits - (logarithm >> 7))
}

// These are the fractions from 1 up to 2, in equal ratios.
const roots = root_table()

fn root_table() -> [i32; 2 * log_steps] {
  var ratio = 2 * one, table = [i32(one); 2 * log_steps]
  for _ in 0..table.size.trailing_zeros() { ratio = (ratio * one).isqrt() }
  for at in 1..table.size { table[at] = i32(scale(table[at - 1], ratio)) }
  table
}
