import random

fn code(band: [i32], bits: Int) -> List<i32> {
  plan = Plan.within(bits, band.size)
  var result = List.filled(band.size, i32(7))
  coded = CodedBand { energy: energy_of(band), plan, detail: quantise(band, plan) }
  coded.rebuild(0x1234_5678_9abc_def0, edit result)
  result
}

fn noise(width: Width, seed: Int) -> List<i32> {
  var rng = random.new(seed)
  List.filled_by(width, _ => i32((100_000 + rng.below(900_000)) * (2 * rng.below(2) - 1)))
}

fn decibels(a: Int, b: Int) -> F64 { 10.0 * (F64(a) / F64(b)).log10() }

fn signal_to_noise(band: [i32], bits: Int) -> F64 {
  result = code(band, bits)
  errors = List.filled_by(band.size, at => result[at] - band[at])
  decibels(sum_of_squares(band), sum_of_squares(errors))
}

test "a plan fits its bits, and its index has room for every shape" {
  for width in 1..=max_width {
    for bits in 0..80 {
      plan = Plan.within(bits, width)
      expect plan.bits() <= bits
      expect pyramid.shape_count(width, plan.pulses) <= 1 << plan.index_bits
    }
  }
}

test "a band keeps its energy, however few bits it has" (width: Width, bits: u8, seed: Int) {
  band = noise(width, seed)
  expect decibels(sum_of_squares(code(band, bits % 64)), sum_of_squares(band)).abs() < 1.51
}

test "each bit for a coefficient is worth about 6 dB" {
  (band, bits) = (noise(8, each(0..10)), each(2, 3, 5))
  expect signal_to_noise(band, 8 * bits) > 6.0 * F64(bits) - 7.0
}

test "noise is filled in around a few pulses, but not around a pure tone" {
  expect not code(noise(32, 1), 20).has(0)

  var tone = List.filled(32, i32(100))
  tone[9] = -1_000_000
  result = code(tone, 20)
  expect result[9] < -840_000 and result.count(value => value != 0) == 1
}

test "a silent band stays silent" { expect code([0, 0, 0, 0], 20) == [0, 0, 0, 0] }
