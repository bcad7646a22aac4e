// Pyramid vector quantisation. A band's shape is a vector of whole numbers, whose magnitudes add up
// to its number of pulses. Every such vector has an index, and every index is equally long.

pub const max_width = 64
pub const max_pulses = 128

// An index has to fit in one read of a 64-bit word.
pub const max_index_bits = 56

pub type Width = Int where 1 <= it <= max_width
pub type Pulses = Int where 0 <= it <= max_pulses

// fewer[n][k] is how many vectors of n numbers have fewer than k pulses. Counts stop growing at
// too_many, which is far more than any index that's used.
pub const fewer = count_vectors()
const too_many = 1 << 60

type Count = Int where 0 <= it <= too_many
type Counts = [[Count; max_pulses + 2]; max_width]

fn count_vectors() -> Counts {
  var counts: Counts = [[0; max_pulses + 2]; max_width]
  for k in 1..max_pulses + 2 {
    counts[0][k] = 1
    for n in 1..max_width {
      counts[n][k] = min(counts[n][k - 1] + counts[n - 1][k] + counts[n - 1][k - 1], too_many)
    }
  }

  counts
}

// Returns how many shapes there are, or at least too_many. Those that start with zero or more are
// numbered first, and then those that start below zero. Within each group, they're in order of how
// many pulses the first number leaves for the rest.
pub fn shape_count(width: Width, pulses: Pulses) -> Int {
  fewer[width - 1][pulses + 1] + fewer[width - 1][pulses]
}

pub fn index_of(shape: [i32]) -> Int {
  require shape.size <= max_width

  var index = 0, later_pulses = 0
  for at, value in reverse shape {
    counts = fewer[shape.size - 1 - at]
    index += counts[later_pulses]
    later_pulses += value.abs()
    if value < 0 { index += counts[later_pulses + 1] }
  }

  index
}

// What it takes to scale a shape: its sum of squares, and how many of its numbers are 0.
pub data Tally { squares: Size, zeros: Size }

// Writes the shape that has an index.
pub fn shape_at(index: Int, pulses: Pulses, edit shape: [i32]) -> Tally {
  require 1 <= shape.size <= max_width, 0 <= index < shape_count(shape.size, pulses)

  var rest = index, left = pulses, squares = 0, zeros = 0
  for at in 0..shape.size {
    counts = fewer[shape.size - 1 - at]
    is_negative = rest >= counts[left + 1]
    rest -= if is_negative { counts[left + 1] } else { 0 }
    var later = left
    while counts[later] > rest { later -= 1 }
    rest -= counts[later]
    shape[at] = i32(if is_negative { later - left } else { left - later })
    squares += (left - later) * (left - later)
    zeros += Int(left == later)
    left = later
  }

  Tally { squares, zeros }
}

// The search works on magnitudes of this many bits, so that its products fit in 64.
pub const search_bits = 14

// Writes a shape that points in nearly the same direction as the target.
pub fn search(target: [i32], pulses: Pulses, edit shape: [i32]) {
  require 1 <= target.size <= max_width, shape.size == target.size

  var peak = 0
  for value in target { peak = max(peak, Int(value.abs())) }
  shift = max(peak.bit_width() - search_bits, 0)
  var magnitudes = [0; max_width], total = 0
  for at, value in target {
    magnitudes[at] = Int(value.abs()) >> shift
    total += magnitudes[at]
  }

  // Most pulses are placed at once, by scaling the target onto the pyramid and rounding down.
  pulses_per_unit = if total == 0 { 0 } else { (pulses << 32) / total }
  var placed = 0, dot = 0, energy = 0
  for at in 0..shape.size {
    count = (magnitudes[at] * pulses_per_unit) >> 32
    shape[at] = i32(count)
    placed += count
    dot += count * magnitudes[at]
    energy += count * count
  }

  // Each of the others goes where it makes dot² / energy largest.
  for _ in placed..pulses {
    var best = 0, best_square = -1, best_energy = 1
    for at, count in shape {
      square = (dot + magnitudes[at]) * (dot + magnitudes[at])
      new_energy = energy + 2 * Int(count) + 1
      if square * best_energy > best_square * new_energy {
        (best, best_square, best_energy) = (at, square, new_energy)
      }
    }

    shape[best] += 1
    dot += magnitudes[best]
    energy = best_energy
  }

  for at, value in target {
    if value < 0 { shape[at] = -shape[at] }
  }
}
