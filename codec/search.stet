// Does pyramid.search and pyramid.index_of for 16 bands side by side, lined up by their ends.
//
// Of two places with the same count, the larger magnitude always gets the next pulse. So the pulses
// go to a band's largest magnitudes, and only as many of those as it has pulses need be searched.
//
// Magnitudes have 14 bits, and a band has at most 128 pulses, so nothing here wraps.

import cpu/simd512
import ./pyramid { max_width, search_bits }
import ./rows { Row, lanes }
import ./shapes { Numbers, narrow_counts, narrow_pulses }

type Wide = [Int; lanes]

// A key has a 1, a value's magnitude, and its row, so that keys order the values as the search
// prefers them. A row that's outside its band has the key 0.
const row_bits = 6
const row_mask = (1 << row_bits) - 1
const magnitude_mask = (1 << search_bits) - 1

// The cost of a candidate that's outside its band, which is more than any other's.
const excluded = 512

// The candidates are the values that may get pulses, from the largest down. Each has its magnitude
// in the low half of a mark, and its row in the high half. Its cost is what one more pulse would
// add to the shape's sum of squares.
pub type Search {
  keys: [[u32; lanes]; max_width],
  marks: [Wide; max_width],
  costs: [Wide; max_width],
}

pub inline fn Search.new() -> Search {
  Search {
    keys: [[0; lanes]; max_width],
    marks: [[0; lanes]; max_width],
    costs: [[0; lanes]; max_width],
  }
}

// Finds shapes that point in nearly the same directions as the targets. Row n has each band's value
// that's followed by n more, or 0 if the band is too narrow.
pub simd fn Search.find(edit self, targets: [Row], widths: Row, pulses: Row, edit shapes: Numbers) {
  require targets.size <= max_width

  simd512.enable()
  totals = @make_keys(targets, widths)

  // Most pulses are placed at once, by scaling the target onto the pyramid and rounding down.
  var per_unit: Wide = [0; lanes], most: i32 = 0
  for k in 0..lanes { per_unit[k] = (Int(pulses[k]) << 32) / max(totals[k], 1) }
  for k in 0..lanes { most = max(most, pulses[k]) }
  count = min(targets.size, most)
  var dot: Wide = [0; lanes], energy: Wide = [0; lanes], left: Wide = [0; lanes]
  var last = [u32(0); lanes], used = 0
  for k in 0..lanes { left[k] = pulses[k] }
  for rank in 0..count {
    last = next_largest(@keys[..targets.size], last)
    keys = rows.row_by(k => if i32(rank) < widths[k] { i32.wrap(last[k]) } else { 0 })
    magnitudes = wide_by(k => (keys[k] >> row_bits) & magnitude_mask)
    placed = wide_by(k => (magnitudes[k] *% per_unit[k]) >> 32)
    @marks[rank] = wide_by(k => magnitudes[k] | (Int(keys[k] & row_mask) << 32))
    @costs[rank] = wide_by(k => if keys[k] == 0 { excluded } else { 2 *% placed[k] +% 1 })
    dot = wide_by(k => dot[k] +% times(placed[k], magnitudes[k]))
    energy = wide_by(k => energy[k] +% times(placed[k], placed[k]))
    left = wide_by(k => left[k] -% placed[k])
    used += Int(rows.lanes_where(k => placed[k] > 0) != 0)
  }

  // Each of the others goes where it makes dot² / energy largest.
  while rows.lanes_where(k => left[k] > 0) != 0 {
    reach = min(used + 1, count)
    (marks, energies) = if most <= small_pulses {
      best_of(@marks[..reach], @costs[..reach], dot, energy, (a, b) => times(times(a, b), a))
    } else {
      best_of(@marks[..reach], @costs[..reach], dot, energy, (a, b) => times(a, a) *% b)
    }

    chosen = wide_by(k => if left[k] > 0 { marks[k] -% dot[k] } else { -1 })
    for rank in 0..reach {
      (mark, cost) = (@marks[rank], @costs[rank])
      @costs[rank] = wide_by(k => if mark[k] == chosen[k] { cost[k] +% 2 } else { cost[k] })
    }

    newest = @costs[reach - 1]
    used = if rows.lanes_where(k => (newest[k] > 1) & (newest[k] < excluded)) != 0 {
      reach
    } else {
      used
    }

    dot = wide_by(k => u32.wrap(marks[k]))
    energy = energies
    left = wide_by(k => left[k] -% 1)
  }

  @write_shapes(used, targets, edit shapes)
}

// With this many pulses, a dot product times an energy still fits in 32 bits, even with the cost of
// an excluded candidate.
const small_pulses = 60

inline fn wide_by(number_at: fn(Int) -> Int) -> Wide {
  var numbers: Wide = [0; lanes]
  for k in 0..lanes { numbers[k] = number_at(k) }
  numbers
}

// Multiplies the low halves of two numbers.
inline fn times(a: Int, b: Int) -> Int { Int.wrap(u64(u32.wrap(a)) * u32.wrap(b)) }

// Returns each band's sum of magnitudes.
inline fn Search.make_keys(edit self, targets: [Row], widths: Row) -> Row {
  require targets.size <= max_width

  var peaks = [u32(0); lanes], totals: Row = [0; lanes]
  for row in targets {
    for k in 0..lanes { peaks[k] |= row[k].abs() }
  }

  shifts = rows.row_by(k => max(i32(32 - search_bits - peaks[k].leading_zeros()), 0))
  for n, row in targets {
    for k in 0..lanes {
      magnitude = row[k].abs() >> shifts[k]
      totals[k] +%= i32.wrap(magnitude)
      key = ((magnitude | (1 << search_bits)) <<% row_bits) | u32(n)
      @keys[n][k] = if i32(n) < widths[k] { key } else { 0 }
    }
  }

  totals
}

// Returns each band's largest key that's below `last`, or if that's 0, its largest of all.
inline fn next_largest(keys: [[u32; lanes]], last: [u32; lanes]) -> [u32; lanes] {
  // The keys that are below it wrap around, and so come out ahead of the others.
  var best = [u32(0); lanes]
  for row in keys {
    for k in 0..lanes { best[k] = max(best[k], row[k] -% last[k]) }
  }

  for k in 0..lanes { best[k] +%= last[k] }
  best
}

// Returns the best candidate's mark plus `dot`, and its cost plus `energy`. `weigh(a, b)` is a² b.
inline fn best_of(
  marks: [Wide],
  costs: [Wide],
  dot: Wide,
  energy: Wide,
  weigh: fn(Int, Int) -> Int,
) -> (Wide, Wide) {
  require 1 <= marks.size, costs.size == marks.size

  var best_marks = wide_by(k => dot[k] +% marks[0][k])
  var best_energies = wide_by(k => energy[k] +% costs[0][k])
  for rank in 1..marks.size {
    for k in 0..lanes {
      (mark, next_energy) = (dot[k] +% marks[rank][k], energy[k] +% costs[rank][k])

      // A tie goes to the higher row, which is earlier in the band.
      gain = weigh(mark, best_energies[k]) +% Int(mark > best_marks[k])
      is_better = gain > weigh(best_marks[k], next_energy)
      best_marks[k] = if is_better { mark } else { best_marks[k] }
      best_energies[k] = if is_better { next_energy } else { best_energies[k] }
    }
  }

  (best_marks, best_energies)
}

// Puts the first candidates' pulses back in their rows, with the targets' signs.
inline fn Search.write_shapes(self, used: Int, targets: [Row], edit shapes: Numbers) {
  require 0 <= used <= max_width, targets.size <= max_width

  for first in 0..targets.size by 4 {
    var four = [[i32(0); lanes]; 4]
    for rank in 0..used {
      costs = rows.row_by(k => i32.wrap(@costs[rank][k]))
      places = rows.row_by(k => i32.wrap(@marks[rank][k] >> 32) -% i32(first))
      for at in 0..4 {
        for k in 0..lanes {
          is_here = (places[k] == i32(at)) & (costs[k] < excluded)
          four[at][k] = if is_here { costs[k] } else { four[at][k] }
        }
      }
    }

    for at in 0..4 {
      counts = rows.row_by(k => four[at][k] >> 1)
      target = targets[first + at]
      shapes[first + at] = rows.row_by(k => if target[k] < 0 { 0 -% counts[k] } else { counts[k] })
    }
  }
}

// Returns each shape's index. If `is_narrow`, they all have few pulses and indexes of 32 bits.
pub inline fn indexes_of(shapes: [Row], widths: Row, is_narrow: Bool) -> Wide {
  require shapes.size <= max_width

  var indexes: Wide = [0; lanes], later: Row = [0; lanes]
  if is_narrow {
    var sums = [u32(0); lanes]
    for n, row in shapes {
      var fewer = [u32(0); narrow_pulses + 1], up_to = [u32(0); narrow_pulses + 1]
      for k in 0..fewer.size {
        (fewer[k], up_to[k]) = (narrow_counts[n][k], narrow_counts[n][k + 1])
      }

      for k in 0..lanes {
        before = fewer[later[k] & narrow_pulses]
        later[k] +%= i32.wrap(row[k].abs())
        positives = up_to[later[k] & narrow_pulses]
        sums[k] +%= if i32(n) < widths[k] { before } else { 0 }
        sums[k] +%= if row[k] < 0 { positives } else { 0 }
      }
    }

    for k in 0..lanes { indexes[k] = sums[k] }
  } else {
    for n, row in shapes {
      counts = pyramid.fewer[n]
      var before: Wide = [0; lanes], positives: Wide = [0; lanes]
      for k in 0..lanes { before[k] = counts[later[k]] }
      for k in 0..lanes { later[k] +%= i32.wrap(row[k].abs()) }
      for k in 0..lanes { positives[k] = counts[later[k] +% 1] }
      for k in 0..lanes {
        indexes[k] +%= if i32(n) < widths[k] { before[k] } else { 0 }
        indexes[k] +%= if row[k] < 0 { positives[k] } else { 0 }
      }
    }
  }

  indexes
}
