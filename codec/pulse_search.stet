// Does pyramid.search and pyramid.index_of for 16 bands side by side, lined up by their ends.
//
// Of two places with the same count, the larger magnitude always gets the next pulse. So the pulses
// go to a band's largest magnitudes, and only as many of those as it has pulses need be searched.

import cpu/simd512
import ./pyramid { max_pulses, max_width, search_bits }
import ./rows { Row, lanes }
import ./shapes { Numbers, narrow_counts, narrow_pulses }

type Wide = [Int; lanes]
type Sums = [u64; lanes]

// A key has a 1, a value's magnitude, and its row, so that keys order the values as the search
// prefers them. A row that's outside its band has the key 0.
const row_bits = 6
const row_mask = (1 << row_bits) - 1
const magnitude_mask = (1 << search_bits) - 1
type Shift = u32 where it < 32
type KeyMagnitude = u32 where it <= magnitude_mask

// The cost of a candidate that's outside its band, which is more than any other's.
const excluded = 512

// The candidates are the values that may get pulses, from the largest down. A candidate's place is
// its row plus 1, or 0 if it's excluded. Its cost is what one more pulse would add to the shape's
// sum of squares.
pub type PulseSearch {
  keys: [[u32; lanes]; max_width],
  magnitudes: [[Magnitude; lanes]; max_width],
  places: [[Place; lanes]; max_width],
  costs: [[Cost; lanes]; max_width],
}

// These take 64 bits, as their products do, and their ranges show that those fit.
type Magnitude = u64 where it <= magnitude_mask
type Count = u64 where it <= max_pulses
type Cost = u64 where it <= excluded
type Place = u64 where it <= max_width

// The pulses for each unit of magnitude, with 32 fraction bits.
type Rate = u64 where it <= max_pulses << 32

// With this many pulses, a dot product times an energy still fits in 32 bits, even with the cost of
// an excluded candidate.
const small_pulses = 60

pub inline fn PulseSearch.new() -> PulseSearch {
  PulseSearch {
    keys: [[0; lanes]; max_width],
    magnitudes: [[0; lanes]; max_width],
    places: [[0; lanes]; max_width],
    costs: [[0; lanes]; max_width],
  }
}

// Finds shapes that point in nearly the same directions as the targets. Row n has each band's value
// that's followed by n more, or 0 if the band is too narrow.
pub simd fn PulseSearch.find(
  edit self,
  targets: [Row],
  widths: Row,
  pulses: Row,
  edit shapes: Numbers,
) {
  require targets.size <= max_width

  claim terminates

  simd512.enable()
  totals = @make_keys(targets, widths)

  // Most pulses are placed at once, by scaling the target onto the pyramid and rounding down.
  wanted = rows.of<Count>(0, k => u32(pulses[k]))
  var rates = [u64(0); lanes], most: i32 = 0
  for k in 0..lanes { rates[k] = (wanted[k] << 32) / max(totals[k], 1) }
  per_unit = rows.of<Rate>(0, k => rates[k])
  for k in 0..lanes { most = max(most, pulses[k]) }
  count = min(targets.size, most)
  var dot: Sums = [0; lanes], energy: Sums = [0; lanes], left = rows.of<u64>(0, k => wanted[k])
  var last = [u32(0); lanes], used = 0
  for rank in 0..count {
    last = next_largest(@keys[..targets.size], last)
    keys = rows.of<u64>(0, k => if i32(rank) < widths[k] { last[k] } else { 0 })
    magnitudes = rows.of<Magnitude>(0, k => (keys[k] >> row_bits) & magnitude_mask)
    placed = rows.of<Count>(0, k => (magnitudes[k] * per_unit[k]) >> 32)
    @magnitudes[rank] = magnitudes
    @places[rank] = rows.of<Place>(0, k => if keys[k] == 0 { 0 } else { (keys[k] & row_mask) + 1 })
    @costs[rank] = rows.of<Cost>(0, k => if keys[k] == 0 { excluded } else { 2 * placed[k] + 1 })
    for k in 0..lanes { dot[k] += times(placed[k], magnitudes[k]) }
    for k in 0..lanes { energy[k] += times(placed[k], placed[k]) }
    for k in 0..lanes { left[k] -= placed[k] }
    used += Int(rows.lanes_where(k => placed[k] > 0) != 0)
  }

  // Each of the others goes where it makes dot² / energy largest.
  spec var rounds = max_pulses
  while rows.lanes_where(k => left[k] > 0) != 0 {
    invariant every k in 0..lanes { left[k] <= rounds }

    decreases rounds

    reach = min(used + 1, count)
    best = if most <= small_pulses {
      @best_of<small_pulses>(reach, dot, energy)
    } else {
      @best_of<max_pulses>(reach, dot, energy)
    }

    // A band that has all its pulses stays as it is while the others finish.
    added = rows.of<Count>(0, k => min(left[k], 1))
    for rank in 0..reach {
      (place, cost) = (@places[rank], @costs[rank])
      rise = rows.of<Cost>(0, k => if place[k] == best.place[k] { 2 * added[k] } else { 0 })
      @costs[rank] = rows.of<Cost>(0, k => cost[k] + rise[k])
    }

    newest = @costs[reach - 1]
    used = if rows.lanes_where(k => (newest[k] > 1) & (newest[k] < excluded)) != 0 {
      reach
    } else {
      used
    }

    dot = rows.of<u64>(0, k => if left[k] > 0 { best.dot[k] } else { dot[k] })
    energy = rows.of<u64>(0, k => if left[k] > 0 { best.energy[k] } else { energy[k] })
    for k in 0..lanes { left[k] -= min(left[k], 1) }
    spec rounds -= 1
  }

  @write_shapes(used, targets, edit shapes)
}

type Factor = u64 where it < 1 << 32

// Vectors multiply 32 bits much faster than 64.
inline fn times(a: Factor, b: Factor) -> u64 { u64(u32(a)) * u32(b) }

// Returns each band's sum of magnitudes.
inline fn PulseSearch.make_keys(edit self, targets: [Row], widths: Row) -> [u32; lanes] {
  require targets.size <= max_width

  var peaks = [u32(0); lanes], totals = [u32(0); lanes]
  for row in targets {
    for k in 0..lanes { peaks[k] |= row[k].abs() }
  }

  shifts = rows.of<Shift>(0, k => u32(max(i32(32 - search_bits - peaks[k].leading_zeros()), 0)))
  for n, row in targets {
    scaled = rows.of<u32>(0, k => row[k].abs() >> shifts[k])
    magnitudes = rows.of<KeyMagnitude>(0, k => scaled[k])
    for k in 0..lanes { totals[k] += magnitudes[k] }
    for k in 0..lanes {
      key = ((magnitudes[k] | (1 << search_bits)) << row_bits) | u32(n)
      @keys[n][k] = if i32(n) < widths[k] { key } else { 0 }
    }
  }

  totals
}

// Returns each band's largest key that's below `last`, or if that's 0, its largest of all.
inline fn next_largest(keys: [[u32; lanes]], last: [u32; lanes]) -> [u32; lanes] {
  // The keys that are below it wrap around, and so come out ahead of the others.
  var best = [u32(0); lanes]
  for row in keys {
    for k in 0..lanes { best[k] = max(best[k], row[k] -% last[k]) }
  }

  for k in 0..lanes { best[k] +%= last[k] }
  best
}

// Where one more pulse would go, and then a shape's dot product with its target and sum of squares.
data Trial { place: Sums, dot: Sums, energy: Sums }

// Those sums for a shape of at most some pulses, and with one more.
type Dot<most> = u64 where it <= most * magnitude_mask
type Energy<most> = u64 where it <= most * most
type NextDot<most> = u64 where it <= (most + 1) * magnitude_mask
type NextEnergy<most> = u64 where it <= most * most + excluded

// Tries the first candidates of shapes that have at most `most` pulses.
inline fn PulseSearch.best_of<most>(self, count: Int, dots: Sums, energies: Sums) -> Trial {
  require 1 <= count <= max_width

  dot = rows.of<Dot<most>>(0, k => dots[k])
  energy = rows.of<Energy<most>>(0, k => energies[k])
  var best_place = rows.of<u64>(0, k => @places[0][k])
  var best_dot = rows.of<NextDot<most>>(0, k => dot[k] + @magnitudes[0][k])
  var best_energy = rows.of<NextEnergy<most>>(0, k => energy[k] + @costs[0][k])
  for rank in 1..count {
    for k in 0..lanes {
      place = @places[rank][k]
      (next_dot, next_energy) = (dot[k] + @magnitudes[rank][k], energy[k] + @costs[rank][k])

      // A tie goes to the higher row, which is earlier in the band.
      gain = weigh<most>(next_dot, best_energy[k]) + u64(place > best_place[k])
      is_better = gain > weigh<most>(best_dot[k], next_energy)
      best_place[k] = if is_better { place } else { best_place[k] }
      best_dot[k] = if is_better { next_dot } else { best_dot[k] }
      best_energy[k] = if is_better { next_energy } else { best_energy[k] }
    }
  }

  Trial {
    place: best_place,
    dot: rows.of<u64>(0, k => best_dot[k]),
    energy: rows.of<u64>(0, k => best_energy[k]),
  }
}

// Returns dot² × energy.
inline fn weigh<most>(dot: NextDot<most>, energy: NextEnergy<most>) -> u64 {
  if most <= small_pulses { times(times(dot, energy), dot) } else { times(dot, dot) * energy }
}

// Puts the first candidates' pulses back in their rows, with the targets' signs.
inline fn PulseSearch.write_shapes(self, used: Int, targets: [Row], edit shapes: Numbers) {
  require 0 <= used <= max_width, targets.size <= max_width

  for first in 0..targets.size by 4 {
    var four = [[i32(0); lanes]; 4]
    for rank in 0..used {
      costs = rows.row_by(k => i32(@costs[rank][k]))
      places = rows.row_by(k => i32(@places[rank][k]) - i32(first + 1))
      for at in 0..4 {
        for k in 0..lanes {
          four[at][k] = if places[k] == i32(at) { costs[k] } else { four[at][k] }
        }
      }
    }

    for at in 0..4 {
      counts = rows.row_by(k => four[at][k] >> 1)
      target = targets[first + at]
      shapes[first + at] = rows.row_by(k => if target[k] < 0 { 0 - counts[k] } else { counts[k] })
    }
  }
}

// Returns each shape's index. If `is_narrow`, they all have few pulses and indexes of 32 bits.
pub inline fn indexes_of(shapes: [Row], widths: Row, is_narrow: Bool) -> Wide {
  require shapes.size <= max_width

  var indexes: Wide = [0; lanes], later: Row = [0; lanes]
  if is_narrow {
    var sums = [u32(0); lanes]
    for n, row in shapes {
      var fewer = [u32(0); narrow_pulses + 1], up_to = [u32(0); narrow_pulses + 1]
      for k in 0..fewer.size {
        (fewer[k], up_to[k]) = (narrow_counts[n][k], narrow_counts[n][k + 1])
      }

      for k in 0..lanes {
        before = fewer[later[k] & narrow_pulses]
        later[k] += i32(row[k].abs())
        positives = up_to[later[k] & narrow_pulses]
        sums[k] += if i32(n) < widths[k] { before } else { 0 }
        sums[k] += if row[k] < 0 { positives } else { 0 }
      }
    }

    for k in 0..lanes { indexes[k] = sums[k] }
  } else {
    for n, row in shapes {
      counts = pyramid.fewer[n]
      var before: Wide = [0; lanes], positives: Wide = [0; lanes]
      for k in 0..lanes { before[k] = counts[later[k]] }
      for k in 0..lanes { later[k] += i32(row[k].abs()) }
      next = rows.sum(later, [1; lanes])
      for k in 0..lanes { positives[k] = counts[next[k]] }
      for k in 0..lanes {
        indexes[k] += if i32(n) < widths[k] { before[k] } else { 0 }
        indexes[k] += if row[k] < 0 { positives[k] } else { 0 }
      }
    }
  }

  indexes
}
