// Does pyramid.shape_at for 16 bands side by side.
//
// The bands are lined up by their ends, so at each step they all have as many numbers to come, and
// use the same list of counts. A band that hasn't started has no pulses, and so stays as it is.

import ./pyramid { max_pulses, max_width }
import ./rows { Byte, Row, lanes }
import ./tables

// Row n has each band's number that's followed by n more.
pub type Numbers = [Row; max_width]

// What's left to decode of each band. An index is kept as its two halves.
pub data Remainders { low: [u32; lanes], high: [u32; lanes], pulses: Row }

// What it takes to scale each shape. The low half of a tally is its sum of squares, and the high
// half is how many of its numbers aren't 0.
pub data Tallies { both: [u32; lanes] = [0; lanes] }

pub inline fn Tallies.squares(self) -> Row { rows.row_by(k => i32(@both[k] & 0xffff)) }
pub inline fn Tallies.filled(self) -> Row { rows.row_by(k => i32(@both[k] >> 16)) }

type Number = i32 where -max_pulses <= it <= max_pulses

inline fn tally_of(number: Number) -> u32 {
  u32(number * number) + if number == 0 { 0 } else { 1 << 16 }
}

const small_tallies: [u32; narrow_pulses + 1] = tables.filled_by(size => tally_of(i32(size)))

inline fn Tallies.add(edit self, row: Row) {
  numbers = rows.of<Number>(0, k => row[k])
  for k in 0..lanes { @both[k] += tally_of(numbers[k]) }
}

// Nearly all shapes at the usual bit rates have fewer pulses than this, and an index of 32 bits.
pub const narrow_pulses = 31
const narrow_limit = 0xffff_ffff
type FewPulses = i32 where 0 <= it <= narrow_pulses

pub const narrow_counts: [[u32; narrow_pulses + 2]; max_width] =
  tables.filled_by(n => tables.filled_by(k => u32(min(pyramid.fewer[n][k], narrow_limit))))

// Finds the numbers of bands whose widths are powers of two, from 4 up to `widest`.
pub inline fn decode(
  bands: Remainders,
  widths: Row,
  widest: Int,
  edit numbers: Numbers,
) -> Tallies {
  require 0 <= widest <= max_width

  var rest = Remainders { low: [0; lanes], high: [0; lanes], pulses: [0; lanes] }
  var tallies = Tallies {}, end = widest
  while end > 2 {
    for k in 0..lanes {
      starts = widths[k] == i32(end)
      rest.low[k] = if starts { bands.low[k] } else { rest.low[k] }
      rest.high[k] = if starts { bands.high[k] } else { rest.high[k] }
      rest.pulses[k] = if starts { bands.pulses[k] } else { rest.pulses[k] }
    }

    start = max(end / 2, end - 8)
    is_wide = rows.lanes_where(k => (rest.high[k] != 0) | (rest.low[k] == narrow_limit)) != 0
    if is_wide or rows.lanes_where(k => rest.pulses[k] > narrow_pulses) != 0 {
      wide_steps(start, end, edit rest, edit tallies, edit numbers)
    } else if rows.lanes_where(k => rest.pulses[k] > 7) == 0 {
      narrow_steps<8>(start, end, edit rest, edit tallies, edit numbers)
    } else if rows.lanes_where(k => rest.pulses[k] > 15) == 0 {
      narrow_steps<16>(start, end, edit rest, edit tallies, edit numbers)
    } else {
      narrow_steps<32>(start, end, edit rest, edit tallies, edit numbers)
    }

    end = start
  }

  // The last two numbers need no search. With one to come, the counts are 0, 1, 3, 5…
  left = rows.of<Byte>(0, k => rest.pulses[k])
  limits = rows.of<u32>(0, k => 2 * u32(left[k]) + 1)
  places = rows.of<u32>(0, k => rest.low[k] - if rest.low[k] >= limits[k] { limits[k] } else { 0 })
  later = rows.of<Byte>(0, k => i32((places[k] + 1) >> 1))
  second = rows.row_by(k => number(left[k], later[k], rest.low[k] >= limits[k]))
  last = rows.row_by(k => number(later[k], 0, places[k] & 1 == 0))
  (numbers[1], numbers[0]) = (second, last)
  tallies.add(second)
  tallies.add(last)
  tallies
}

// Returns the number that takes a band from some pulses to fewer.
inline fn number(pulses: Byte, later: Byte, is_negative: Bool) -> i32 {
  if is_negative { later - pulses } else { pulses - later }
}

// No band has as many as `reach` pulses left, so the counts that matter fit in a vector or two.
inline fn narrow_steps<reach>(
  start: Int,
  end: Int,
  edit rest: Remainders,
  edit tallies: Tallies,
  edit numbers: Numbers,
) {
  require 0 <= start <= end <= max_width

  var left = rows.of<FewPulses>(0, k => rest.pulses[k] & i32(max(reach, lanes) - 1))
  for n in reverse start..end {
    counts = narrow_counts[n]
    var fewer = [u32(0); max(reach, lanes)], up_to = [u32(0); max(reach, lanes)]
    var by_size = [u32(0); max(reach, lanes)], limits = [u32(0); lanes], places = [u32(0); lanes]
    for k in 0..fewer.size {
      (fewer[k], up_to[k], by_size[k]) = (counts[k], counts[k + 1], small_tallies[k])
    }

    for k in 0..lanes { limits[k] = up_to[left[k]] }

    // The difference wraps, and so is the larger, unless the number is negative.
    for k in 0..lanes { places[k] = min(rest.low[k], rest.low[k] -% limits[k]) }

    // The counts that a place has reached are added up in two sums, which don't wait for each
    // other.
    later = rows.of<FewPulses>(0, k => {
      var odd = i32(min(places[k], 1)), even: i32 = 0
      for half in 1..reach / 2 {
        even += i32(places[k] >= counts[2 * half])
        odd += i32(places[k] >= counts[2 * half + 1])
      }

      odd + even
    })

    sizes = rows.of<Number>(0, k => left[k] - later[k])
    numbers[n] = rows.row_by(k => if rest.low[k] >= limits[k] { 0 - sizes[k] } else { sizes[k] })
    added = rows.of<u32>(0, k => by_size[sizes[k] & i32(max(reach, lanes) - 1)])
    for k in 0..lanes { tallies.both[k] += added[k] }
    for k in 0..lanes { rest.low[k] = places[k] - fewer[later[k]] }
    left = later
  }

  rest.pulses = rows.row_by(k => left[k])
}

inline fn wide_steps(
  start: Int,
  end: Int,
  edit rest: Remainders,
  edit tallies: Tallies,
  edit numbers: Numbers,
) {
  require 0 <= start <= end <= max_width

  var most: i32 = 0, indexes = [0; lanes], left = [0; lanes]
  for k in 0..lanes { most = max(most, rest.pulses[k]) }
  for k in 0..lanes { indexes[k] = Int((u64(rest.high[k]) << 32) | rest.low[k]) }

  for k in 0..lanes { left[k] = rest.pulses[k] }
  for n in reverse start..end {
    counts = pyramid.fewer[n]
    var limits = [0; lanes], places = [0; lanes], later = [0; lanes], sizes = [0; lanes]
    for k in 0..lanes { limits[k] = counts[left[k] + 1] }
    for k in 0..lanes {
      places[k] = if indexes[k] >= limits[k] { indexes[k] - limits[k] } else { indexes[k] }
    }

    for count in counts[1..=most] {
      for k in 0..lanes { later[k] += Int(places[k] >= count) }
    }

    for k in 0..lanes {
      sizes[k] = if indexes[k] >= limits[k] { later[k] - left[k] } else { left[k] - later[k] }
    }

    found = rows.row_by(k => i32(sizes[k]))
    numbers[n] = found
    tallies.add(found)
    passed = rows.of<Int>(0, k => counts[later[k]])
    for k in 0..lanes { indexes[k] = places[k] - passed[k] }
    left = copy later
  }

  for k in 0..lanes {
    (rest.low[k], rest.high[k]) = (u32.wrap(indexes[k]), u32.wrap(indexes[k] >> 32))
    rest.pulses[k] = i32(left[k])
  }
}
