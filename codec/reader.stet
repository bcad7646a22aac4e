// Reads a full frame's bits into slots, so that its bands can be rebuilt 16 at a time.

import cpu/simd512
import cursor/low_bits
import ./bands { BandCount }
import ./frames { Malformed, Settings, max_low_width }
import ./layout { FrameSize, Window, frame_size }
import ./masking { Boost, PaddedEnergies, Energy, max_energy, padded_bands }
import ./rows { Row, lanes }
import ./slots { Hearings, all_fields, max_slots }
import ./sound { max_channels }
import ./stereo { Coupling }
import ./tables

// A frame's first bits, and each slot's head and details.
pub data Contents {
  window: Window = :long,
  coupling: Coupling = none,
  heads: [u32; max_slots] = [0; max_slots],
  details: [u64; max_slots] = [0; max_slots],
}

pub type Reader { pub readonly settings: Settings, hearings: Hearings }

pub fn Reader.new(settings: Settings) -> Reader {
  Reader { settings, hearings: Hearings(settings.sample_rate) }
}

// Whether a frame of any size is well formed. It's the first `stored` of some bytes.
pub fn Reader.accepts(self, bytes: [u8], stored: u16, size: FrameSize, boost: Boost) -> Bool {
  require stored <= bytes.size

  if size == frame_size {
    var contents = Contents {}
    @read(bytes, stored, boost, edit contents) catch _ { return false }
  } else {
    _ = frames.parse(bytes[..stored], size, @settings.boosted(boost)) catch _ { return false }
  }

  true
}

// Reads a full frame into empty contents. It may look beyond the frame's `stored` bytes, which
// saves a test on each read, but then the frame is refused.
pub simd fn Reader.read(self, bytes: [u8], stored: u16, boost: Boost, edit contents: Contents)
    fails Malformed {
  require stored <= bytes.size

  simd512.enable()
  Settings { channels, cutoff, .. } = @settings.boosted(boost)
  var start = low_bits.reader(bytes[..stored])
  (contents.window, contents.coupling) = frames.read_mode(edit start, channels)
  blocks = slots.blocks_of(contents.window)
  var by_channel: [PaddedEnergies; max_channels] = [[0; padded_bands]; max_channels]
  var position = start.position
  for block in 0..blocks.count {
    var is_loud = false
    for channel in 0..channels {
      // A channel that ends past the frame is refused below, so the position can't run away.
      invariant 0 <= position <= 8 * Int(stored)

      edit energies = by_channel[channel]
      position =
        read_energies(bytes, position, blocks.bands, block == 0, edit energies, edit is_loud)
      choices = blocks.choose_fields(@hearings.priorities(contents.window, energies), cutoff)
      var slot = block * channels + channel
      for at in 0..blocks.bands {
        invariant slot == block * channels + channel + at * blocks.count * channels

        fields = all_fields[choices[at]]
        var details = low_bits.peek_at(bytes, position)
        if fields.size > peek_size {
          details |= low_bits.peek_at(bytes, position + peek_size) <<% peek_size
        }

        details &= (u64(1) << fields.size) - 1
        if details > fields.most { fail Malformed {} }
        contents.heads[slot] = fields.head | (u32(energies[at]) << 24)
        contents.details[slot] = details
        position += fields.size
        slot += blocks.count * channels
      }

      if position > 8 * Int(stored) { fail Malformed {} }
    }

    if is_loud and is_too_loud(by_channel[..channels], blocks.bands) { fail Malformed {} }
  }

  padding = low_bits.peek_at(bytes, position) & ((u64(1) << (-position & 7)) - 1)
  if position.ceil_div(8) != stored or padding != 0 { fail Malformed {} }
}

// One peek gives at least this many bits.
const peek_size = 57

// A block whose bands are all below this energy can't be too loud.
const loud_energy = max_energy - 7

fn is_too_loud(by_channel: [PaddedEnergies], count: BandCount) -> Bool {
  var headroom = 1 << max_energy
  for energies in by_channel {
    for value in energies[..count] {
      headroom -= 1 << (Energy.of(value) else return true)
      if headroom < 0 { return true }
    }
  }

  false
}

// The gamma codes that fit in a few bits, up to four of them. `ends` says where each one ends.
const group_bits = 9
data CodeGroup { changes: u32, ends: [u8; 4] }

const groups: [CodeGroup; 1 << group_bits] = tables.filled_by(bits => group_of(bits))

// For each group, this is its size in the low six bits, and above that, one less than its count.
const group_steps: [u8; 1 << group_bits] = tables.filled_by(bits => step_of(groups[bits]))

fn group_of(bits: Int) -> CodeGroup {
  var group = CodeGroup { changes: 0, ends: [0; 4] }, position = 0
  for at in 0..4 {
    (change, size) = first_code(u64(bits >> position)) else break
    position += size
    if position > group_bits { break }
    group.changes |= u32(u8.wrap(change)) << (8 * at)
    group.ends[at] = u8(position)
  }

  group
}

fn step_of(group: CodeGroup) -> u8 {
  count = group.ends.count(end => end > 0)
  if count == 0 { 0 } else { group.ends[count - 1] | (u8(count - 1) << 6) }
}

// Returns the change that's given by the gamma code in a word's lowest bits, and the code's size.
inline fn first_code(bits: u64) -> (Int, Int)? {
  low_width = bits.trailing_zeros()
  if low_width > max_low_width { return none }
  number = (1 << low_width) + Int((bits >> (low_width + 1)) & ((u64(1) << low_width) - 1))
  (if number % 2 == 0 { number / 2 } else { -(number / 2) }, 2 * low_width + 1)
}

// Reads some changes of energy as signed bytes, and returns the position after them.
inline fn read_changes(
  bytes: [u8],
  start: Size,
  count: BandCount,
  edit changes: [u8; padded_bands],
) -> Size fails Malformed {
  require start < 600_000, count > 0

  claim if succeeds { result <= start + 64 * count + 256 }

  var position = start, done = 0
  loop {
    invariant 0 <= done < count and start <= position <= start + 64 * done
    decreases count - done

    var bits = low_bits.peek_at(bytes, position)
    spec before = done
    for tried in 0..peek_size / group_bits {
      invariant before + tried <= done < count and start <= position <= start + 64 * done

      group = Int(bits & ((1 << group_bits) - 1))
      step = group_steps[group]
      if step == 0 {
        (change, size) = first_code(low_bits.peek_at(bytes, position)) else fail Malformed {}
        changes[done] = u8.wrap(change)
        (position, done) = (position + size, done + 1)
        if done == count { return position }
        break
      }

      changes.store_le32(done, groups[group].changes)
      after = done + (step >> 6) + 1
      if after >= count { return position + groups[group].ends[count - done - 1] }
      bits >>= step & 63
      (position, done) = (position + (step & 63), after)
    }
  }
}

// Updates a channel's energies, and returns the position after them.
inline fn read_energies(
  bytes: [u8],
  start: Size,
  count: BandCount,
  is_first: Bool,
  edit energies: PaddedEnergies,
  edit is_loud: Bool,
) -> Size fails Malformed {
  require start < 600_000, count > 0

  claim if succeeds { result <= start + 64 * count + 256 }

  var all_changes = [u8(0); padded_bands], below = [u8(0); lanes]
  position = read_changes(bytes, start, count, edit all_changes)
  for at in 0..count by lanes {
    changes = rows.of<Change>(0, k => i8.wrap(all_changes[at + k]))
    sums = if is_first {
      totals = running_sum(changes)
      rows.row_by(k => totals[k] + below[lanes - 1])
    } else {
      rows.row_by(k => changes[k] + energies[at + k])
    }

    row = rows.row_by(k => if i32(k) < i32(count - at) { sums[k] } else { 0 })
    if rows.lanes_where(k => (row[k] < 0) | (row[k] > max_energy)) != 0 { fail Malformed {} }
    below = rows.of<u8>(0, k => u8(row[k]))
    for k in 0..lanes { energies[at + k] = below[k] }
    is_loud = is_loud | (rows.lanes_where(k => row[k] >= loud_energy) != 0)
  }

  position
}

type Change = i32 where -128 <= it <= 127

inline fn running_sum(changes: [Change; lanes]) -> Row {
  plus_back(plus_back(plus_back(plus_back(rows.row_by(k => changes[k]), 1), 2), 4), 8)
}

// Turns sums of `back` changes into sums of twice as many.
inline fn plus_back(row: Row, back: Int) -> Row {
  rows.sum(row, rows.row_by(k => if k >= back { row[k - back] } else { 0 }))
}
