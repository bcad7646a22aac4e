// Reads a full frame's bits into slots, so that its bands can be rebuilt 16 at a time.
//
// A frame has a slot for each band of each block and channel. They're in order of band, then block,
// then channel, so a row of slots has bands of about the same width.

import arrays
import hint
import cpu/simd512
import cursor/low_bits
import ./bands { Bands }
import ./dct
import ./frames { Malformed, Settings, max_low_width }
import ./layout { FrameSize, Window, frame_size }
import ./masking { Hearing, PerBand, max_energy, padded_bands }
import ./pyramid
import ./quantiser { Plan }
import ./rows { Row, lanes }
import ./sound { max_channels }

// That's for ten bands, in eight short blocks of two channels.
pub const max_slots = 160

// A slot's head has a byte each for its pulses, its fine bits, its noise bits and its energy. Its
// details are the bits of its fine energy, its noise and its index, as they were in the frame.
pub data Slots {
  window: Window = :long,
  is_coupled: Bool = false,
  heads: [u32; max_slots] = [0; max_slots],
  details: [u64; max_slots] = [0; max_slots],
}

pub inline fn head_byte(head: u32, byte: Int) -> i32 { i32(u8.wrap(head >> (8 * byte))) }

// A plan, in the form that's quickest to read by. Details above `most` have an impossible index.
data Fields { most: u64, head: u32, size: u8 where it < 64 }

// A full frame's bands have these widths.
const widths = [4, 8, 16, 32, 64]
const plans_per_width = quantiser.max_bits + 1
const all_fields: [Fields; 5 * plans_per_width] = arrays.filled_by(at => fields_at(at))

fn fields_at(at: Int) -> Fields {
  width = widths[at / plans_per_width]
  plan = Plan.within(at % plans_per_width, width)
  low_size = plan.fine_bits + plan.noise_bits
  Fields {
    most: (u64(pyramid.shape_count(width, plan.pulses)) << low_size) - 1,
    head: u32(plan.pulses) | (u32(plan.fine_bits) << 8) | (u32(plan.noise_bits) << 16),
    size: u8(plan.bits()),
  }
}

// What's the same about the bands of every block that has some window.
data Shape { count: bands.BandCount, blocks: Int, log_widths: PerBand, first_fields: PerBand }

const long_shape = shape_of(dct.long_size, :long)
const short_shape = shape_of(dct.short_size, :short)

fn shape_of(block_size: FrameSize, window: Window) -> Shape {
  all = Bands(block_size, window)
  var log_widths: PerBand = [0; padded_bands], first_fields: PerBand = [0; padded_bands]
  for at, band in all.all() {
    log_widths[at] = i32(band.width.trailing_zeros())
    first_fields[at] = (log_widths[at] - 2) * plans_per_width
  }

  Shape { count: all.all().size, blocks: frame_size / block_size, log_widths, first_fields }
}

pub type Reader { pub readonly settings: Settings, long: Hearing, short: Hearing }

pub fn Reader.new(settings: Settings) -> Reader {
  Reader {
    settings,
    long: Hearing(Bands(dct.long_size, :long), settings.sample_rate),
    short: Hearing(Bands(dct.short_size, :short), settings.sample_rate),
  }
}

// Checks a frame of any size, which is the first `stored` of some bytes.
pub fn Reader.check(self, bytes: [u8], stored: Size, size: FrameSize) fails Malformed {
  require stored <= bytes.size

  if size == frame_size {
    var slots = Slots {}
    @read(bytes, stored, edit slots)
  } else {
    frames.check(bytes[..stored], size, @settings)
  }
}

// Reads a full frame into empty slots. It may look beyond the frame's `stored` bytes, which saves a
// test on each read, but then the frame is refused.
pub simd fn Reader.read(self, bytes: [u8], stored: Size, edit slots: Slots) fails Malformed {
  hint.no_inline()
  simd512.enable()
  channels = @settings.channels
  first = low_bits.peek_at(bytes, 0)
  slots.window = if first & 1 == 0 { :long } else { :short }
  slots.is_coupled = channels == 2 and first & 2 != 0
  shape = if slots.window == :long { long_shape } else { short_shape }
  hearing = if slots.window == :long { @long } else { @short }
  var by_channel: [PerBand; max_channels] = [[0; padded_bands]; max_channels], position = channels
  for block in 0..shape.blocks {
    var is_loud = false
    for channel in 0..channels {
      edit energies = by_channel[channel]
      position =
        read_energies(bytes, position, shape.count, block == 0, edit energies, edit is_loud)
      choices = choose_fields(shape, energies, hearing.priorities(energies), @settings.cutoff)
      var slot = block * channels + channel
      for at in 0..shape.count {
        fields = all_fields[choices[at]]
        var details = low_bits.peek_at(bytes, position)
        if fields.size > peek_size {
          details |= low_bits.peek_at(bytes, position + peek_size) <<% peek_size
        }

        details &= (u64(1) << fields.size) - 1
        if details > fields.most { fail Malformed {} }
        slots.heads[slot] = fields.head | (u32.wrap(energies[at]) <<% 24)
        slots.details[slot] = details
        position += fields.size
        slot += shape.blocks * channels
      }
    }

    if is_loud and is_too_loud(by_channel[..channels], shape.count) { fail Malformed {} }
  }

  padding = low_bits.peek_at(bytes, position) & ((u64(1) << (-position & 7)) - 1)
  if position.ceil_div(8) != stored or padding != 0 { fail Malformed {} }
}

// One peek gives at least this many bits.
const peek_size = 57

// A block whose bands are all below this energy can't be too loud.
const loud_energy = max_energy - 7

fn is_too_loud(by_channel: [PerBand], count: bands.BandCount) -> Bool {
  by_channel.sum(energies => energies[..count].sum(energy => 1 << energy)) > 1 << max_energy
}

// The gamma codes that fit in a few bits, up to four of them. `ends` says where each one ends.
const run_bits = 9
data Run { changes: u32, ends: [u8; 4] }

const runs: [Run; 1 << run_bits] = arrays.filled_by(bits => run_of(bits))

// For each run, this is its size in the low six bits, and above that, one less than its count.
const run_steps: [u8; 1 << run_bits] = arrays.filled_by(bits => step_of(runs[bits]))

fn run_of(bits: Int) -> Run {
  var run = Run { changes: 0, ends: [0; 4] }, position = 0
  for at in 0..4 {
    (change, size) = first_code(u64(bits >> position)) else break
    position += size
    if position > run_bits { break }
    run.changes |= u32(u8.wrap(change)) << (8 * at)
    run.ends[at] = u8(position)
  }

  run
}

fn step_of(run: Run) -> u8 {
  count = run.ends.count(end => end > 0)
  if count == 0 { 0 } else { run.ends[count - 1] | (u8(count - 1) << 6) }
}

// Returns the change that's given by the gamma code in a word's lowest bits, and the code's size.
inline fn first_code(bits: u64) -> (Int, Int)? {
  low_width = bits.trailing_zeros()
  if low_width > max_low_width { return none }
  number = (1 << low_width) + Int((bits >> (low_width + 1)) & ((u64(1) << low_width) - 1))
  (if number % 2 == 0 { number / 2 } else { -(number / 2) }, 2 * low_width + 1)
}

// Reads some changes of energy as signed bytes, and returns the position after them.
inline fn read_changes(
  bytes: [u8],
  start: Size,
  count: bands.BandCount,
  edit changes: [u8; padded_bands],
) -> Size fails Malformed {
  var position = start, done = 0
  loop {
    var bits = low_bits.peek_at(bytes, position)
    for _ in 0..peek_size / run_bits {
      run = Int(bits & ((1 << run_bits) - 1))
      step = run_steps[run]
      if step == 0 {
        (change, size) = first_code(low_bits.peek_at(bytes, position)) else fail Malformed {}
        changes[done] = u8.wrap(change)
        (position, done) = (position + size, done + 1)
        if done == count { return position }
        break
      }

      changes.store_le32(done, runs[run].changes)
      after = done + (step >> 6) + 1
      if after >= count { return position + runs[run].ends[count - done - 1] }
      bits >>= step & 63
      (position, done) = (position + (step & 63), after)
    }
  }
}

// Updates a channel's energies, and returns the position after them.
inline fn read_energies(
  bytes: [u8],
  start: Size,
  count: bands.BandCount,
  is_first: Bool,
  edit energies: PerBand,
  edit is_loud: Bool,
) -> Size fails Malformed {
  var all_changes = [u8(0); padded_bands], below: Row = [0; lanes], bad: u16 = 0
  position = read_changes(bytes, start, count, edit all_changes)
  for at in 0..count by lanes {
    changes = rows.row_by(k => i8.wrap(all_changes[at + k]))
    if is_first {
      sums = running_sum(changes)
      below = rows.row_by(k => sums[k] +% below[lanes - 1])
    } else {
      below = rows.sum(rows.load(energies, at), changes)
    }

    row = rows.row_by(k => if i32(k) < i32(count - at) { below[k] } else { 0 })
    rows.store(edit energies, at, row)
    bad |= rows.lanes_where(k => u32.wrap(row[k]) > max_energy)
    is_loud = is_loud | (rows.lanes_where(k => row[k] >= loud_energy) != 0)
  }

  if bad != 0 { fail Malformed {} }
  position
}

inline fn running_sum(row: Row) -> Row {
  plus_back(plus_back(plus_back(plus_back(row, 1), 2), 4), 8)
}

inline fn plus_back(row: Row, back: Int) -> Row {
  rows.sum(row, rows.row_by(k => if k >= back { row[k - back] } else { 0 }))
}

// Returns each band's place in all_fields. This is masking.deserved_bits, for a power of two.
inline fn choose_fields(
  shape: Shape,
  energies: PerBand,
  priorities: PerBand,
  cutoff: masking.Cutoff,
) -> PerBand {
  var choices: PerBand = [0; padded_bands]
  for at in 0..padded_bands {
    excess = if energies[at] == 0 { 0 } else { max(priorities[at] -% i32(cutoff), 0) }
    bits = (excess <<% (shape.log_widths[at] & 7)) >> 7
    choices[at] = shape.first_fields[at] +% min(bits, quantiser.max_bits)
  }

  choices
}
