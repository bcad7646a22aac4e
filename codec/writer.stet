// Surveys and writes full frames, 16 bands at a time. frames.survey and frames.encode do the same
// for a frame of any size, one band at a time.

import cpu/simd
import cpu/simd512
import cursor/low_bits
import ./bands
import ./fixed { log_steps }
import ./frames { Demand }
import ./lapped { Frame }
import ./layout { Window, frame_size, max_blocks }
import ./masking { Cutoff, PaddedEnergies, PerBand, lowest_cutoff, padded_bands }
import ./packing { Run }
import ./pulse_search { PulseSearch }
import ./pyramid { max_width }
import ./quantiser { FineBits, NoiseBits, all_noise }
import ./rows { Byte, Row, Squares, lanes }
import ./shapes { Numbers, narrow_pulses }
import ./slots { Blocks, Class, Hearings, all_fields, head_byte, max_slots }
import ./sound { SampleRate, max_channels }
import ./stereo { Coupling }

// A channel's sums of squares, of each 4 coefficients, then of each 8, and so on up to 64. Every
// band starts at a multiple of its width, so each has its sum here.
type Sums = [u64; frame_size / 2]

// Returns where the sum is for the band that has some start and class of width.
inline fn sum_at(start: i32, class: Class) -> i32 {
  (((start >> 2) - frame_size / 2) >> class) & (frame_size / 2 - 1)
}

simd fn add_squares(values: [i32; frame_size], edit sums: Sums) {
  for at in 0..frame_size by 2 * lanes {
    fours =
      rows.pair_sums(squares_of(rows.load(values, at)), squares_of(rows.load(values, at + lanes)))
    for k in 0..8 { sums[at / 4 + k] = fours[k] }
  }

  for at in 0..sums.size - 32 by 16 {
    var a: Squares = [0; 8], b: Squares = [0; 8]
    for k in 0..8 { (a[k], b[k]) = (sums[at + k], sums[at + 8 + k]) }
    pairs = rows.pair_sums(a, b)
    for k in 0..8 { sums[sums.size / 2 + at / 2 + k] = pairs[k] }
  }
}

// Returns the sum of squares of each two values.
inline fn squares_of(row: Row) -> Squares {
  var squares: Squares = [0; 8]
  for k in 0..8 {
    squares[k] = rows.square(row[2 * k]) + rows.square(row[2 * k + 1])
  }

  squares
}

// Returns the level of each band of a block, as quantiser.energy_of has it before it's rounded.
inline fn levels_of(sums: Sums, blocks: Blocks, block: Int) -> PerBand {
  var levels: PerBand = [0; padded_bands]
  for at in 0..blocks.bands by lanes {
    places = rows.row_by(
      k => sum_at(
        i32(block * frame_size / max_blocks) + blocks.starts[at + k],
        blocks.classes[at + k],
      )
    )
    var squares = [u64(0); lanes]
    for k in 0..lanes { squares[k] = sums[places[k]] }
    row = quantiser.levels_of(squares)
    rows.store(edit levels, at, rows.row_by(k => if i32(k) < i32(blocks.bands - at) {
      row[k]
    } else {
      0
    }))
  }

  levels
}

// The gamma codes of a block's energies in one channel.
data Codes { bits: PerBand, sizes: PerBand }

// Replaces the energies of a channel's last block with those of the next, and returns the codes.
inline fn next_energies(
  levels: PerBand,
  blocks: Blocks,
  is_first: Bool,
  edit energies: PaddedEnergies,
) -> Codes {
  var codes = Codes { bits: [0; padded_bands], sizes: [0; padded_bands] }
  var below: [Byte; lanes] = [0; lanes]
  for at in 0..padded_bands by lanes {
    row = rows.of<Byte>(0, k => levels[at + k] >> log_steps.trailing_zeros())
    shifted = rows.of<Byte>(0, k => if k == 0 { below[lanes - 1] } else { row[k - 1] })
    before = if is_first { shifted } else { rows.of<Byte>(0, k => energies[at + k]) }
    for k in 0..lanes { energies[at + k] = u8(row[k]) }
    below = row
    for k in 0..lanes {
      change = row[k] - before[k]
      number = if change > 0 { 2 * change } else { 1 - 2 * change }
      low_width = i32(31 - u32(number).leading_zeros())
      code = (2 * (number ^ (i32(1) << low_width)) + 1) << low_width
      is_band = i32(at + k) < i32(blocks.bands)
      codes.bits[at + k] = if is_band { code } else { 0 }
      codes.sizes[at + k] = if is_band { 2 * low_width + 1 } else { 0 }
    }
  }

  codes
}

// A demand in 16 bits, as its class of width and its priority above the lowest cutoff.
pub type PackedDemand = u16
const priority_bits = 13
pub const packed_demand_count = slots.class_count << priority_bits

pub fn unpack(demand: Int) -> Demand {
  require 0 <= demand < packed_demand_count

  Demand {
    width: 4 << (demand >> priority_bits),
    priority: i32(demand % (1 << priority_bits) + lowest_cutoff),
  }
}

pub type Surveyor { hearings: Hearings, sums: [Sums; max_channels] }

pub inline fn Surveyor.new(hearings: Hearings) -> Surveyor {
  Surveyor { hearings, sums: [[0; frame_size / 2]; max_channels] }
}

// Lists the demands of a frame whose channels are already coupled if they're to be. Returns how
// many bits it needs even if none of them is met.
pub simd fn Surveyor.survey(
  edit self,
  frame: Frame,
  coupling: Coupling,
  edit demands: List<PackedDemand>,
) -> Int {
  simd512.enable()
  simd.enable_gathers()
  blocks = slots.blocks_of(frame.layout.window)
  var sizes: Row = [0; lanes]
  for channel in 0..frame.channels {
    add_squares(frame.values[channel], edit @sums[channel])
    var energies: PaddedEnergies = [0; padded_bands], packed = [u16(0); padded_bands]
    for block in 0..blocks.count {
      codes =
        next_energies(levels_of(@sums[channel], blocks, block), blocks, block == 0, edit energies)
      for at in 0..padded_bands by lanes { sizes = rows.sum(sizes, rows.load(codes.sizes, at)) }
      priorities = @hearings.priorities(frame.layout.window, energies)
      for at in 0..padded_bands {
        packed[at] =
          u16((blocks.classes[at] << priority_bits) | max(priorities[at] - lowest_cutoff, 0))
      }

      demands.extend(packed[..blocks.bands])
    }
  }

  mode_of(frame, coupling).1 + sizes.sum()
}

// Returns the bits that come before a frame's blocks, and how many there are.
fn mode_of(frame: Frame, coupling: Coupling) -> (List<u8>, Int) {
  var output = low_bits.Writer.new()
  frames.write_mode(frame, coupling, edit output)
  count = 8 * output.out.size + output.pending
  (output.finish(), count)
}

// A change takes at most 13 bits. A band's energy is one, and its pan may take two. Its details
// take fewer than 64 bits, and a write needs 8 spare bytes.
const max_frame_bytes = 2 + (bands.max_bands * 2 * 13 + max_slots * (13 + 64)) / 8 + 8

pub type Writer {
  hearings: Hearings,
  cutoff: Cutoff,
  sums: [Sums; max_channels],
  codes: [Codes; max_blocks * max_channels],
  choices: [i32; max_slots],
  levels: [i32; max_slots],
  details: [u64; max_slots],
  targets: Numbers,
  shapes: Numbers,
  search: PulseSearch,
  bytes: [u8; max_frame_bytes],
}

pub inline fn Writer.new(hearings: Hearings, cutoff: Cutoff) -> Writer {
  Writer {
    hearings,
    cutoff,
    sums: [[0; frame_size / 2]; max_channels],
    codes: [Codes { bits: [0; padded_bands], sizes: [0; padded_bands] }; max_blocks * max_channels],
    choices: [0; max_slots],
    levels: [0; max_slots],
    details: [0; max_slots],
    targets: [[0; lanes]; max_width],
    shapes: [[0; lanes]; max_width],
    search: PulseSearch.new(),
    bytes: [0; max_frame_bytes],
  }
}

// Adds a frame to a run. Its channels are already coupled if they're to be.
pub fn Writer.encode(edit self, frame: Frame, coupling: Coupling, edit run: Run) {
  @plan(frame)
  places = slots.places_of(frame.layout.window, frame.channels)
  for first in 0..places.count by lanes { @quantise_row(frame, places, first) }
  size = @write(frame, coupling)
  run.add(@bytes[..size])
}

// Works out the energies' codes, and each slot's level and choice of fields.
simd fn Writer.plan(edit self, frame: Frame) {
  simd512.enable()
  simd.enable_gathers()
  blocks = slots.blocks_of(frame.layout.window)
  @choices.fill(0)
  for channel in 0..frame.channels {
    add_squares(frame.values[channel], edit @sums[channel])
    var energies: PaddedEnergies = [0; padded_bands]
    for block in 0..blocks.count {
      levels = levels_of(@sums[channel], blocks, block)
      var slot = block * frame.channels + channel
      @codes[slot] = next_energies(levels, blocks, block == 0, edit energies)
      choices = blocks.choose_fields(@hearings.priorities(frame.layout.window, energies), @cutoff)
      for at in 0..blocks.bands {
        (@choices[slot], @levels[slot]) = (choices[at], levels[at])
        slot += blocks.count * frame.channels
      }
    }
  }
}

simd fn Writer.quantise_row(edit self, frame: Frame, places: slots.Places, first: Int) {
  require 0 <= first <= max_slots - lanes

  simd512.enable()
  simd.enable_gathers()
  var heads = [u32(0); lanes], widest: i32 = 0
  for k in 0..lanes { heads[k] = slots.all_heads[@choices[first + k]] }
  starts = rows.row_by(k => places.starts[first + k])
  widths = rows.row_by(k => places.widths[first + k])
  pulses = rows.row_by(k => head_byte(heads[k], 0))
  for k in 0..lanes {
    widest = max(widest, if pulses[k] > 0 { widths[k] } else { 0 })
  }

  if widest == 0 {
    @details[first..first + lanes].fill(0)
    return
  }

  edit targets = @targets[..widest]
  load_targets(frame, starts, widths, edit targets)
  @search.find(targets, widths, pulses, edit @shapes)
  shapes = @shapes[..widest]
  fine_bits = rows.of<FineBits>(0, k => head_byte(heads[k], 1))
  noise_bits = rows.of<NoiseBits>(0, k => head_byte(heads[k], 2))
  var noise: [Byte; lanes] = [0; lanes]
  if rows.lanes_where(k => noise_bits[k] > 0) != 0 { noise = noise_of(targets, shapes) }

  indexes = pulse_search.indexes_of(shapes, widths, are_narrow(pulses, widths))
  lows = rows.of<u32>(0, k => {
    fine = ((@levels[first + k] & (log_steps - 1)) << fine_bits[k]) >> log_steps.trailing_zeros()
    u32(fine | if noise_bits[k] > 0 { noise[k] << fine_bits[k] } else { 0 })
  })

  highs = rows.of<Index>(0, k => u64(indexes[k]))
  for k in 0..lanes {
    @details[first + k] = u64(lows[k]) | (highs[k] << (fine_bits[k] + noise_bits[k]))
  }
}

type Index = u64 where it < 1 << pyramid.max_index_bits

// For each class of width, this is the most pulses that a narrow shape has.
const narrow_limits: Row = rows.row_by(class => {
  if class < slots.class_count {
    i32(
      (narrow_pulses + 1).partition_point(
        pulses => pyramid.shape_count(4 << class, pulses) < 1 << 32
      ) - 1
    )
  } else {
    0
  }
})

inline fn are_narrow(pulses: Row, widths: Row) -> Bool {
  limits = rows.row_by(k => narrow_limits[(29 - u32(widths[k]).leading_zeros()) & 15])
  rows.lanes_where(k => pulses[k] > limits[k]) == 0
}

// Sets row n to each band's coefficient that's followed by n more, or to 0 if it's too narrow.
inline fn load_targets(frame: Frame, starts: Row, widths: Row, edit targets: [Row]) {
  for group in 0..targets.size / 4 {
    skipped = rows.row_by(k => widths[k] - i32(4 * group + 4))
    var places = [u8(0); lanes], by_band = [[i32(0); lanes]; 4]
    for k in 0..lanes { places[k] = u8((starts[k] + max(skipped[k], 0)) >> 2) }
    for k in 0..lanes {
      values = frame.values[slots.channel_of(k, frame.channels)]
      for at in 0..4 {
        by_band[k / 4][k % 4 * 4 + at] = values[4 * Int(places[k]) + at]
      }
    }

    four = rows.unzip_four(by_band)
    for at in 0..4 {
      targets[4 * group + 3 - at] = rows.row_by(k => if skipped[k] >= 0 { four[at][k] } else { 0 })
    }
  }
}

// Returns how many eighths of each band's energy lie between its pulses, to the nearest, up to 7.
inline fn noise_of(targets: [Row], shapes: [Row]) -> [Byte; lanes] {
  require shapes.size == targets.size

  var squares = [u64(0); lanes], missed = [u64(0); lanes]
  for n, row in targets {
    between = rows.row_by(k => if shapes[n][k] == 0 { row[k] } else { 0 })
    for k in 0..lanes {
      squares[k] += rows.square(row[k])
      missed[k] += rows.square(between[k])
    }
  }

  (whole, part) = (rows.of<Power>(0, k => squares[k]), rows.of<Power>(0, k => missed[k]))
  rounded = rows.of<u64>(0, k => all_noise * part[k] + (whole[k] >> 1))
  var eighths = [u64(0); lanes], limits = [u64(0); lanes]
  for count in 1..all_noise {
    for k in 0..lanes {
      limits[k] += whole[k]
      eighths[k] = if rounded[k] >= limits[k] { u64(count) } else { eighths[k] }
    }
  }

  rows.of<Byte>(0, k => i32(eighths[k]))
}

// Even a whole frame's sum of squares fits this.
type Power = u64 where it < 1 << 58

// Packs the frame into `bytes`, and returns its size.
simd fn Writer.write(edit self, frame: Frame, coupling: Coupling) -> Size {
  blocks = slots.blocks_of(frame.layout.window)
  streams = blocks.count * frame.channels
  (mode, mode_bits) = mode_of(frame, coupling)
  var at = mode_bits / 8, count = mode_bits % 8
  @bytes[..at].copy_from(mode[..at])
  var word = if count > 0 { u64(mode[at]) } else { 0 }
  for stream, codes in @codes[..streams] {
    for group in 0..blocks.bands by 4 {
      for band in group..group + 4 {
        word |= u64(codes.bits[band]) << count
        count += codes.sizes[band]
      }

      low_bits.flush_bytes(edit @bytes, edit at, edit word, edit count)
    }

    for band in 0..blocks.bands {
      slot = band * streams + stream
      var details = @details[slot], size = Int(all_fields[@choices[slot]].size)
      if size > 56 {
        low_bits.add_bits(edit word, edit count, details, 32)
        low_bits.flush_bytes(edit @bytes, edit at, edit word, edit count)
        (details, size) = (details >> 32, size - 32)
      }

      word |= details << count
      count += size
      low_bits.flush_bytes(edit @bytes, edit at, edit word, edit count)
    }
  }

  @bytes[at] = u8(word)
  at + Int(count > 0)
}
