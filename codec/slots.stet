// How the bands of a full frame are laid out, so that they can be coded 16 at a time.
//
// A frame has a slot for each band of each block and channel. They're in order of band, then block,
// then channel, so a row of slots has bands of about the same width. Every width is a power of two.

import ./bands { BandCount, Bands }
import ./dct
import ./layout { FrameLayout, Window, frame_size }
import ./masking { Cutoff, PaddedEnergies, Hearing, PerBand, Priorities, padded_bands }
import ./pyramid
import ./quantiser { Plan }
import ./rows { Byte }
import ./sound { Channels, SampleRate }
import ./tables

// That's for ten bands, in eight short blocks of two channels.
pub const max_slots = 160

// Where each slot's band is in its channel. The slots that pad the last row are silent, and lie on
// the frame's first band.
pub data Places {
  count: Size where it <= max_slots,
  starts: [SlotStart; max_slots],
  widths: [SlotWidth; max_slots],
}

type SlotStart = u16 where it < frame_size
type SlotWidth = u8 where it <= pyramid.max_width

const all_places = [[place(:long, 1), place(:long, 2)], [place(:short, 1), place(:short, 2)]]

pub inline fn places_of(window: Window, channels: Channels) -> read Places {
  all_places[Int(window)][channels - 1]
}

fn place(window: Window, channels: Channels) -> Places {
  blocks = FrameLayout { size: frame_size, window }.block_count()
  var places = Places { count: 0, starts: [0; max_slots], widths: [4; max_slots] }
  for band in Bands(frame_size / blocks, window).all() {
    for block in 0..blocks {
      for _ in 0..channels {
        places.starts[places.count] = u16(block * frame_size / blocks + band.start)
        places.widths[places.count] = u8(band.width)
        places.count += 1
      }
    }
  }

  places
}

// Returns the channel of a lane in any row of slots.
pub inline fn channel_of(lane: Int, channels: Channels) -> Int { (lane & 1) & Int(channels == 2) }

// The blocks of a frame that has some window, and the bands of each. A width is 4 × 2^class.
pub data Blocks {
  count: Int where 1 <= it <= layout.max_blocks,
  bands: BandCount,
  starts: PerBand,
  classes: [Class; padded_bands],
} where bands > 0 and count * bands * sound.max_channels <= max_slots

pub const class_count = 5
pub type Class = i32 where 0 <= it < class_count

const all_blocks = [divide(:long), divide(:short)]

pub inline fn blocks_of(window: Window) -> read Blocks { all_blocks[Int(window)] }

fn divide(window: Window) -> Blocks {
  count = FrameLayout { size: frame_size, window }.block_count()
  var starts: PerBand = [0; padded_bands], classes: [Class; padded_bands] = [0; padded_bands]
  block = Bands(frame_size / count, window)
  for at, band in block.all() {
    (starts[at], classes[at]) = (i32(band.start), i32(band.width.trailing_zeros() - 2))
  }

  Blocks { count, bands: block.all().size, starts, classes }
}

// How the ear treats the bands of both kinds of block.
pub type Hearings { by_window: [Hearing; 2] }

pub fn Hearings.new(sample_rate: SampleRate) -> Hearings {
  long = Hearing(Bands(dct.long_size, :long), sample_rate)
  Hearings { by_window: [long, Hearing(Bands(dct.short_size, :short), sample_rate)] }
}

// A silent band gets the lowest priority, which never deserves a bit.
pub inline fn Hearings.priorities(self, window: Window, energies: PaddedEnergies) -> Priorities {
  var priorities = @by_window[Int(window)].priorities(energies)
  for at in 0..padded_bands {
    priorities[at] = if energies[at] == 0 { masking.lowest_cutoff } else { priorities[at] }
  }

  priorities
}

// A plan, in the form that's quickest to use. A band's details are its fine energy, its noise and
// its index, which take `size` bits in all. Details above `most` have an impossible index.
pub data Fields { most: u64, head: u32, size: u8 where it < 64 }

// A head has a byte each for a band's pulses, its fine bits, its noise bits and its energy.
pub inline fn head_byte(head: u32, byte: Int) -> Byte { i32(u8.wrap(head >> (8 * byte))) }

const plans_per_class = quantiser.max_bits + 1

pub const all_fields: [Fields; class_count * plans_per_class] =
  tables.filled_by(at => fields_of(4 << (at / plans_per_class), at % plans_per_class))

pub const all_heads: [u32; class_count * plans_per_class] =
  tables.filled_by(at => all_fields[at].head)

fn fields_of(width: pyramid.Width, bits: Size) -> Fields {
  plan = Plan.within(bits, width)
  Fields {
    most: (u64(pyramid.shape_count(width, plan.pulses)) << (plan.fine_bits + plan.noise_bits)) - 1,
    head: u32(plan.pulses) | (u32(plan.fine_bits) << 8) | (u32(plan.noise_bits) << 16),
    size: u8(plan.bits()),
  }
}

// Returns each band's place in all_fields, by the rule of masking.deserved_bits.
pub inline fn Blocks.choose_fields(self, priorities: Priorities, cutoff: Cutoff) -> PerBand {
  var choices: PerBand = [0; padded_bands]
  for at in 0..padded_bands {
    bits = max(priorities[at] - i32(cutoff), 0) >> (5 - @classes[at])
    choices[at] = @classes[at] * plans_per_class + min(bits, quantiser.max_bits)
  }

  choices
}
