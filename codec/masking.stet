// The masking model, which says how badly each band needs bits.
//
// It only looks at the bands' stored energies, so the decoder runs it too, and a file doesn't have
// to say where its bits went. That makes every number here part of the file format.

import ./bands { BandCount, Bands, max_bands }
import ./fixed { log_steps }
import ./pyramid { Width }
import ./rows { lanes }
import ./sound { SampleRate }

// A band's sum of squares is about 2^energy, in steps of a 16-bit sample. 0 stands for silence.
pub const max_energy = 43
pub type Energy = Int where 0 <= it <= max_energy

// Levels and priorities are logarithms of power, so log_steps of them make 3 dB. Pitch is in
// sixteenths of a Bark, which is the width of one of the ear's critical bands.
const upward_slope = 16    // Masking falls by 12 dB for each Bark above a sound,
const downward_slope = 32  // and by 24 dB for each Bark below it.

pub type Priority = i32 where -1 << 24 <= it <= 1 << 24

const log_widths = List.filled_by(pyramid.max_width, below => u16(fixed.log(below + 1)))

// A number for each band of a block, padded to whole rows.
pub const padded_bands = (max_bands + lanes - 1) / lanes * lanes
pub type PerBand = [i32; padded_bands]
pub type PaddedEnergies = [u8; padded_bands]
pub type Priorities = [Priority; padded_bands]

// How the ear treats each band of one kind of block.
pub type Hearing {
  count: BandCount,
  log_widths: [u16; padded_bands],
  pitches: [u16; padded_bands],
  quiets: [u16; padded_bands],
  breadths: [u16; padded_bands],
}

// The padding counts as this wide, which puts it too far below any band to mask it.
const padding_log_width = 0xffff
const inaudible = -1 << 20

pub fn Hearing.new(bands: Bands, sample_rate: SampleRate) -> Hearing {
  var hearing = Hearing {
    count: bands.all().size,
    log_widths: [padding_log_width; padded_bands],
    pitches: [0; padded_bands],
    quiets: [0; padded_bands],
    breadths: [0; padded_bands],
  }

  for at, band in bands.all() {
    ear = Ear.at((band.start + band.end()) * sample_rate / (4 * bands.block_size))
    hearing.log_widths[at] = log_widths[band.width - 1]
    hearing.pitches[at] = ear.pitch
    hearing.quiets[at] = ear.quiet
    hearing.breadths[at] = ear.breadth
  }

  hearing
}

// Returns a priority for each band of a block of any size.
pub fn priorities(
  bands: Bands,
  energies: [Energy; max_bands],
  sample_rate: SampleRate,
) -> Priorities {
  var padded: PaddedEnergies = [0; padded_bands]
  for at, energy in energies { padded[at] = u8(energy) }
  Hearing(bands, sample_rate).priorities(padded)
}

// Returns a priority for each band. Its error should be smaller by 3 dB for every log_steps.
//
// A mask spreads along a straight slope in pitch. So if the levels are tilted by that slope, the
// mask from either side is a running maximum.
pub inline fn Hearing.priorities(self, energies: PaddedEnergies) -> Priorities {
  if @count <= lanes { @rank<1>(energies) } else { @rank<padded_bands / lanes>(energies) }
}

// Levels come from energies and 16-bit tables, which bounds them even once they're tilted.
type Level = i32 where -1 << 16 <= it <= 1 << 16
type Tilted = i32 where -1 << 22 <= it <= 1 << 22

inline fn Hearing.rank<row_count>(self, energies: PaddedEnergies) -> Priorities {
  var levels: [[Level; lanes]; row_count] = [[0; lanes]; row_count]
  var from_below: [[Tilted; lanes]; row_count] = [[0; lanes]; row_count]
  var highest: [Tilted; lanes] = [inaudible; lanes], result: Priorities = [0; padded_bands]
  for row in 0..row_count {
    at = row * lanes
    levels[row] = rows.of<Level>(0, k => i32(energies[at + k]) * log_steps - @log_widths[at + k])
    tilted = rows.of<Tilted>(0, k => levels[row][k] + upward_slope * i32(@pitches[at + k]))
    running = running_max(tilted, 1)
    highest = rows.of<Tilted>(0, k => max(running[k], highest[lanes - 1]))
    from_below[row] = highest
  }

  highest = [inaudible; lanes]
  for back in 0..row_count {
    row = row_count - 1 - back
    at = row * lanes
    tilted = rows.of<Tilted>(0, k => levels[row][k] - downward_slope * i32(@pitches[at + k]))
    running = running_max(tilted, -1)
    highest = rows.of<Tilted>(0, k => max(running[k], highest[0]))

    // A mask only counts for three quarters, since errors in loud sounds are noticed more. And
    // where a critical band has many coefficients, each of them matters less.
    for k in 0..lanes {
      pitch = i32(@pitches[at + k])
      spread = max(from_below[row][k] - upward_slope * pitch, highest[k] + downward_slope * pitch)
      mask = max(spread, i32(@quiets[at + k]))
      result[at + k] = levels[row][k] - ((mask + mask + mask) >> 2) - i32(@breadths[at + k])
    }
  }

  result
}

// Gives each lane the maximum of those up to it, or with a step of -1, of those from it on.
inline fn running_max(row: [Tilted; lanes], step: Int) -> [Tilted; lanes] {
  max_with(max_with(max_with(max_with(row, step), 2 * step), 4 * step), 8 * step)
}

inline fn max_with(row: [Tilted; lanes], back: Int) -> [Tilted; lanes] {
  shifted = rows.of<Tilted>(0, k => row[(k - back).clamp(0, lanes - 1)])
  rows.of<Tilted>(0, k => max(row[k], shifted[k]))
}

// Bands whose priority is no higher than a loop's cutoff get no bits. At the highest, none do.
pub type Cutoff = Int where lowest_cutoff <= it <= highest_cutoff
pub const lowest_cutoff = -4096
pub const highest_cutoff = 4096

// A boost lowers one frame's cutoff by some steps of 3 dB, so that it's coded more finely. Even the
// largest leaves the highest cutoff above every band, so a loop that fits can fit with any boosts.
const boost_steps: [u8; 16] = [0, 1, 2, 3, 4, 6, 8, 10, 13, 16, 20, 25, 31, 38, 45, 53]
pub const max_boost = boost_steps.size - 1
pub type Boost = Int where 0 <= it <= max_boost

pub fn boosted(cutoff: Cutoff, boost: Boost) -> Cutoff {
  max(cutoff - Int(boost_steps[boost]) * log_steps, lowest_cutoff)
}

// Returns the bits that a band deserves. One more for each coefficient lowers its error by 6 dB.
pub fn deserved_bits(width: Width, priority: Priority, cutoff: Cutoff) -> Size {
  width * max(Int(priority) - cutoff, 0) / (2 * log_steps)
}

// How the ear treats one frequency. `quiet` is the faintest level that it hears, and `breadth` is
// the logarithm of its critical band's width, relative to the narrowest.
data Ear { pitch: u16, quiet: u16, breadth: u16 }

// The table stops at 24 kHz, since nothing above that is heard either.
const hertz_step = 25
const highest_hertz = 24_000

const ears_by_step =
  List.filled_by(highest_hertz / hertz_step + 1, step => model_ear(step * hertz_step))

fn Ear.at(hertz: Size) -> Ear { ears_by_step[min(hertz / hertz_step, ears_by_step.size - 1)] }

// Pitch follows Traunmüller's formula, 26.81 f / (1960 + f), and breadth follows from its slope.
// The threshold is the treble term of Terhardt's, which is kHz⁴ / 1000 dB above one sample step.
fn model_ear(hertz: Int) -> Ear {
  require 0 <= hertz <= highest_hertz

  Ear {
    pitch: u16(429 * hertz / (1960 + hertz)),
    quiet: u16((hertz / 100).pow(4) * log_steps / 30_000_000),
    breadth: u16(2 * (fixed.log(1960 + hertz) - fixed.log(1960))),
  }
}
