// The masking model, which says how badly each band needs bits.
//
// It only looks at the bands' stored energies, so the decoder runs it too, and a file doesn't have
// to say where its bits went. That makes every number here part of the file format.

import ./bands { Bands, max_bands }
import ./fixed { log_steps }
import ./pyramid { Width }
import ../../codec/sound { SampleRate }

// A band's sum of squares is about 2^energy, in steps of a 16-bit sample. 0 stands for silence.
pub const max_energy = 43
pub type Energy = Int where 0 <= it <= max_energy

// Levels and priorities are logarithms of power, so log_steps of them make 3 dB. Pitch is in
// sixteenths of a Bark, which is the width of one of the ear's critical bands.
const upward_slope = 16    // Masking falls by 12 dB for each Bark above a sound,
const downward_slope = 32  // and by 24 dB for each Bark below it.

type Level = Int where -1 << 16 <= it <= max_energy * log_steps
pub type Priority = Int where -1 << 18 <= it <= 1 << 18

const log_widths = List.filled_by(pyramid.max_width, below => u16(fixed.log(below + 1)))

// Returns a priority for each band. Its error should be smaller by 3 dB for every log_steps.
pub fn priorities(
  bands: Bands,
  energies: [Energy],
  sample_rate: SampleRate,
) -> [Priority; max_bands] {
  require energies.size == bands.all().size

  var ears = [Ear { pitch: 0, quiet: 0, breadth: 0 }; max_bands]
  var levels: [Level; max_bands] = [0; max_bands], masks: [Level; max_bands] = [0; max_bands]
  for at, band in bands.all() {
    ears[at] = Ear.at((band.start + band.end()) * sample_rate / (4 * bands.block_size))
    levels[at] = energies[at] * log_steps - log_widths[band.width - 1]
    masks[at] = levels[at]
    if at > 0 {
      spread = masks[at - 1] - upward_slope * ears[at].distance(ears[at - 1])
      masks[at] = max(masks[at], spread)
    }
  }

  for at in reverse 1..energies.size {
    spread = masks[at] - downward_slope * ears[at].distance(ears[at - 1])
    masks[at - 1] = max(masks[at - 1], spread)
  }

  // A mask only counts for three quarters, since errors in loud sounds are noticed more. And where
  // a critical band has many coefficients, each of them matters less.
  var result: [Priority; max_bands] = [0; max_bands]
  for at in 0..energies.size {
    result[at] = levels[at] - 3 * max(masks[at], Int(ears[at].quiet)) / 4 - ears[at].breadth
  }

  result
}

// Bands whose priority is no higher than a loop's cutoff get no bits. At the highest, none do.
pub type Cutoff = Int where lowest_cutoff <= it <= highest_cutoff
pub const lowest_cutoff = -4096
pub const highest_cutoff = 4096

// A boost lowers one frame's cutoff by some steps of 3 dB.
const boost_steps = [0, 1, 2, 3, 4, 6, 8, 10, 13, 16, 20, 25, 31, 38, 45, 53]
pub const max_boost = 15

pub fn boosted(cutoff: Cutoff, boost: Int) -> Cutoff {
  max(cutoff - boost_steps[boost] * log_steps, lowest_cutoff)
}

// Returns the bits that a band deserves. One more for each coefficient lowers its error by 6 dB.
pub fn deserved_bits(width: Width, priority: Priority, cutoff: Cutoff) -> Size {
  width * max(priority - cutoff, 0) / (2 * log_steps)
}

// How the ear treats one frequency. `quiet` is the faintest level that it hears, and `breadth` is
// the logarithm of its critical band's width, relative to the narrowest.
data Ear { pitch: u16, quiet: u16, breadth: u16 }

// The table stops at 24 kHz, since nothing above that is heard either.
const hertz_step = 25
const ears_by_step = List.filled_by(24_000 / hertz_step + 1, step => model_ear(step * hertz_step))

fn Ear.distance(self, other: Ear) -> Int { (Int(@pitch) - other.pitch).abs() }

fn Ear.at(hertz: Size) -> Ear { ears_by_step[min(hertz / hertz_step, ears_by_step.size - 1)] }

// Pitch follows Traunmüller's formula, 26.81 f / (1960 + f), and breadth follows from its slope.
// The threshold is the treble term of Terhardt's, which is kHz⁴ / 1000 dB above one sample step.
fn model_ear(hertz: Int) -> Ear {
  Ear {
    pitch: u16(429 * hertz / (1960 + hertz)),
    quiet: u16((hertz / 100).pow(4) * log_steps / 30_000_000),
    breadth: u16(2 * (fixed.log(1960 + hertz) - fixed.log(1960))),
  }
}
