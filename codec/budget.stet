// Turns a bit rate into the bytes that a file may have, and back.

import ./sound { Sound }

// Kilobits a second, for each channel.
pub type BitRate = Int where 1 <= it <= 0xffff

// Even the bands' energies don't fit in the bit rate. They would in `needed`, but that may leave no
// bits for their shapes.
pub data BitRateTooLow { needed: Int }

BitRateTooLow is Shown {
  fn text(self) -> Text {
    "this sound needs at least {@needed} kbit/s for each channel, and may be only noise without more"
  }
}

// Whether a bit rate allows a file of some size. A loop counts as lasting at least a tenth of a
// second, which leaves room for its header.
pub spec fn fits(size: Int, input: Sound, bit_rate: Int) -> Bool {
  8 * size * input.sample_rate <= 1000 * bit_rate * input.samples.size
    or 8 * size <= 100 * bit_rate * input.channels
}

pub fn allowed_size(input: Sound, bit_rate: BitRate) -> Int {
  claim fits(result, input, bit_rate) and not fits(result + 1, input, bit_rate)

  bit_rate * bytes_per_kilobit * charged_tenths(input) / (10 * input.sample_rate)
}

// Returns the least bit rate that allows a file of some size.
pub fn rate_for_size(input: Sound, size: Int) -> Int {
  require size > 0

  claim fits(size, input, result) and not fits(size, input, result - 1)

  scaled = i128(size) * 10 * input.sample_rate
  Int((scaled - 1) / (bytes_per_kilobit * charged_tenths(input)) + 1)
}

const bytes_per_kilobit = 125

// Returns the samples that a bit rate pays for, in tenths.
fn charged_tenths(input: Sound) -> Int {
  input.channels * max(10 * input.length(), input.sample_rate)
}
