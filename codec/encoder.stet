// Compresses a loop, in two passes.
//
// The first pass finds what every band would cost at any cutoff, which needs only its energy. The
// second codes the frames at the lowest cutoff that fits. One cutoff serves the whole loop, so its
// quality is steady, and busy moments get more bits than calm ones.

import ./attacks
import ./clip
import ./frames { Demand, Settings }
import ./masking { Cutoff }
import ./sound { Sound }
import ./steady

// Kilobits a second, for each channel.
pub type BitRate = Int where 1 <= it <= 0xffff

// Even the bands' energies don't fit in the bit rate. They would in `needed`.
pub data BitRateTooLow { needed: Int }

BitRateTooLow is Shown {
  fn text(self) -> Text {
    "this sound needs at least {@needed} kbit/s for each channel"
  }
}

pub fn encode(input: Sound, bit_rate: BitRate) -> List<u8> fails BitRateTooLow {
  claim if succeeds { clip.has_length(result, input.samples.size / input.channels) }

  length = input.length()
  windows = attacks.choose_windows(input)
  var demands = List<Demand>(), fixed_bits = 8 * clip.overhead(length)
  steady.analyse_each(input, windows, 0, windows.size, (_, edit coefficients) => {
    // Up to seven bits may pad a frame to a whole byte.
    fixed_bits += frames.survey(coefficients, input.sample_rate, edit demands) + 7
  })

  allowed = allowed_size(input, bit_rate)
  if fixed_bits > 8 * allowed {
    fail BitRateTooLow { needed: rate_for_size(input, fixed_bits.ceil_div(8)) }
  }

  cutoff = lowest_cutoff_within(8 * allowed - fixed_bits, demands)
  settings = Settings { sample_rate: input.sample_rate, channels: input.channels, cutoff }
  var encoded = List<List<u8>>()
  steady.analyse_each(input, windows, 0, windows.size, (_, edit coefficients) => {
    encoded.push(frames.encode(coefficients, settings))
  })

  file = clip.pack(length, settings, encoded)
  if file.size > allowed { panic("the frames are no larger than their survey foretold") }
  file
}

// A loop counts as lasting at least a tenth of a second, which leaves room for its header.
fn allowed_size(input: Sound, bit_rate: BitRate) -> Int {
  bit_rate * bytes_per_kilobit * charged_tenths(input) / (10 * input.sample_rate)
}

fn rate_for_size(input: Sound, size: Int) -> Int {
  scaled = i128(size) * 10 * input.sample_rate
  Int((scaled - 1) / (bytes_per_kilobit * charged_tenths(input)) + 1)
}

const bytes_per_kilobit = 125

// Returns the samples that a bit rate pays for, in tenths.
fn charged_tenths(input: Sound) -> Int {
  input.channels * max(10 * input.length(), input.sample_rate)
}

fn lowest_cutoff_within(bits: Int, demands: [Demand]) -> Cutoff {
  var low: Cutoff = masking.lowest_cutoff, high: Cutoff = masking.highest_cutoff
  while low < high {
    middle = (low + high) >> 1
    if demands.sum(demand => demand.plan(middle).bits()) <= bits {
      high = middle
    } else {
      low = middle + 1
    }
  }

  high
}
