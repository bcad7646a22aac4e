// Compresses a loop, in two passes.
//
// The first pass finds what every band would cost at any cutoff, which needs only its energy. The
// second codes the frames at the lowest cutoff that fits. One cutoff serves the whole loop, so its
// quality is steady, and busy moments get more bits than calm ones.

import parallel
import ./attacks
import ./clip
import ./frames { Demand, Settings }
import ./layout { Window }
import ./masking { Cutoff }
import ./sound { Sound }
import ./steady

// Kilobits a second, for each channel.
pub type BitRate = Int where 1 <= it <= 0xffff

// Even the bands' energies don't fit in the bit rate. They would in `needed`.
pub data BitRateTooLow { needed: Int }

BitRateTooLow is Shown {
  fn text(self) -> Text {
    "this sound needs at least {@needed} kbit/s for each channel"
  }
}

pub fn encode(input: Sound, bit_rate: BitRate) -> List<u8> fails BitRateTooLow {
  tested claim if succeeds { clip.has_length(result, input.samples.size / input.channels) }

  length = input.length()
  windows = attacks.choose_windows(input)
  surveys = in_jobs(windows.size, (first, end) => survey(input, windows, first, end))
  fixed_bits = 8 * clip.overhead(length) + surveys.sum(part => part.fixed_bits)
  allowed = allowed_size(input, bit_rate)
  if fixed_bits > 8 * allowed {
    fail BitRateTooLow { needed: rate_for_size(input, fixed_bits.ceil_div(8)) }
  }

  cutoff = lowest_cutoff_within(8 * allowed - fixed_bits, tally(surveys))
  settings = Settings { sample_rate: input.sample_rate, channels: input.channels, cutoff }
  var encoded = List<List<u8>>()
  encoded.reserve_exact(windows.size)
  parts = in_jobs(windows.size, (first, end) => write(input, windows, settings, first, end))
  for part in take parts { encoded.append(part) }
  file = clip.pack(length, settings, encoded)
  if file.size > allowed { panic("the frames are no larger than their survey foretold") }
  file
}

// Shares a loop's frames among the cores, in runs. A run also has to fold the frame before it.
inline fn in_jobs<T>(frame_count: Size, job: pure fn(Int, Int) -> T) -> List<T> {
  size = (frame_count / 32).clamp(4, 64)
  parallel.filled_by(frame_count.ceil_div(size), at => {
    job(at * size, min((at + 1) * size, frame_count))
  })
}

// What some frames ask for, and the bits that they need even if they get none of it.
data Survey { fixed_bits: Int = 0, demands: List<Demand> = [] }

fn survey(input: Sound, windows: [Window], first: Int, end: Int) -> Survey {
  var result = Survey {}
  steady.analyse_each(input, windows, first, end, (_, edit coefficients) => {
    // Up to seven bits may pad a frame to a whole byte.
    result.fixed_bits += frames.survey(coefficients, input.sample_rate, edit result.demands) + 7
  })

  result
}

fn write(
  input: Sound,
  windows: [Window],
  settings: Settings,
  first: Int,
  end: Int,
) -> List<List<u8>> {
  var encoded = List<List<u8>>()
  steady.analyse_each(input, windows, first, end, (_, edit coefficients) => {
    encoded.push(frames.encode(coefficients, settings))
  })

  encoded
}

// Returns each demand with how often it's made.
fn tally(surveys: [Survey]) -> List<(Demand, Int)> {
  var counts = Map<(Int, Int), Int>()
  for part in surveys {
    for demand in part.demands { counts.increment((demand.width, demand.priority)) }
  }

  counts.map((key, count) => (Demand { width: key.0, priority: key.1 }, count))
}

// A loop counts as lasting at least a tenth of a second, which leaves room for its header.
fn allowed_size(input: Sound, bit_rate: BitRate) -> Int {
  bit_rate * bytes_per_kilobit * charged_tenths(input) / (10 * input.sample_rate)
}

fn rate_for_size(input: Sound, size: Int) -> Int {
  scaled = i128(size) * 10 * input.sample_rate
  Int((scaled - 1) / (bytes_per_kilobit * charged_tenths(input)) + 1)
}

const bytes_per_kilobit = 125

// Returns the samples that a bit rate pays for, in tenths.
fn charged_tenths(input: Sound) -> Int {
  input.channels * max(10 * input.length(), input.sample_rate)
}

fn lowest_cutoff_within(bits: Int, demands: [(Demand, Int)]) -> Cutoff {
  var low: Cutoff = masking.lowest_cutoff, high: Cutoff = masking.highest_cutoff
  while low < high {
    middle = (low + high) >> 1
    if demands.sum(((demand, count)) => count * demand.plan(middle).bits()) <= bits {
      high = middle
    } else {
      low = middle + 1
    }
  }

  high
}
