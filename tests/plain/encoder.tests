// Compresses a loop, in two passes.
//
// The first pass finds what every band would cost at any cutoff, which needs only its energy. The
// second codes the frames at the lowest cutoff that fits. One cutoff serves the whole loop, so its
// quality is steady, and busy moments get more bits than calm ones. Then the frames near the
// join are boosted, if they need to be.

import ./attacks
import ./clip
import ./frames { Demand, Settings }
import ./join
import ./lapped { Frame }
import ./masking { Cutoff }
import ./trimming
import ../../codec/sound { Sound }

// Kilobits a second, for each channel.
pub type BitRate = Int where 1 <= it <= 0xffff

// Even the bands' energies don't fit in the bit rate. They would in `needed`.
pub data BitRateTooLow { needed: Int }

BitRateTooLow is Shown {
  fn text(self) -> Text {
    "this sound needs at least {@needed} kbit/s for each channel, and may be only noise without more"
  }
}

pub fn encode(input: Sound, bit_rate: BitRate) -> List<u8> fails BitRateTooLow {
  length = input.length()
  windows = attacks.choose_windows(input)
  originals = List.filled_by(windows.size, frame => lapped.analyse(input, windows, frame))
  var demands = List.filled(windows.size, List<Demand>()), fixed_bits = 8 * clip.overhead(length)
  for index, frame in originals {
    // Up to seven bits may pad a frame to a whole byte.
    fixed_bits += frames.survey(frame, input.sample_rate, edit demands[index]) + 7
  }

  allowed = allowed_size(input, bit_rate)
  if fixed_bits > 8 * allowed {
    fail BitRateTooLow { needed: rate_for_size(input, fixed_bits.ceil_div(8)) }
  }

  task = Task { input, originals, demands, allowed, spare_bits: 8 * allowed - fixed_bits }
  first = task.draft(List.filled(windows.size, 0), none)
  var draft = copy first, best = copy first, least = 0, to_beat = Map<Int, Int>()
  while not join.is_harmful(input, draft.file, first.file) {
    next =
      join.next_boosts(input, originals, draft.file, draft.settings, draft.boosts, edit to_beat)
    if next == draft.boosts { return draft.file }
    roughness = join.roughness(input, draft.file, to_beat)
    if roughness < least { (best, least) = (draft, roughness) }
    draft = task.draft(next, draft.settings)
  }

  // One more step is tried for each frame by itself, for as long as that helps.
  loop {
    start = copy best
    for frame in join.near_frames(windows.size) {
      if start.boosts[frame] == masking.max_boost { continue }
      var boosts = copy start.boosts
      boosts[frame] += 1
      draft = task.draft(boosts, start.settings)
      if join.is_harmful(input, draft.file, first.file) { continue }
      if join.next_boosts(input, originals, draft.file, draft.settings, boosts, edit to_beat)
          == boosts {
        return draft.file
      }

      roughness = join.roughness(input, draft.file, to_beat)
      if roughness < least { (best, least) = (draft, roughness) }
    }

    if best.boosts == start.boosts { return best.file }
  }
}

data Task {
  input: Sound,
  originals: [Frame],
  demands: [List<Demand>],
  allowed: Int,
  spare_bits: Int,
}

data Draft { settings: Settings, boosts: List<Int>, file: List<u8> }

// Keeps an earlier draft's settings, if they still fit.
fn Task.draft(self, boosts: [Int], earlier: Settings?) -> Draft {
  if earlier is some(settings) {
    file = write(@input.length(), @originals, settings, boosts)
    if file.size <= @allowed { return @trimmed(Draft { settings, boosts, file }) }
  }

  cutoff = lowest_cutoff_within(@spare_bits, @demands, boosts)
  settings = Settings { sample_rate: @input.sample_rate, channels: @input.channels, cutoff }
  file = write(@input.length(), @originals, settings, boosts)
  if file.size > @allowed { panic("the frames are no larger than their survey foretold") }
  @trimmed(Draft { settings, boosts, file })
}

fn Task.trimmed(self, take draft: Draft) -> Draft {
  for _ in 0..if @input.channels == 2 { 4 } else { 0 } {
    trims = trimming.next_trims(@input, draft.file, draft.settings.trims)
    if trims == draft.settings.trims { break }
    draft.settings.trims = trims
    draft.file = write(@input.length(), @originals, draft.settings, draft.boosts)
  }

  draft
}

fn write(length: Int, originals: [Frame], settings: Settings, boosts: [Int]) -> List<u8> {
  encoded = List.filled_by(originals.size, frame => {
    frames.encode(originals[frame], settings.boosted(boosts[frame]))
  })

  clip.pack(length, settings, encoded, boosts)
}

// A loop counts as lasting at least a tenth of a second, which leaves room for its header.
fn allowed_size(input: Sound, bit_rate: BitRate) -> Int {
  bit_rate * bytes_per_kilobit * charged_tenths(input) / (10 * input.sample_rate)
}

fn rate_for_size(input: Sound, size: Int) -> Int {
  scaled = i128(size) * 10 * input.sample_rate
  Int((scaled - 1) / (bytes_per_kilobit * charged_tenths(input)) + 1)
}

const bytes_per_kilobit = 125

// Returns the samples that a bit rate pays for, in tenths.
fn charged_tenths(input: Sound) -> Int {
  input.channels * max(10 * input.length(), input.sample_rate)
}

fn lowest_cutoff_within(bits: Int, demands: [List<Demand>], boosts: [Int]) -> Cutoff {
  var low: Cutoff = masking.lowest_cutoff, high: Cutoff = masking.highest_cutoff
  while low < high {
    middle = (low + high) >> 1
    var needed = 0
    for frame, wanted in demands {
      needed += wanted.sum(demand => demand.plan(masking.boosted(middle, boosts[frame])).bits())
    }

    if needed <= bits { high = middle } else { low = middle + 1 }
  }

  high
}
