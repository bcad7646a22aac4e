// Plays a whole draft, and gives more bits to the frames near its join if that's rough.

import ./audition
import ./clip
import ./frames { Settings }
import ./lapped { Frame }
import ./masking { max_boost }
import ../../codec/sound { Sound }

// Whether a draft has over 3 dB more error than one with no boosts, in either channel.
pub fn is_harmful(input: Sound, file: [u8], unboosted: [u8]) -> Bool {
  (before, after) = (audition.sample(input, unboosted), audition.sample(input, file))
  List
    .filled_by(input.channels, channel => channel)
    .any(channel => { 100 * after[channel].error > 199 * before[channel].error })
}

pub fn roughness(input: Sound, file: [u8], to_beat: Map<Int, Int>) -> Int {
  coded = clip.coefficients(file) catch _ { panic("an encoded frame is well formed") }
  var sum = 0
  for channel, error in to_beat {
    sum += 1000 * worst_near(errors_of(coded, side_of(input, channel), channel)) / error - 1000
  }

  sum
}

pub fn near_frames(count: Int) -> List<Int> { [0, 1, count - 4, count - 3, count - 2, count - 1] }

fn side_of(input: Sound, channel: Int) -> List<Int> {
  List.filled_by(input.length(), at => Int(input.samples[at * input.channels + channel]))
}

// Returns the boosts for the next draft, which are the same if this one will do. Once a channel has
// been rough, `to_beat` has the error that it then had.
pub fn next_boosts(
  input: Sound,
  originals: [Frame],
  file: [u8],
  settings: Settings,
  boosts: [Int],
  edit to_beat: Map<Int, Int>,
) -> List<Int> {
  var next = copy boosts
  if input.length() < 6144 or settings.cutoff == masking.lowest_cutoff { return next }

  near = near_frames(originals.size)
  coded = clip.coefficients(file) catch _ { panic("an encoded frame is well formed") }
  var finest = copy coded
  for index in near {
    most = Settings { ..settings, cutoff: masking.lowest_cutoff }
    (bytes, size) = (frames.encode(originals[index], most), originals[index].layout.size)
    finest[index] = frames.decode(bytes, size, most, clip.seed_of(file, index)) catch _ {
      panic("an encoded frame is well formed")
    }
  }

  for channel in 0..input.channels {
    sound = side_of(input, channel)
    if worst_near(sound) > (if sound.size < 16_384 { 32 } else { 2 }) * worst_elsewhere(sound) {
      continue
    }

    errors = errors_of(coded, sound, channel)
    error = worst_near(errors)
    is_better = error < (to_beat.get(channel) else error + 1)
    if 10 * error <= 19 * worst_elsewhere(errors) and is_better { continue }
    if not to_beat.has(channel) { to_beat[channel] = error }
    if 100 * error <= 102 * worst_near(errors_of(finest, sound, channel)) { continue }

    gains = near.filter(index => boosts[index] < max_boost).map(index => {
      now = mean_error(coded[index], originals[index], channel)
      (index, max(now - mean_error(finest[index], originals[index], channel), 0))
    })

    for (index, gain) in gains {
      if gains.all(other => 2 * gain >= other.1) { next[index] = boosts[index] + 1 }
    }
  }

  next
}

fn errors_of(coded: [Frame], sound: [Int], channel: Int) -> List<Int> {
  played = clip.synthesise(sound.size, coded)
  List.filled_by(sound.size, at => played[at * coded[0].channels + channel] - sound[at])
}

fn mean_error(a: Frame, b: Frame, channel: Int) -> Int {
  gaps = List.filled_by(a.layout.size, at => Int(a.values[channel][at]) - b.values[channel][at])
  gaps.sum(gap => gap * gap) / gaps.size
}

fn worst_near(values: [Int]) -> Int { worst(values.last_items(2048) + values.first_items(1024)) }

fn worst_elsewhere(values: [Int]) -> Int { worst(values[1024..min(values.size - 3072, 65_536)]) }

// Returns the highest sum of squares of 1,024 values in a row.
fn worst(values: [Int]) -> Int {
  var totals: List<Int> = [0], highest = 0
  for at, value in values { totals.push(totals[at] + value * value) }
  for end in 1024..totals.size { highest = max(highest, totals[end] - totals[end - 1024]) }
  highest
}
