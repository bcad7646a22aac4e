// Plays a draft of a file, to find out whether its join is coded as well as the rest.
//
// For a hum or a whistle, it may not be. The last two frames are smaller, which spreads a tone over
// more coefficients and moves the bands' edges, and a tone's error swings widely from one frame to
// the next. The energies don't foretell that, so the error is measured.

import parallel
import ./audition { Audition }
import ./clip
import ./drafts { Draft }
import ./frames { Settings }
import ./lapped { Frame }
import ./layout { Length, frame_size, frames_after_join }
import ./masking { max_boost }
import ./panning
import ./sound { Sound, max_channels }
import ./survey { Boosts }

// A shorter loop has too little else to compare its join with.
const shortest_loop = 6 * frame_size

// These samples are near the join. "Elsewhere" starts right after them, and stops at a margin
// before the loop's end.
const samples_before = 2 * frame_size
const samples_after = frame_size
const margin = 3 * frame_size

// No more than this is played, so that a long loop is judged as quickly as a short one. A worse
// place that comes later only makes the join better by comparison.
const furthest = 64 * frame_size

// For each channel, this is the highest sum of squares of frame_size values in a row.
type Peaks = [Int; max_channels]

// A join is good if it's even, or if it can't be any finer.
pub type Verdict = good | rough(Advice)

// The roughness is only for comparing drafts, and `next` has the boosts that are most worth trying.
pub data Advice { roughness: Int, next: Boosts }

// Judges the joins of one loop's drafts.
pub type Judge {
  input: Sound,
  originals: [Frame],  // These are the true coefficients of the frames near the join.

  // A join that has been uneven has to get better. It isn't enough that the rest gets worse.
  to_beat: [Int?; max_channels] = [none; max_channels],
}

pub fn Judge.new(input: Sound, originals: [Frame]) -> Judge { Judge { input, originals } }

pub fn Judge.verdict(edit self, draft: Draft) -> Verdict {
  if @input.length() < shortest_loop or draft.settings.cutoff == masking.lowest_cutoff {
    return :good
  }

  audition = Audition(@input, draft.file, draft.settings)
  played = played_join(audition)
  rough = @rough_channels(played.errors, errors_elsewhere(audition, played.errors))
  if rough.is_empty() { return :good }

  next = @next_boosts(draft.boosts, rough, played, @finest_join(draft))
  if next == draft.boosts { return :good }
  :rough(Advice { roughness: @roughness(played.errors), next })
}

// One way to code the frames near the join, with the errors that it gives there.
data Join { frames: List<Frame>, errors: Peaks }

fn played_join(audition: Audition) -> Join {
  coded = parallel.map(frames_near(audition.input), frame => audition.coefficients(frame))
  Join { errors: errors_near(audition.input, coded), frames: coded }
}

// Returns the join that a draft would have if those frames had every bit that they can use.
fn Judge.finest_join(self, draft: Draft) -> Join {
  near = frames_near(@input)
  coded = parallel.filled_by(near.size, place => {
    coded_finely(@originals[place], draft.settings, clip.seed_of(draft.file, near[place]))
  })

  Join { errors: errors_near(@input, coded), frames: coded }
}

fn frames_near(input: Sound) -> List<Size> { layout.near_join(layout.frame_count(input.length())) }

// Raises the boosts of the frames that could do the most for the rough channels, if any could.
fn Judge.next_boosts(self, boosts: Boosts, rough: [Int], played: Join, finest: Join) -> Boosts {
  var next = copy boosts
  open = List.filled_by(boosts.size, place => place).filter(place => boosts[place] < max_boost)
  for channel in rough {
    // The last 0.1 dB isn't worth what it would cost the rest.
    if 50 * played.errors[channel] <= 51 * finest.errors[channel] { continue }

    gains = List.filled_by(boosts.size, place => {
      error = mean_error(played.frames[place], @originals[place], channel)
      max(error - mean_error(finest.frames[place], @originals[place], channel), 0)
    })

    // Bits are taken from the whole loop, so they only go to the frames with the most to gain.
    for place in open {
      if open.all(other => gains[other] <= 2 * gains[place]) { next[place] = boosts[place] + 1 }
    }
  }

  next
}

// Adds up how many thousandths of each channel's error near the join have been gained or lost since
// it was first uneven.
fn Judge.roughness(self, near: Peaks) -> Int {
  var sum = 0
  for channel, to_beat in @to_beat {
    if to_beat is some(error) { sum += 1000 * near[channel] / error - 1000 }
  }

  sum
}

// Returns the channels whose join should be better.
fn Judge.rough_channels(edit self, near: Peaks, elsewhere: Peaks) -> List<Int> {
  var rough = List<Int>()
  for channel in 0..@input.channels {
    edit to_beat = @to_beat[channel]
    is_good = is_even(near[channel], elsewhere[channel])
      and not (to_beat is some(error) and near[channel] >= error)
    if not is_good and not is_louder_at_join(@input, channel) {
      to_beat = to_beat else near[channel]
      rough.push(channel)
    }
  }

  rough
}

// The join may have 2.8 dB more error.
fn is_even(near: Int, elsewhere: Int) -> Bool { 10 * near <= 19 * elsewhere }

// A sound that's over 3 dB louder near the join isn't steady, and hides more error there. In a
// short loop, elsewhere may hold just the quiet part of a deep tone's cycle, so it takes 15 dB.
fn is_louder_at_join(input: Sound, channel: Int) -> Bool {
  var elsewhere = Meter {}
  elsewhere.add(input, samples_after, end_of_elsewhere(input.length()), at => input.samples[at])
  ratio = if input.length() < 16 * frame_size { 32 } else { 2 }
  peaks_near(input, (_, sample) => sample)[channel] > ratio * elsewhere.peaks[channel]
}

// Returns what a frame would be played from if it had every bit that it can use.
fn coded_finely(original: Frame, settings: Settings, seed: u64) -> Frame {
  finest = Settings { ..settings, cutoff: masking.lowest_cutoff }
  var frame = copy original
  coupling = panning.couple(edit frame)
  frames.decode(frames.encode(frame, coupling, finest), frame.layout.size, finest, seed) catch _ {
    panic("an encoded frame is well formed")
  }
}

fn mean_error(coded: Frame, original: Frame, channel: Int) -> Int {
  var sum = 0
  for at, value in coded.values[channel] {
    sum += (Int(value) - original.values[channel][at]).pow(2)
  }

  sum / original.layout.size
}

fn errors_near(input: Sound, coded: [Frame]) -> Peaks {
  played = lapped.synthesise(coded[frames_after_join..] + coded[..frames_after_join])
  start = frames_near(input)[frames_after_join] * frame_size + frame_size / 2
  peaks_near(input, (at, sample) => Int(played[at - start * input.channels]) - sample)
}

// Takes a value for each sample near the join. After the join, its index goes on counting up.
inline fn peaks_near(input: Sound, value_of: fn(Int, i16) -> Int) -> Peaks {
  (length, size) = (input.length(), input.samples.size)
  var meter = Meter {}
  meter.add(input, length - samples_before, length, at => value_of(at, input.samples[at]))
  meter.add(input, length, length + samples_after, at => value_of(at, input.samples[at - size]))
  meter.peaks
}

// Returns the worst errors elsewhere, or stops at some that show the join to be even.
fn errors_elsewhere(audition: Audition, near: Peaks) -> Peaks {
  input = audition.input
  end = end_of_elsewhere(input.length())
  var meter = Meter {}
  audition.play_stretches(0, (end - frame_size / 2).ceil_div(frame_size), (start, played) => {
    meter.add(input, max(start, samples_after), min(start + frame_size, end), at => {
      Int(played[at - start * input.channels]) - input.samples[at]
    })

    is_enough = is_even(near[0], meter.peaks[0]) and is_even(near[1], meter.peaks[1])
    if is_enough { :stop } else { :go_on }
  })

  meter.peaks
}

fn end_of_elsewhere(length: Length) -> Int { min(length - margin, furthest) }

// Keeps each channel's latest frame_size squares, and their sum.
type Meter {
  squares: [[Int; frame_size]; max_channels] = [[0; frame_size]; max_channels],
  sums: [Int; max_channels] = [0; max_channels],
  peaks: Peaks = [0; max_channels],
}

// Takes a value for each sample from one position up to another, given its index in the sound.
inline fn Meter.add(edit self, input: Sound, start: Int, end: Int, value_at: fn(Int) -> Int) {
  for channel in 0..input.channels {
    var sum = @sums[channel], peak = @peaks[channel]
    for position in start..end {
      value = value_at(position * input.channels + channel)
      edit oldest = @squares[channel][position & (frame_size - 1)]
      sum += value * value - oldest
      oldest = value * value
      peak = max(peak, sum)
    }

    (@sums[channel], @peaks[channel]) = (sum, peak)
  }
}
