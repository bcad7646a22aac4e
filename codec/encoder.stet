// Compresses a loop, in two passes.
//
// The first pass finds what every band would cost at any cutoff, which needs only its energy. The
// second codes the frames at the lowest cutoff that fits. One cutoff serves the whole loop, so its
// quality is steady, and busy moments get more bits than calm ones.
//
// That gives a draft, which nearly always stands. In stereo, trimming.stet checks its sides. And if
// join.stet finds that its join is coded less well than the rest, the frames there are boosted and
// written again, so long as that doesn't cost the rest too much.

import parallel
import ./attacks
import ./audition { Audition }
import ./frames { Demand, Settings }
import ./header { describes }
import ./index { overhead }
import ./join { Boosts, Judge, Verdict }
import ./lapped { Frame }
import ./layout { Window, frame_size }
import ./masking { Cutoff }
import ./naming { is_named }
import ./packing { Run }
import ./panning
import ./seals { is_sealed }
import ./slots { Hearings }
import ./sound { Sound }
import ./steady
import ./stereo { Coupling, Trims }
import ./trimming
import ./writer { PackedDemand, Surveyor, Writer }

// Kilobits a second, for each channel.
pub type BitRate = Int where 1 <= it <= 0xffff

// Even the bands' energies don't fit in the bit rate. They would in `needed`, but that may leave no
// bits for their shapes.
pub data BitRateTooLow { needed: Int }

BitRateTooLow is Shown {
  fn text(self) -> Text {
    "this sound needs at least {@needed} kbit/s for each channel, and may be only noise without more"
  }
}

pub fn encode(input: Sound, bit_rate: BitRate) -> List<u8> fails BitRateTooLow {
  claim if succeeds {
    is_sealed(result) and not is_named(result) and fits(result.size, input, bit_rate)
  }

  claim if fails too_low { too_low.needed > bit_rate }
  claim if succeeds {
    describes(result, input.samples.size / input.channels, input.sample_rate, input.channels)
  }

  found = survey(input)
  allowed = allowed_size(input, bit_rate)
  if found.fixed_bits > 8 * allowed {
    fail BitRateTooLow { needed: rate_for_size(input, found.fixed_bits.ceil_div(8)) }
  }

  var judge = Judge(input)
  draft = write_all(input, found, allowed, [0; layout.frames_near_join])
  var file = draft.pack(input)
  verdict = judge.verdict(file, draft.settings(input), draft.boosts, found.near_frames)
  if verdict is :rough(advice) {
    var search = Search { input, found, allowed, judge, best: draft, roughness: advice.roughness }
    search.run(advice.next)
    file = search.best.pack(input)
  }

  if file.size > allowed { panic("the frames are no larger than their survey foretold") }
  file
}

// Looks for a draft whose join is good. Failing that, `best` is the least rough that isn't harmful.
type Search { input: Sound, found: Survey, allowed: Int, judge: Judge, best: Draft, roughness: Int }

fn Search.run(edit self, advised: Boosts) {
  var draft = @best.with_boosts(@input, @found, @allowed, advised)
  loop {
    match @consider(draft) {
      :good => return
      :rough(advice) => draft = draft.with_boosts(@input, @found, @allowed, advice.next)
      :harmful => break
    }
  }

  // The judge's advice cost too much, but a smaller step or another frame may not.
  loop {
    start = copy @best
    for place, boost in start.boosts {
      if boost == masking.max_boost { continue }
      var boosts = copy start.boosts
      boosts[place] = boost + 1
      if @consider(start.with_boosts(@input, @found, @allowed, boosts)) is :good { return }
    }

    if @best.boosts == start.boosts { return }
  }
}

fn Search.consider(edit self, draft: Draft) -> Verdict {
  file = draft.pack(@input)
  verdict = @judge.verdict(file, draft.settings(@input), draft.boosts, @found.near_frames)
  match verdict {
    :good => @best = draft
    :rough(advice) if advice.roughness < @roughness =>
      (@best, @roughness) = (draft, advice.roughness)
    :rough(_) | :harmful => {}
  }

  verdict
}

// A loop's frames, with a run for each job.
data Draft { cutoff: Cutoff, boosts: Boosts, trims: Trims = stereo.untrimmed, runs: List<Run> = [] }

fn Draft.settings(self, input: Sound) -> Settings {
  Settings {
    sample_rate: input.sample_rate,
    channels: input.channels,
    cutoff: @cutoff,
    trims: @trims,
  }
}

fn Draft.pack(self, input: Sound) -> List<u8> {
  claim is_sealed(result) and not is_named(result)
  claim describes(result, input.length(), input.sample_rate, input.channels)

  packing.pack(input.length(), @settings(input), @runs)
}

// Writes a draft at the lowest cutoff that fits in `allowed` bytes.
fn write_all(input: Sound, found: Survey, allowed: Int, boosts: Boosts) -> Draft {
  cutoff = lowest_cutoff_within(8 * allowed - found.fixed_bits, found, boosts)
  var draft = Draft { cutoff, boosts }
  settings = draft.settings(input)
  draft.runs = parallel.map(found.jobs, job => write(input, found, settings, boosts, job))
  draft.trim(input)
  draft
}

// The survey allows for the worst padding, so a draft has some bytes to spare, and a long one has
// plenty. The frames away from the join only have to change if those run out.
fn Draft.with_boosts(self, input: Sound, found: Survey, allowed: Int, boosts: Boosts) -> Draft {
  var draft = Draft { ..copy self, boosts }
  for at, job in found.jobs {
    if job.place is not none {
      draft.runs[at] = write(input, found, @settings(input), boosts, job)
    }
  }

  if packing.packed_size(input.length(), draft.runs) > allowed {
    return write_all(input, found, allowed, boosts)
  }

  draft.trim(input)
  draft
}

// A side that clips gains less than it's given, so this may take a few tries.
fn Draft.trim(edit self, input: Sound) {
  if input.channels == 1 { return }
  for _ in 0..stereo.max_trim {
    file = @pack(input)
    trims = trimming.next_trims(Audition(input, file, @settings(input)), @trims)
    if trims == @trims { return }
    @trims = trims
  }
}

// Some frames in a row, for one core to work on. Each frame near the join is a job by itself, which
// has a place in the lists of those frames.
data Job { first: Size, end: Size, place: Size? = none }

// A job also has to fold the frame before it, so the others are longer.
fn jobs_for(frame_count: Size) -> List<Job> {
  start = min(layout.frames_after_join, frame_count)
  end = max(frame_count - layout.frames_before_join, start)
  size = (frame_count / 32).clamp(4, 64)
  var jobs = List<Job>()
  for first in 0..start { jobs.push(Job { first, end: first + 1, place: first }) }
  for first in start..end by size { jobs.push(Job { first, end: min(first + size, end) }) }
  for first in end..frame_count {
    jobs.push(Job { first, end: first + 1, place: start + first - end })
  }

  jobs
}

// Each demand, with how often it's made.
type Demands = List<(Demand, Int)>

// What the first pass finds.
data Survey {
  windows: List<Window>,
  hearings: Hearings,
  jobs: List<Job>,
  fixed_bits: Int,                 // The loop needs these even if none of its demands is met.
  couplings: List<Coupling> = [],  // Each frame has its own.
  demands: Demands = [],           // These leave out the frames near the join.
  near_demands: List<Demands> = [],
  near_frames: List<Frame> = [],
}

fn survey(input: Sound) -> Survey {
  var result = Survey {
    windows: attacks.choose_windows(input),
    hearings: Hearings(input.sample_rate),
    jobs: jobs_for(layout.frame_count(input.length())),
    fixed_bits: 8 * overhead(input.length()),
  }

  parts = parallel.map(result.jobs, job => survey_part(input, result.windows, result.hearings, job))
  var counts = List<u32>()
  for part in take parts {
    result.fixed_bits += part.fixed_bits
    result.couplings.extend(part.couplings)
    if part.near_frame is some(frame) {
      demands = part.odd_demands + part.demands.map(demand => writer.unpack(demand))
      result.near_demands.push(demands.map(demand => (demand, 1)))
      result.near_frames.push(frame)
    } else {
      counts.grow_to(writer.packed_demand_count, 0)
      for demand in part.demands { counts[demand] += 1 }
    }
  }

  for demand, count in counts {
    if count > 0 { result.demands.push((writer.unpack(demand), count)) }
  }

  result
}

data Part {
  fixed_bits: Int = 0,
  demands: List<PackedDemand> = [],
  odd_demands: List<Demand> = [],
  couplings: List<Coupling> = [],
  near_frame: Box<Frame>? = none,
}

fn survey_part(input: Sound, windows: [Window], hearings: Hearings, job: Job) -> Part {
  var part = Part {}, surveyor = Surveyor(hearings)
  part.demands.reserve_exact(
    windows[job.first..job.end].sum(window => slots.places_of(window, input.channels).count)
  )
  steady.analyse_each(input, windows, job.first, job.end, (_, edit frame) => {
    if job.place is not none { part.near_frame = Box.of(frame) }
    coupling = panning.couple(edit frame)
    part.couplings.push(coupling)
    bits = if frame.layout.size == frame_size {
      surveyor.survey(frame, coupling, edit part.demands)
    } else {
      frames.survey(frame, coupling, input.sample_rate, edit part.odd_demands)
    }

    // Up to seven bits may pad a frame to a whole byte.
    part.fixed_bits += bits + 7
  })

  part
}

fn write(input: Sound, found: Survey, settings: Settings, boosts: Boosts, job: Job) -> Run {
  var run = Run { boost: if job.place is some(place) { boosts[place] } else { 0 } }
  boosted = settings.boosted(run.boost)
  var output = Writer(found.hearings, boosted.cutoff)
  found.each_frame(input, job, (index, edit frame) => {
    coupling = found.couplings[index]
    stereo.couple(edit frame, coupling)
    if frame.layout.size == frame_size {
      output.encode(frame, coupling, edit run)
    } else {
      run.add(frames.encode(frame, coupling, boosted))
    }
  })

  run.bytes.shrink_to_fit()
  run
}

// The frames near the join are slow to transform, so the survey has kept their coefficients.
inline fn Survey.each_frame(self, input: Sound, job: Job, visit: fn(Int, edit Frame)) {
  if job.place is some(place) {
    var frame = copy @near_frames[place]
    visit(job.first, edit frame)
  } else {
    steady.analyse_each(input, @windows, job.first, job.end, visit)
  }
}

// Whether a bit rate allows a file of some size. A loop counts as lasting at least a tenth of a
// second, which leaves room for its header.
spec fn fits(size: Int, input: Sound, bit_rate: Int) -> Bool {
  8 * size * input.sample_rate <= 1000 * bit_rate * input.samples.size
    or 8 * size <= 100 * bit_rate * input.channels
}

fn allowed_size(input: Sound, bit_rate: BitRate) -> Int {
  claim fits(result, input, bit_rate) and not fits(result + 1, input, bit_rate)

  bit_rate * bytes_per_kilobit * charged_tenths(input) / (10 * input.sample_rate)
}

fn rate_for_size(input: Sound, size: Int) -> Int {
  require size > 0

  claim fits(size, input, result) and not fits(size, input, result - 1)

  scaled = i128(size) * 10 * input.sample_rate
  Int((scaled - 1) / (bytes_per_kilobit * charged_tenths(input)) + 1)
}

const bytes_per_kilobit = 125

// Returns the samples that a bit rate pays for, in tenths.
fn charged_tenths(input: Sound) -> Int {
  input.channels * max(10 * input.length(), input.sample_rate)
}

// Returns the bits that it takes to meet some demands.
fn bits_to_meet(demands: [(Demand, Int)], cutoff: Cutoff) -> Int {
  demands.sum(((demand, count)) => count * demand.plan(cutoff).bits())
}

fn Survey.bits_at(self, cutoff: Cutoff, boosts: Boosts) -> Int {
  var bits = bits_to_meet(@demands, cutoff)
  for place, demands in @near_demands {
    bits += bits_to_meet(demands, masking.boosted(cutoff, boosts[place]))
  }

  bits
}

fn lowest_cutoff_within(bits: Int, found: Survey, boosts: Boosts) -> Cutoff {
  claim result == masking.highest_cutoff or found.bits_at(result, boosts) <= bits
  claim result == masking.lowest_cutoff or found.bits_at(result - 1, boosts) > bits

  var low: Cutoff = masking.lowest_cutoff, high: Cutoff = masking.highest_cutoff
  while low < high {
    middle = (low + high) >> 1
    if found.bits_at(middle, boosts) <= bits { high = middle } else { low = middle + 1 }
  }

  high
}
