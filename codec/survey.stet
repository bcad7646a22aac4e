// The encoder's first pass, which finds what every band would cost at any cutoff. That needs only
// its energy.

import parallel
import ./attacks
import ./frames { Demand }
import ./index
import ./lapped { Frame }
import ./layout { Window, frame_size }
import ./masking { Boost, Cutoff }
import ./panning
import ./slots { Hearings }
import ./sound { Sound }
import ./steady
import ./stereo { Coupling }
import ./writer { PackedDemand, Surveyor }

// Only the frames near the join can have a boost.
pub type Boosts = [Boost; layout.frames_near_join]

// Some frames in a row, for one core to work on. Each frame near the join is a job by itself, which
// has a place in the lists of those frames.
pub data Job { first: Size, end: Size, place: Size? = none }

// A job also has to fold the frame before it, so those away from the join are longer.
fn jobs_for(frame_count: Size) -> List<Job> {
  size = (frame_count / 32).clamp(4, 64)
  var jobs = List<Job>(), done = 0
  for place, near in layout.near_join(frame_count) {
    for first in done..near by size { jobs.push(Job { first, end: min(first + size, near) }) }
    jobs.push(Job { first: near, end: near + 1, place })
    done = near + 1
  }

  jobs
}

// Each demand, with how often it's made.
type Demands = List<(Demand, Int)>

pub data Survey {
  windows: List<Window>,
  hearings: Hearings,
  jobs: List<Job>,
  fixed_bits: Int,                 // The loop needs these even if none of its demands is met.
  couplings: List<Coupling> = [],  // Each frame has its own.
  demands: Demands = [],           // These leave out the frames near the join.
  near_demands: List<Demands> = [],
  near_frames: List<Frame> = [],  // These are as they were recorded, and not yet coupled.
}

pub fn Survey.new(input: Sound) -> Survey {
  var result = Survey {
    windows: attacks.choose_windows(input),
    hearings: Hearings(input.sample_rate),
    jobs: jobs_for(layout.frame_count(input.length())),
    fixed_bits: 8 * index.overhead(input.length()),
  }

  parts = parallel.map(result.jobs, job => survey_part(input, result.windows, result.hearings, job))
  var counts = List<u32>()
  for part in take parts {
    result.fixed_bits += part.fixed_bits
    result.couplings.extend(part.couplings)
    if part.near_frame is some(frame) {
      demands = part.odd_demands + part.demands.map(demand => writer.unpack(demand))
      result.near_demands.push(demands.map(demand => (demand, 1)))
      result.near_frames.push(frame)
    } else {
      counts.grow_to(writer.packed_demand_count, 0)
      for demand in part.demands { counts[demand] += 1 }
    }
  }

  for demand, count in counts {
    if count > 0 { result.demands.push((writer.unpack(demand), count)) }
  }

  result
}

// What one job finds.
data Part {
  fixed_bits: Int = 0,
  demands: List<PackedDemand> = [],
  odd_demands: List<Demand> = [],
  couplings: List<Coupling> = [],
  near_frame: Box<Frame>? = none,
}

fn survey_part(input: Sound, windows: [Window], hearings: Hearings, job: Job) -> Part {
  var part = Part {}, surveyor = Surveyor(hearings)
  part.demands.reserve_exact(
    windows[job.first..job.end].sum(window => slots.places_of(window, input.channels).count)
  )
  steady.analyse_each(input, windows, job.first, job.end, (_, edit frame) => {
    if job.place is not none { part.near_frame = Box.of(frame) }
    coupling = panning.couple(edit frame)
    part.couplings.push(coupling)
    bits = if frame.layout.size == frame_size {
      surveyor.survey(frame, coupling, edit part.demands)
    } else {
      frames.survey(frame, coupling, input.sample_rate, edit part.odd_demands)
    }

    // Up to seven bits may pad a frame to a whole byte.
    part.fixed_bits += bits + 7
  })

  part
}

// The frames near the join are slow to transform, so the survey has kept their coefficients.
pub inline fn Survey.each_frame(self, input: Sound, job: Job, visit: fn(Int, edit Frame)) {
  if job.place is some(place) {
    var frame = copy @near_frames[place]
    visit(job.first, edit frame)
  } else {
    steady.analyse_each(input, @windows, job.first, job.end, visit)
  }
}

// Returns the bits that it takes to meet some demands.
fn bits_to_meet(demands: [(Demand, Int)], cutoff: Cutoff) -> Int {
  demands.sum(((demand, count)) => count * demand.plan(cutoff).bits())
}

fn Survey.bits_at(self, cutoff: Cutoff, boosts: Boosts) -> Int {
  var bits = bits_to_meet(@demands, cutoff)
  for place, demands in @near_demands {
    bits += bits_to_meet(demands, masking.boosted(cutoff, boosts[place]))
  }

  bits
}

// Returns the lowest cutoff at which the demands fit in some bits.
pub fn Survey.lowest_cutoff_within(self, bits: Int, boosts: Boosts) -> Cutoff {
  claim result == masking.highest_cutoff or @bits_at(result, boosts) <= bits
  claim result == masking.lowest_cutoff or @bits_at(result - 1, boosts) > bits

  var low: Cutoff = masking.lowest_cutoff, high: Cutoff = masking.highest_cutoff
  while low < high {
    middle = (low + high) >> 1
    if @bits_at(middle, boosts) <= bits { high = middle } else { low = middle + 1 }
  }

  high
}
