// Compresses a loop, in two passes.
//
// The first pass finds what every band would cost at any cutoff, which needs only its energy. The
// second codes the frames at the lowest cutoff that fits. One cutoff serves the whole loop, so its
// quality is steady, and busy moments get more bits than calm ones.
//
// That gives a draft, which nearly always stands. In stereo, trimming.stet checks its sides. And if
// join.stet finds that its join is coded less well than the rest, the frames there are boosted and
// written again, so long as that doesn't cost the rest too much.

import parallel
import ./audition { Audition }
import ./budget { BitRate, BitRateTooLow, allowed_size, fits, rate_for_size }
import ./frames { Settings }
import ./header { describes }
import ./join { Judge, Verdict }
import ./layout { frame_size }
import ./masking { Cutoff }
import ./naming { is_named }
import ./packing { Run }
import ./seals { is_sealed }
import ./sound { Sound }
import ./stereo { Trims }
import ./survey { Boosts, Job, Survey }
import ./trimming
import ./writer { Writer }

pub fn encode(input: Sound, bit_rate: BitRate) -> List<u8> fails BitRateTooLow {
  claim if succeeds {
    is_sealed(result) and not is_named(result) and fits(result.size, input, bit_rate)
  }

  claim if fails too_low { too_low.needed > bit_rate }
  claim if succeeds {
    describes(result, input.samples.size / input.channels, input.sample_rate, input.channels)
  }

  found = Survey(input)
  allowed = allowed_size(input, bit_rate)
  if found.fixed_bits > 8 * allowed {
    fail BitRateTooLow { needed: rate_for_size(input, found.fixed_bits.ceil_div(8)) }
  }

  var judge = Judge(input)
  draft = write_all(input, found, allowed, [0; layout.frames_near_join])
  var file = draft.pack(input)
  verdict = judge.verdict(file, draft.settings(input), draft.boosts, found.near_frames)
  if verdict is :rough(advice) {
    var search = Search { input, found, allowed, judge, best: draft, roughness: advice.roughness }
    search.run(advice.next)
    file = search.best.pack(input)
  }

  if file.size > allowed { panic("the frames are no larger than their survey foretold") }
  file
}

// Looks for a draft whose join is good. Failing that, `best` is the least rough that isn't harmful.
type Search { input: Sound, found: Survey, allowed: Int, judge: Judge, best: Draft, roughness: Int }

fn Search.run(edit self, advised: Boosts) {
  var draft = @best.with_boosts(@input, @found, @allowed, advised)
  loop {
    match @consider(draft) {
      :good => return
      :rough(advice) => draft = draft.with_boosts(@input, @found, @allowed, advice.next)
      :harmful => break
    }
  }

  // The judge's advice cost too much, but a smaller step or another frame may not.
  loop {
    start = copy @best
    for place, boost in start.boosts {
      if boost == masking.max_boost { continue }
      var boosts = copy start.boosts
      boosts[place] = boost + 1
      if @consider(start.with_boosts(@input, @found, @allowed, boosts)) is :good { return }
    }

    if @best.boosts == start.boosts { return }
  }
}

fn Search.consider(edit self, draft: Draft) -> Verdict {
  file = draft.pack(@input)
  verdict = @judge.verdict(file, draft.settings(@input), draft.boosts, @found.near_frames)
  match verdict {
    :good => @best = draft
    :rough(advice) if advice.roughness < @roughness =>
      (@best, @roughness) = (draft, advice.roughness)
    :rough(_) | :harmful => {}
  }

  verdict
}

// A loop's frames, with a run for each job.
data Draft { cutoff: Cutoff, boosts: Boosts, trims: Trims = stereo.untrimmed, runs: List<Run> = [] }

fn Draft.settings(self, input: Sound) -> Settings {
  Settings {
    sample_rate: input.sample_rate,
    channels: input.channels,
    cutoff: @cutoff,
    trims: @trims,
  }
}

fn Draft.pack(self, input: Sound) -> List<u8> {
  claim is_sealed(result) and not is_named(result)
  claim describes(result, input.length(), input.sample_rate, input.channels)

  packing.pack(input.length(), @settings(input), @runs)
}

// Writes a draft at the lowest cutoff that fits in `allowed` bytes.
fn write_all(input: Sound, found: Survey, allowed: Int, boosts: Boosts) -> Draft {
  cutoff = found.lowest_cutoff_within(8 * allowed - found.fixed_bits, boosts)
  var draft = Draft { cutoff, boosts }
  settings = draft.settings(input)
  draft.runs = parallel.map(found.jobs, job => write(input, found, settings, boosts, job))
  draft.trim(input)
  draft
}

// The survey allows for the worst padding, so a draft has some bytes to spare, and a long one has
// plenty. The frames away from the join only have to change if those run out.
fn Draft.with_boosts(self, input: Sound, found: Survey, allowed: Int, boosts: Boosts) -> Draft {
  var draft = Draft { ..copy self, boosts }
  for at, job in found.jobs {
    if job.place is not none {
      draft.runs[at] = write(input, found, @settings(input), boosts, job)
    }
  }

  if packing.packed_size(input.length(), draft.runs) > allowed {
    return write_all(input, found, allowed, boosts)
  }

  draft.trim(input)
  draft
}

// A side that clips gains less than it's given, so this may take a few tries.
fn Draft.trim(edit self, input: Sound) {
  if input.channels == 1 { return }
  for _ in 0..stereo.max_trim {
    file = @pack(input)
    trims = trimming.next_trims(Audition(input, file, @settings(input)), @trims)
    if trims == @trims { return }
    @trims = trims
  }
}

fn write(input: Sound, found: Survey, settings: Settings, boosts: Boosts, job: Job) -> Run {
  var run = Run { boost: if job.place is some(place) { boosts[place] } else { 0 } }
  boosted = settings.boosted(run.boost)
  var output = Writer(found.hearings, boosted.cutoff)
  found.each_frame(input, job, (index, edit frame) => {
    coupling = found.couplings[index]
    stereo.couple(edit frame, coupling)
    if frame.layout.size == frame_size {
      output.encode(frame, coupling, edit run)
    } else {
      run.add(frames.encode(frame, coupling, boosted))
    }
  })

  run.bytes.shrink_to_fit()
  run
}
