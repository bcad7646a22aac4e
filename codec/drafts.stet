// The encoder's second pass, which writes a whole file with any boosts at its join.
//
// It codes the frames at the lowest cutoff that fits. One cutoff serves the whole loop, so its
// quality is steady, and busy moments get more bits than calm ones.

import parallel
import ./audition { Audition }
import ./frames { Settings }
import ./header { describes }
import ./layout { frame_size }
import ./masking { Cutoff }
import ./naming { is_named }
import ./packing { Run }
import ./seals { is_sealed }
import ./sound { Sound }
import ./stereo { Trims }
import ./survey { Boosts, Job, Survey }
import ./trimming
import ./writer { Writer }

// Writes drafts of one sound, each within `allowed` bytes. The survey's fixed bits have to fit.
pub data Drafter { input: Sound, survey: Survey, allowed: Int }

// A file that's ready to use. It keeps a run of frames for each job, for the next draft to reuse.
pub data Draft { file: List<u8>, settings: Settings, boosts: Boosts, runs: List<Run> }

pub spec fn Draft.is_of(self, input: Sound) -> Bool {
  is_sealed(@file)
    and not is_named(@file)
    and describes(@file, input.length(), input.sample_rate, input.channels)
}

pub fn Drafter.unboosted(self) -> Draft {
  claim result.is_of(@input)

  @write_all([0; layout.frames_near_join])
}

// The survey allows for the worst padding, so a draft has some bytes to spare, and a long one has
// plenty. The frames away from the join only have to change if those run out.
pub fn Drafter.with_boosts(self, earlier: Draft, boosts: Boosts) -> Draft {
  claim result.is_of(@input)

  Settings { cutoff, trims, .. } = earlier.settings
  var runs = copy earlier.runs
  for at, job in @survey.jobs {
    if job.place is not none { runs[at] = @write(job, cutoff, boosts) }
  }

  if packing.packed_size(@input.length(), runs) > @allowed { return @write_all(boosts) }
  @finish(runs, cutoff, boosts, trims)
}

fn Drafter.write_all(self, boosts: Boosts) -> Draft {
  claim result.is_of(@input)

  cutoff = @survey.lowest_cutoff_within(8 * @allowed - @survey.fixed_bits, boosts)
  runs = parallel.map(@survey.jobs, job => @write(job, cutoff, boosts))
  @finish(runs, cutoff, boosts, stereo.untrimmed)
}

fn Drafter.write(self, job: Job, cutoff: Cutoff, boosts: Boosts) -> Run {
  var run = Run { boost: if job.place is some(place) { boosts[place] } else { 0 } }
  boosted = @settings(cutoff).boosted(run.boost)
  var output = Writer(@survey.hearings, boosted.cutoff)
  @survey.each_frame(@input, job, (index, edit frame) => {
    coupling = @survey.couplings[index]
    stereo.couple(edit frame, coupling)
    if frame.layout.size == frame_size {
      output.encode(frame, coupling, edit run)
    } else {
      run.add(frames.encode(frame, coupling, boosted))
    }
  })

  run.bytes.shrink_to_fit()
  run
}

// A side that clips gains less than it's given, so its trim may have to be corrected again.
const max_trim_tries = 4

// Packs some runs. In stereo, it corrects the trims until both sides are as loud as they should be.
fn Drafter.finish(
  self,
  take runs: List<Run>,
  cutoff: Cutoff,
  boosts: Boosts,
  trims: Trims,
) -> Draft {
  claim result.is_of(@input)

  var next = copy trims, tries_left = if @input.channels == 2 { max_trim_tries } else { 0 }
  loop {
    settings = @settings(cutoff, next)
    file = packing.pack(@input.length(), settings, runs)
    if tries_left > 0 {
      next = trimming.next_trims(Audition(@input, file, settings), next)
    }

    if next == settings.trims { return Draft { file, settings, boosts, runs } }
    tries_left -= 1
  }
}

fn Drafter.settings(self, cutoff: Cutoff, trims: Trims = stereo.untrimmed) -> Settings {
  Settings { sample_rate: @input.sample_rate, channels: @input.channels, cutoff, trims }
}
