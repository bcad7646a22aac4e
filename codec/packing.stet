// Puts a loop's encoded frames together as a file.

import ./formats { Needs }
import ./frames { Settings }
import ./header { describes, has_cutoff }
import ./index { StoredSize, overhead }
import ./layout { Length }
import ./masking { Boost }
import ./naming { is_named }
import ./seals { is_sealed }
import ./stereo

// Some encoded frames that have the same boost, end to end.
pub data Run { boost: Boost = 0, bytes: List<u8> = [], sizes: List<StoredSize> = [] }

pub fn Run.add(edit self, frame: [u8]) {
  @bytes.extend(frame)
  @sizes.push(u16(frame.size))
}

pub fn packed_size(length: Length, runs: [Run]) -> Int {
  overhead(length) + runs.sum(run => run.bytes.size)
}

// Returns the file that holds some runs of frames.
pub fn pack(length: Length, settings: Settings, runs: [Run]) -> List<u8> {
  require runs.sum(run => run.sizes.size) == layout.frame_count(length)

  claim describes(result, length, settings.sample_rate, settings.channels)
  claim has_cutoff(result, settings.cutoff)
  claim is_sealed(result) and not is_named(result)
  claim result.size == overhead(length) + runs.sum(run => run.bytes.size)

  var file = List<u8>(), frame = 0
  var needs = Needs {
    boosts: runs.any(run => run.boost > 0),
    trims: settings.channels == 2 and settings.trims != stereo.untrimmed,
  }

  file.reserve_exact(packed_size(length, runs))
  file.grow_to(overhead(length), 0)
  for run in runs {
    var start = file.size
    file.extend(run.bytes)
    for size in run.sizes {
      needs.pans = needs.pans or frames.has_pans(file[start..start + size], settings.channels)
      index.enter(edit file, frame, start, size, run.boost)
      (frame, start) = (frame + 1, start + size)
    }
  }

  header.write(edit file, formats.earliest_for(needs), length, settings)
  file
}
