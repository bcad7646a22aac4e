// Plays a file that has just been packed, and compares it with its recording.

import parallel
import ./clip
import ./frames { Settings }
import ./lapped { Frame }
import ./layout { frame_size }
import ./reader { Reader }
import ./sound { Channels, Sound, max_channels }
import ./steady { Samples, Stretch }

pub type Audition { pub readonly input: Sound, file: [u8], reader: Reader }

// Takes the settings that the file was packed with.
pub fn Audition.new(input: Sound, file: [u8], settings: Settings) -> Audition {
  Audition { input, file, reader: Reader(settings) }
}

pub fn Audition.coefficients(self, frame: Int) -> Frame {
  clip.packed_coefficients(@file, @input.length(), @reader, frame)
}

pub type Listening = go_on | stop

// Plays from the middle of one full frame to the middle of a later one. It gives `listen` the
// position at which each stretch starts, and its samples.
pub inline fn Audition.play_stretches(
  self,
  first: Int,
  last: Int,
  listen: fn(Int, Samples) -> Listening,
) {
  var stretch = Stretch.silent()
  for frame in first..=last {
    var pairs = @coefficients(frame)
    steady.to_pairs(edit pairs)
    stretch.advance(pairs)
    if frame == first { continue }
    if listen(frame * frame_size - frame_size / 2, stretch.samples) == :stop { return }
  }
}

// Sums of squares in one channel. They have a scale that depends on how much was played, so only
// their ratios mean anything.
pub data Totals { recorded: i128 = 0, played: i128 = 0, error: i128 = 0 }

pub type Heard = [Totals; max_channels]

// Apart from its seam, a loop is played in pieces of this many stretches.
const piece_size = 4

// This many pieces cover a loop of 65,536 samples. In a longer one they're spread out evenly, and
// stand for the others, so that it's judged as quickly.
const sampled_pieces = 16

// Plays enough of the loop to stand for all of it.
pub fn Audition.sample(self) -> Heard { @play(min(@piece_count(), sampled_pieces)) }

pub fn Audition.whole(self) -> Heard { @play(@piece_count()) }

fn Audition.piece_count(self) -> Int {
  layout.first_seam_frame(@input.length()).ceil_div(piece_size)
}

// Plays the seam and `count` pieces.
fn Audition.play(self, count: Int) -> Heard {
  pieces = @piece_count()
  parts = parallel.filled_by(count + 1, at => {
    if at == 0 { @play_seam() } else { @play_piece((2 * at - 1) * pieces / (2 * count)) }
  })

  var heard = [Totals {}; max_channels]
  for at, part in parts {
    weight = if count == pieces { 1 } else if at == 0 { count } else { pieces }
    for channel, edit totals in heard {
      totals.recorded += weight * part[channel].recorded
      totals.played += weight * part[channel].played
      totals.error += weight * part[channel].error
    }
  }

  heard
}

fn Audition.play_seam(self) -> Heard {
  (length, channels) = (@input.length(), @input.channels)
  seam = lapped.synthesise_seam(length, frame => @coefficients(frame))
  before_join = @input.samples[layout.steady_end(length) * channels..]
  after_join = @input.samples[..layout.steady_start(length) * channels]
  var heard = [Totals {}; max_channels]
  compare(before_join, seam, channels, edit heard)
  compare(after_join, seam[before_join.size..], channels, edit heard)
  heard
}

fn Audition.play_piece(self, piece: Int) -> Heard {
  (channels, first) = (@input.channels, piece * piece_size)
  last = min(first + piece_size, layout.first_seam_frame(@input.length()))
  var heard = [Totals {}; max_channels]
  @play_stretches(first, last, (start, played) => {
    recorded = @input.samples[start * channels..(start + frame_size) * channels]
    compare(recorded, played, channels, edit heard)
    :go_on
  })

  heard
}

// Adds some recorded samples, and as many of those that were played, to the totals.
simd fn compare(recorded: [i16], played: [i16], channels: Channels, edit heard: Heard) {
  require recorded.size <= played.size, recorded.size <= layout.max_seam_size * max_channels

  for channel in 0..channels {
    if channels == 1 {
      heard[channel].add_channel<1>(recorded, played, channel)
    } else {
      heard[channel].add_channel<2>(recorded, played, channel)
    }
  }
}

inline fn Totals.add_channel<channels>(edit self, recorded: [i16], played: [i16], channel: Int) {
  require 0 <= channel < channels
  require recorded.size <= played.size, recorded.size <= layout.max_seam_size * max_channels

  var before = 0, after = 0, both = 0
  for position in 0..recorded.size / channels {
    at = position * channels + channel
    (was, now) = (i32(recorded[at]), i32(played[at]))
    before += was * was
    after += now * now
    both += was * now
  }

  @recorded += before
  @played += after
  @error += before + after - 2 * both
}
