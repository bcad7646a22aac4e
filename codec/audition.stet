// Plays a file that has just been packed, and compares it with its recording over the whole loop.

import parallel
import ./clip
import ./lapped
import ./layout { frame_size }
import ./reader { Reader }
import ./sound { Channels, Sound, max_channels }
import ./steady { Stretch }

// Sums of squares in one channel. They have a scale that depends on how much was played, so only
// their ratios mean anything.
pub data Totals { recorded: i128 = 0, played: i128 = 0, error: i128 = 0 }

pub type Heard = [Totals; max_channels]

// Apart from its seam, a loop is played in pieces of this many stretches.
const piece_size = 4

// This many pieces cover a loop of 65,536 samples. In a longer one they're spread out evenly, and
// stand for the others, so that it's judged as quickly.
const sampled_pieces = 16

pub fn sample(input: Sound, file: [u8], reader: Reader) -> Heard {
  play(input, file, reader, min(piece_count(input), sampled_pieces))
}

pub fn whole(input: Sound, file: [u8], reader: Reader) -> Heard {
  play(input, file, reader, piece_count(input))
}

fn piece_count(input: Sound) -> Int { layout.first_seam_frame(input.length()).ceil_div(piece_size) }

// Plays the seam and `count` pieces.
fn play(input: Sound, file: [u8], reader: Reader, count: Int) -> Heard {
  pieces = piece_count(input)
  parts = parallel.filled_by(count + 1, at => {
    if at == 0 { return play_seam(input, file, reader) }
    play_piece(input, file, reader, (2 * at - 1) * pieces / (2 * count))
  })

  var heard = [Totals {}; max_channels]
  for at, part in parts {
    weight = if count == pieces { 1 } else if at == 0 { count } else { pieces }
    for channel, edit totals in heard {
      totals.recorded += weight * part[channel].recorded
      totals.played += weight * part[channel].played
      totals.error += weight * part[channel].error
    }
  }

  heard
}

fn play_seam(input: Sound, file: [u8], reader: Reader) -> Heard {
  (length, channels) = (input.length(), input.channels)
  seam =
    lapped.synthesise_seam(length, frame => clip.packed_coefficients(file, length, reader, frame))
  before_join = input.samples[layout.steady_end(length) * channels..]
  after_join = input.samples[..layout.steady_start(length) * channels]
  var heard = [Totals {}; max_channels]
  compare(before_join, seam, channels, edit heard)
  compare(after_join, seam[before_join.size..], channels, edit heard)
  heard
}

fn play_piece(input: Sound, file: [u8], reader: Reader, piece: Int) -> Heard {
  (length, channels, first) = (input.length(), input.channels, piece * piece_size)
  var heard = [Totals {}; max_channels], stretch = Stretch.silent()
  for index in first..=min(first + piece_size, layout.first_seam_frame(length)) {
    var frame = clip.packed_coefficients(file, length, reader, index)
    steady.to_pairs(edit frame)
    stretch.advance(frame)
    if index > first {
      start = (index * frame_size - frame_size / 2) * channels
      compare(
        input.samples[start..start + frame_size * channels],
        stretch.samples,
        channels,
        edit heard,
      )
    }
  }

  heard
}

// Adds some recorded samples, and as many of those that were played, to the totals.
simd fn compare(recorded: [i16], played: [i16], channels: Channels, edit heard: Heard) {
  require recorded.size <= played.size, recorded.size <= layout.max_seam_size * max_channels

  for channel in 0..channels {
    if channels == 1 {
      heard[channel].add_channel<1>(recorded, played, channel)
    } else {
      heard[channel].add_channel<2>(recorded, played, channel)
    }
  }
}

inline fn Totals.add_channel<channels>(edit self, recorded: [i16], played: [i16], channel: Int) {
  require 0 <= channel < channels
  require recorded.size <= played.size, recorded.size <= layout.max_seam_size * max_channels

  var before = 0, after = 0, both = 0
  for position in 0..recorded.size / channels {
    at = position * channels + channel
    (was, now) = (i32(recorded[at]), i32(played[at]))
    before += was * was
    after += now * now
    both += was * now
  }

  @recorded += before
  @played += after
  @error += before + after - 2 * both
}
