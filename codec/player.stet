// Plays a clip around and around, straight from its compressed bytes.

import ./clip { Clip }
import ./lapped { Frame, Seam }
import ./layout { frame_size }
import ./sound { max_channels }
import ./steady { Stretch }

// A player holds the stretch of samples that leads up to the middle of one frame, and the rest of
// that frame. Each frame is decoded from its own bytes alone, and so nothing depends on where
// playback began.
//
// The seam's odd frames are much slower to transform, so it's decoded once and kept.
pub type Player {
  pub readonly clip: Clip,
  pub readonly position: Int,  // This is the next sample to be played, counted in one channel.
  frame: Int,                  // This is 0 until there's a stretch.
  stretch: Stretch,
  has_seam: Bool,
  seam: Seam,
}
  claim 0 <= @position < @clip.length
  claim 0 <= @frame <= layout.first_seam_frame(@clip.length)
  claim @frame == 0 or @stretch.is_between(pairs_of(@clip, @frame - 1), pairs_of(@clip, @frame))
  claim @frame == 0 or @stretch.last == pairs_of(@clip, @frame)
  claim @frame == 0 or @stretch.last.channels == @clip.channels()
  claim not @has_seam or @seam == seam_of(@clip)

fn seam_of(source: Clip) -> Seam {
  lapped.synthesise_seam(source.length, frame => clip.coefficients(source, frame))
}

inline fn pairs_of(source: Clip, frame: Int) -> Frame {
  claim result.channels == source.channels()

  var pairs = clip.coefficients(source, frame)
  steady.to_pairs(edit pairs)
  pairs
}

// What a loop sounds like at one place. It depends on nothing but the clip.
pub spec fn sample_at(source: Clip, position: Int, channel: Int) -> i16 {
  require 0 <= position < source.length, 0 <= channel < source.channels()

  if layout.is_steady(source.length, position) {
    shifted = position + frame_size / 2
    frame = shifted / frame_size
    steady.sample_between(
      pairs_of(source, frame - 1),
      pairs_of(source, frame),
      source.channels(),
      shifted % frame_size * source.channels() + channel,
    )
  } else {
    seam_of(source)[layout.place_in_seam(source.length, position) * source.channels() + channel]
  }
}

// Starts at any position, which wraps around the loop.
pub fn Player.new(source: Clip, position: Int = 0) -> Player {
  claim identical(result.clip, source) and result.position == position.floor_mod(source.length)
  claim never allocates
  claim never frees

  Player {
    clip: source,
    position: position.floor_mod(source.length),
    frame: 0,
    stretch: Stretch.silent(),
    has_seam: false,
    seam: [0; layout.max_seam_size * max_channels],
  }
}

// Jumps to any position, which wraps around the loop.
pub fn Player.seek(edit self, position: Int) {
  claim identical(@clip, old @clip) and @position == position.floor_mod(@clip.length)
  claim never allocates
  claim never frees

  @position = position.floor_mod(@clip.length)
}

// Fills `out` with the next samples. In stereo, left and right alternate, so its size must be even.
pub fn Player.play(edit self, edit out: [i16]) {
  require out.size % @clip.channels() == 0

  claim identical(@clip, old @clip)
  claim @position == (old @position + out.size / @clip.channels()) % @clip.length
  claim every at in 0..out.size {
    out[at] == sample_at(
      @clip,
      (old @position + at / @clip.channels()) % @clip.length,
      at % @clip.channels(),
    )
  }

  claim never allocates
  claim never frees
  claim terminates

  channels = @clip.channels()
  var done = 0
  while done < out.size {
    invariant 0 <= done <= out.size and done % channels == 0
    invariant @position == (old @position + done / channels) % @clip.length
    invariant every at in 0..done {
      out[at] == sample_at(@clip, (old @position + at / channels) % @clip.length, at % channels)
    }

    decreases out.size - done

    done += @play_some(edit out[done..])
  }
}

// Fills the start of `out`, as far as the end of the stretch or the seam that the player is in, or
// the join. Returns how much it filled.
inline fn Player.play_some(edit self, edit out: [i16]) -> Int {
  proved require out.size > 0 and out.size % @clip.channels() == 0

  claim identical(@clip, old @clip)
  claim 0 < result <= out.size and result % @clip.channels() == 0
  claim old @position + result / @clip.channels() <= @clip.length
  claim @position == (old @position + result / @clip.channels()) % @clip.length
  claim every at in 0..result {
    out[at] == sample_at(@clip, old @position + at / @clip.channels(), at % @clip.channels())
  }

  (length, channels) = (@clip.length, @clip.channels())
  wanted = out.size >> (channels - 1)
  var count = 0
  if layout.is_steady(length, @position) {
    shifted = @position + frame_size / 2
    if @frame != shifted / frame_size { @decode_stretch(shifted / frame_size) }
    place = shifted % frame_size
    count = min(frame_size - place, wanted)
    out[..count * channels].copy_from(
      @stretch.samples[place * channels..(place + count) * channels]
    )
  } else {
    if not @has_seam { @decode_seam() }
    place = layout.place_in_seam(length, @position)
    end = if @position < layout.steady_start(length) { layout.steady_start(length) } else { length }
    count = min(end - @position, wanted)
    out[..count * channels].copy_from(@seam[place * channels..(place + count) * channels])
  }

  @position = if @position + count == length { 0 } else { @position + count }
  count * channels
}

fn Player.decode_stretch(edit self, frame: Int) {
  require 1 <= frame <= layout.first_seam_frame(@clip.length)

  claim identical(@clip, old @clip) and @position == old @position and @frame == frame

  if @frame == 0 or @frame != frame - 1 { @stretch.advance(pairs_of(@clip, frame - 1)) }
  @stretch.advance(pairs_of(@clip, frame))
  @frame = frame
}

fn Player.decode_seam(edit self) {
  @seam = seam_of(@clip)
  @has_seam = true
}
