// Plays a clip around and around, straight from its compressed bytes.

import ./clip { Clip }
import ./lapped { Frame, Samples }
import ./layout

// A frame's samples depend on its two neighbours, so a player holds three folded frames. Each is
// decoded from its own bytes alone, and so nothing depends on where playback began.
pub type Player {
  clip: Clip,
  pub readonly position: Int,  // This is the next sample to be played, counted in one channel.
  frame: Int,
  before: Frame,
  here: Frame,
  after: Frame,
  samples: Samples,
}
  claim 0 <= @position < @clip.length and @frame == layout.frame_at(@clip.length, @position)
  claim @before == clip.folded_frame(@clip, layout.frame_before(@clip.length, @frame))
  claim @here == clip.folded_frame(@clip, @frame)
  claim @after == clip.folded_frame(@clip, layout.frame_after(@clip.length, @frame))
  claim @samples == lapped.unfold(@before, @here, @after)

// What a loop sounds like at one place. It depends on nothing but the clip.
pub spec fn sample_at(source: Clip, position: Int, channel: Int) -> i16 {
  require 0 <= position < source.length, 0 <= channel < source.channels()

  frame = layout.frame_at(source.length, position)
  samples = lapped.unfold(
    clip.folded_frame(source, layout.frame_before(source.length, frame)),
    clip.folded_frame(source, frame),
    clip.folded_frame(source, layout.frame_after(source.length, frame)),
  )

  samples[(position - layout.frame_start(source.length, frame)) * source.channels() + channel]
}

// Starts at any position, which wraps around the loop.
pub fn Player.new(source: Clip, position: Int = 0) -> Player {
  claim identical(result.clip, source) and result.position == position.floor_mod(source.length)
  claim never allocates
  claim never frees

  start = position.floor_mod(source.length)
  frame = layout.frame_at(source.length, start)
  before = clip.folded_frame(source, layout.frame_before(source.length, frame))
  here = clip.folded_frame(source, frame)
  after = clip.folded_frame(source, layout.frame_after(source.length, frame))
  samples = lapped.unfold(before, here, after)
  Player { clip: source, position: start, frame, before, here, after, samples }
}

// Jumps to any position, which wraps around the loop.
pub fn Player.seek(edit self, position: Int) {
  claim identical(@clip, old @clip) and @position == position.floor_mod(@clip.length)
  claim never allocates
  claim never frees

  self = Player(@clip, position)
}

// Fills `out` with the next samples. In stereo, left and right alternate, so its size must be even.
pub fn Player.play(edit self, edit out: [i16]) {
  require out.size % @clip.channels() == 0

  claim identical(@clip, old @clip)
  claim @position == (old @position + out.size / @clip.channels()) % @clip.length
  claim every at in 0..out.size {
    out[at] == sample_at(
      @clip,
      (old @position + at / @clip.channels()) % @clip.length,
      at % @clip.channels(),
    )
  }

  claim never allocates
  claim never frees
  claim terminates

  channels = @clip.channels()
  var done = 0
  while done < out.size {
    invariant 0 <= done <= out.size and done % channels == 0
    invariant @position == (old @position + done / channels) % @clip.length
    invariant every at in 0..done {
      out[at] == sample_at(@clip, (old @position + at / channels) % @clip.length, at % channels)
    }

    decreases out.size - done

    start = layout.frame_start(@clip.length, @frame)
    end = layout.frame_start(@clip.length, @frame + 1)
    count = min(end - @position, (out.size - done) / channels)
    offset = (@position - start) * channels
    out[done..done + count * channels].copy_from(@samples[offset..offset + count * channels])
    done += count * channels
    if @position + count < end { @position += count } else { @enter_next_frame() }
  }
}

fn Player.enter_next_frame(edit self) {
  claim identical(@clip, old @clip)
  claim @position == layout.frame_start(@clip.length, old @frame + 1) % @clip.length

  frame = layout.frame_after(@clip.length, @frame)
  @frame = frame
  @position = layout.frame_start(@clip.length, frame)
  @before = @here
  @here = @after
  @after = clip.folded_frame(@clip, layout.frame_after(@clip.length, frame))
  @samples = lapped.unfold(@before, @here, @after)
}
