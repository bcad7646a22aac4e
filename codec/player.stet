// Plays a clip around and around, straight from its compressed bytes.

import ./clip { Clip }
import ./lapped { Frame, Samples }
import ./layout

// A frame's samples depend on its two neighbours, so a player holds three folded frames. Each is
// decoded from its own bytes alone, and so nothing depends on where playback began.
pub type Player {
  clip: Clip,
  pub readonly position: Int,  // This is the next sample to be played, counted in one channel.
  frame: Int,
  before: Frame,
  here: Frame,
  after: Frame,
  samples: Samples,
}

// Starts at any position, which wraps around the loop.
pub fn Player.new(source: Clip, position: Int = 0) -> Player {
  claim never allocates
  claim never frees

  start = position.floor_mod(source.length)
  frame = layout.frame_at(source.length, start)
  before = clip.folded_frame(source, layout.frame_before(source.length, frame))
  here = clip.folded_frame(source, frame)
  after = clip.folded_frame(source, layout.frame_after(source.length, frame))
  samples = lapped.unfold(before, here, after)
  Player { clip: source, position: start, frame, before, here, after, samples }
}

// Jumps to any position, which wraps around the loop.
pub fn Player.seek(edit self, position: Int) {
  claim never allocates
  claim never frees

  self = Player(@clip, position)
}

// Fills `out` with the next samples. In stereo, left and right alternate, so its size must be even.
pub fn Player.play(edit self, edit out: [i16]) {
  require out.size % @clip.channels() == 0

  claim never allocates
  claim never frees

  channels = @clip.channels()
  var done = 0
  while done < out.size {
    start = layout.frame_start(@clip.length, @frame)
    end = layout.frame_start(@clip.length, @frame + 1)
    count = min(end - @position, (out.size - done) / channels)
    offset = (@position - start) * channels
    out[done..done + count * channels].copy_from(@samples[offset..offset + count * channels])
    done += count * channels
    if @position + count < end { @position += count } else { @enter_next_frame() }
  }
}

fn Player.enter_next_frame(edit self) {
  frame = layout.frame_after(@clip.length, @frame)
  @frame = frame
  @position = layout.frame_start(@clip.length, frame)
  @before = @here
  @here = @after
  @after = clip.folded_frame(@clip, layout.frame_after(@clip.length, frame))
  @samples = lapped.unfold(@before, @here, @after)
}
