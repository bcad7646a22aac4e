// Divides a loop into frames, and a frame into blocks.
//
// A loop is never padded. Its frames have frame_size samples, except that the last two share what's
// left evenly, so neither is too small to overlap its neighbours well.

import ./dct

pub const frame_size = dct.long_size
pub const max_blocks = frame_size / dct.short_size

// Lengths and positions count the samples of one channel.
pub type Length = Int where 1 <= it <= 0xffff_ffff
pub type FrameSize = Int where 1 <= it <= frame_size

pub fn frame_count(length: Length) -> Int { (length + frame_size - 1) / frame_size }

// Returns the position at which a frame starts. After the last frame, that's the loop's length.
pub fn frame_start(length: Length, frame: Int) -> Int {
  require 0 <= frame <= frame_count(length)

  if frame == frame_count(length) {
    length
  } else if frame > 0 and frame == frame_count(length) - 1 {
    ((frame - 1) * frame_size + length) / 2
  } else {
    frame * frame_size
  }
}

pub fn size_of_frame(length: Length, frame: Int) -> FrameSize {
  require 0 <= frame < frame_count(length)

  claim length < frame_size or result >= frame_size / 2

  frame_start(length, frame + 1) - frame_start(length, frame)
}

// Returns the frame that holds a position.
pub fn frame_at(length: Length, position: Int) -> Int {
  require 0 <= position < length

  claim 0 <= result < frame_count(length)
  claim frame_start(length, result) <= position < frame_start(length, result + 1)

  last = frame_count(length) - 1
  if position >= frame_start(length, last) { last } else { position / frame_size }
}

// The frames form a ring, so the last comes before the first.
pub fn frame_before(length: Length, frame: Int) -> Int {
  require 0 <= frame < frame_count(length)

  if frame == 0 { frame_count(length) - 1 } else { frame - 1 }
}

pub fn frame_after(length: Length, frame: Int) -> Int {
  require 0 <= frame < frame_count(length)

  if frame == frame_count(length) - 1 { 0 } else { frame + 1 }
}

// The last two frames may have odd sizes. The seam is all that they overlap, from the middle of the
// frame before them, across the join, to the middle of the first frame. The rest of the loop is
// steady, and a short loop has none of that.
pub const max_seam_size = 3 * frame_size

pub fn first_seam_frame(length: Length) -> Int { max(frame_count(length) - 3, 0) }

pub fn steady_start(length: Length) -> Int { size_of_frame(length, 0) / 2 }

pub fn steady_end(length: Length) -> Int {
  first_seam_frame(length) * frame_size + steady_start(length)
}

pub fn is_steady(length: Length, position: Int) -> Bool {
  frame_size / 2 <= position < first_seam_frame(length) * frame_size + frame_size / 2
}

// Returns how far into the seam a position is.
pub fn place_in_seam(length: Length, position: Int) -> Int {
  end = steady_end(length)
  if position >= end { position - end } else { position + length - end }
}

// The frames near the join are the first two and the last four. They're all that overlap a loop's
// first 1,024 samples or its last 2,048, and they include any of an odd size.
pub const frames_after_join = 2
const frames_before_join = 4
pub const frames_near_join = frames_after_join + frames_before_join

// Returns them in the file's order, as every list about them is. A short loop has fewer.
pub fn near_join(count: Size) -> List<Size> {
  skipped = max(count - frames_near_join, 0)
  List.filled_by(count - skipped, place => {
    if place < frames_after_join { place } else { place + skipped }
  })
}

// A frame is one long block, or several short ones if it has a sudden sound.
pub type Window = long | short

pub data FrameLayout { size: FrameSize, window: Window }

pub fn FrameLayout.block_count(self) -> Int {
  match @window {
    :long => 1
    :short => min(max_blocks, @size)
  }
}

// Returns where a block starts and ends in its frame.
pub fn FrameLayout.block(self, block: Int) -> (Int, Int) {
  require 0 <= block < @block_count()

  claim 0 <= result.0 < result.1 <= @size
  claim @window == :long or result.1 - result.0 <= dct.short_size

  (block * @size / @block_count(), (block + 1) * @size / @block_count())
}
