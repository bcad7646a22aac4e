// Divides a loop into frames, and a frame into blocks.
//
// A loop is never padded. Its frames have frame_size samples, except that the last two share what's
// left evenly, so neither is too small to overlap its neighbours well.

import ./dct

pub const frame_size = dct.long_size
pub const max_blocks = frame_size / dct.short_size

// Lengths and positions count the samples of one channel.
pub type Length = Int where 1 <= it <= 0xffff_ffff
pub type FrameSize = Int where 1 <= it <= frame_size

pub fn frame_count(length: Length) -> Int { (length + frame_size - 1) / frame_size }

// Returns the position at which a frame starts. After the last frame, that's the loop's length.
pub fn frame_start(length: Length, frame: Int) -> Int {
  require 0 <= frame <= frame_count(length)

  if frame == frame_count(length) {
    length
  } else if frame > 0 and frame == frame_count(length) - 1 {
    ((frame - 1) * frame_size + length) / 2
  } else {
    frame * frame_size
  }
}

pub fn size_of_frame(length: Length, frame: Int) -> FrameSize {
  require 0 <= frame < frame_count(length)

  frame_start(length, frame + 1) - frame_start(length, frame)
}

// Returns the frame that holds a position.
pub fn frame_at(length: Length, position: Int) -> Int {
  require 0 <= position < length

  last = frame_count(length) - 1
  if position >= frame_start(length, last) { last } else { position / frame_size }
}

// The frames form a ring, so the last comes before the first.
pub fn frame_before(length: Length, frame: Int) -> Int {
  if frame == 0 { frame_count(length) - 1 } else { frame - 1 }
}

pub fn frame_after(length: Length, frame: Int) -> Int {
  if frame == frame_count(length) - 1 { 0 } else { frame + 1 }
}

// A frame is one long block, or several short ones if it has a sudden sound.
pub type Window = long | short

pub data FrameLayout { size: FrameSize, window: Window }

pub fn FrameLayout.block_count(self) -> Int {
  match @window {
    :long => 1
    :short => min(max_blocks, @size)
  }
}

// Returns where a block starts and ends in its frame.
pub fn FrameLayout.block(self, block: Int) -> (Int, Int) {
  require 0 <= block < @block_count()

  (block * @size / @block_count(), (block + 1) * @size / @block_count())
}
