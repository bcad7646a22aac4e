import random
import ./lapped { Frame }
import ./layout { FrameLayout, Window, frame_size }
import ./sound { Channels }

// Returns a full frame whose bands have all sorts of levels, with some silent and some tonal.
pub fn uneven_frame(window: Window, channels: Channels, seed: Int) -> Frame {
  var rng = random.new(seed), level = 0
  var frame = Frame.silent(FrameLayout { size: frame_size, window }, channels)
  for channel in 0..channels {
    for at, edit value in frame.values[channel] {
      if rng.below(4 + at / 8) == 0 { level = (1 << rng.below(22)) - 1 }
      value = i32(if rng.below(50) == 0 { 8 * level } else { rng.between(-level, level) })
    }
  }

  frame
}
