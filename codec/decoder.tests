import random
import ./frames { Settings }

// Returns a full frame whose bands have all sorts of levels, with some silent and some tonal.
fn uneven_frame(window: Window, channels: Channels, seed: Int) -> Frame {
  var rng = random.new(seed), level = 0
  var frame = Frame.silent(FrameLayout { size: frame_size, window }, channels)
  for channel in 0..channels {
    for at, edit value in frame.values[channel] {
      if rng.below(4 + at / 8) == 0 { level = (1 << rng.below(22)) - 1 }
      value = i32(if rng.below(50) == 0 { 8 * level } else { rng.between(-level, level) })
    }
  }

  frame
}

test "a full frame comes out as it does one band at a time" (
  window: Window,
  settings: Settings,
  seed: u64,
) {
  bytes = frames.encode(uneven_frame(window, settings.channels, Int.wrap(seed)), settings)
  var frame = Frame.silent(FrameLayout { size: frame_size, window: :long }, settings.channels)
  decode(Reader(settings), bytes + [0xff, 0xff], bytes.size, seed, edit frame)
  expect frame == frames.decode(bytes, frame_size, settings, seed)
}
