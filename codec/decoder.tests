import ./frames { Settings }
import ./layout { FrameLayout, Window }
import ./uneven { uneven_frame }

test "a full frame comes out as it does one band at a time" (
  window: Window,
  settings: Settings,
  boost: Boost,
  seed: u64,
) {
  boosted = settings.boosted(boost)
  bytes = frames.encode(uneven_frame(window, settings.channels, Int.wrap(seed)), boosted)
  var frame = Frame.silent(FrameLayout { size: frame_size, window: :long }, settings.channels)
  decode(Reader(settings), bytes + [0xff, 0xff], u16(bytes.size), boost, seed, edit frame)
  expect frame == frames.decode(bytes, frame_size, boosted, seed)
}
