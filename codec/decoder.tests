import ./frames { Settings }
import ./layout { FrameLayout, Window }
import ./uneven { uneven_frame }

test "a full frame comes out as it does one band at a time" (
  window: Window,
  settings: Settings,
  seed: u64,
) {
  bytes = frames.encode(uneven_frame(window, settings.channels, Int.wrap(seed)), settings)
  var frame = Frame.silent(FrameLayout { size: frame_size, window: :long }, settings.channels)
  decode(Reader(settings), bytes + [0xff, 0xff], u16(bytes.size), seed, edit frame)
  expect frame == frames.decode(bytes, frame_size, settings, seed)
}
