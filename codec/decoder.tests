import ./frames { Settings }
import ./layout { FrameLayout, Window }
import ./panning
import ./uneven { uneven_frame }

test "a full frame comes out as it does one band at a time" (
  window: Window,
  settings: Settings,
  boost: Boost,
  seed: u64,
) {
  boosted = settings.boosted(boost)
  var original = uneven_frame(window, settings.channels, Int.wrap(seed))
  coupling = panning.couple(edit original)
  bytes = frames.encode(original, coupling, boosted)
  var frame = Frame.silent(FrameLayout { size: frame_size, window: :long }, settings.channels)
  decode(Reader(settings), bytes + [0xff, 0xff], u16(bytes.size), boost, seed, edit frame)
  expect frame == frames.decode(bytes, frame_size, boosted, seed)
}
