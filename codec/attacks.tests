import random
import ../examples/scenes { Scene }

// Returns the frames that get short windows, in quiet stereo noise with a click on the right.
fn short_frames(click_at: Int?) -> List<Int> {
  var rng = random.new(1)
  var samples = List.filled_by(2 * 5120, _ => i16(rng.below(200) - 100))
  if click_at is some(at) { samples[2 * at + 1] = 9000 }
  windows = choose_windows(Sound { sample_rate: 48_000, channels: 2, samples })
  List.filled_by(windows.size, frame => frame).filter(frame => windows[frame] == :short)
}

test short_frames {
  none => []
  1500 => [1]
  2050 => [1, 2]  // The frame before overlaps the click.
  3    => [0, 4]  // That frame may be across the join.
  5000 => [4]
}

test "silence and a loop of one sample have no attacks" {
  samples = each(List.filled(3000, i16(0)), List.filled(1, i16(30_000)))
  expect not choose_windows(Sound { sample_rate: 48_000, channels: 1, samples }).has(:short)
}

fn short_percent(scene: Scene) -> Int {
  samples = scene.synthesise(96_000)
  windows = choose_windows(Sound { sample_rate: 48_000, channels: 2, samples })
  100 * windows.count(window => window == :short) / windows.size
}

test "drips and clatter get short windows, and wind doesn't" {
  expect 3 <= short_percent(:rain) <= 25
  expect 2 <= short_percent(:market) <= 25
  expect short_percent(:wind) == 0
}
