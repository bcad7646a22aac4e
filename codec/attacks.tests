import random { Rng }
import ../examples/scenes { Scene }
import ../tests/helpers/rumble
import ../tests/helpers/waves { rounded, tone_at }

// Returns the frames that get short windows, in quiet stereo noise with a click on the right.
fn short_frames(click_at: Int?) -> List<Int> {
  var rng = random.new(1)
  var samples = List.filled_by(2 * 5120, _ => i16(rng.below(200) - 100))
  if click_at is some(at) { samples[2 * at + 1] = 9000 }
  windows = choose_windows(Sound { sample_rate: 48_000, channels: 2, samples })
  List.filled_by(windows.size, frame => frame).filter(frame => windows[frame] == :short)
}

test short_frames {
  none => []
  1500 => [1]
  2050 => [1, 2]  // The frame before overlaps the click.
  3    => [0, 4]  // That frame may be across the join.
  5000 => [4]
}

test "silence and a loop of one sample have no attacks" {
  samples = each(List.filled(3000, i16(0)), List.filled(1, i16(30_000)))
  expect not choose_windows(Sound { sample_rate: 48_000, channels: 1, samples }).has(:short)
}

// Returns the frames that get short windows, in a loop that has some clicks from sample 2,200 on.
fn short_frames_of_clicks(count: Int, spacing: Int) -> List<Int> {
  var samples = List.filled(12 * 1024, i16(0))
  for click in 0..count { samples[(2200 + click * spacing) % samples.size] = 9000 }
  windows = choose_windows(Sound { sample_rate: 48_000, channels: 1, samples })
  List.filled_by(windows.size, frame => frame).filter(frame => windows[frame] == :short)
}

test short_frames_of_clicks {
  3, 700   => [2, 3]                    // A short rattle is still sudden.
  8, 1024  => [2, 3, 4]                 // So is the start of a buzz.
  12, 1024 => []                        // One that goes right round has no start.
  8, 1088  => [2, 3, 4, 5, 6, 7, 8, 9]  // These are too far apart to be a buzz.
}

test "a click that stands out from a buzz gets a short window" {
  var samples = List.filled_by(12_000, at => i16(at % 400 * 10 - 2000))
  samples[5500] = 9000
  windows = choose_windows(Sound { sample_rate: 48_000, channels: 1, samples })
  expect windows[5] == :short and windows.count(window => window == :short) == 1
}

fn short_percent(scene: Scene) -> Int {
  samples = scene.synthesise(96_000)
  windows = choose_windows(Sound { sample_rate: 48_000, channels: 2, samples })
  100 * windows.count(window => window == :short) / windows.size
}

test "drips and clatter get short windows, and wind doesn't" {
  expect 3 <= short_percent(:rain) <= 25
  expect 2 <= short_percent(:market) <= 25
  expect short_percent(:wind) == 0
}

// Returns noise of any pitch from 20 Hz to 1,280 Hz, and of any steepness and loudness.
fn steady_noise(length: Size, edit rng: Rng) -> List<i16> {
  (hertz, level) = (20.0 * 2.0.pow(6.0 * rng.float()), 4000.0 * rng.float())
  rumble.synthesise(length, hertz, rng.below(7), level, edit rng)
}

// Even steady noise has a real jump now and then.
test "steady noise seldom gets a short window" (seed: Int) {
  var rng = random.new(seed)
  samples = steady_noise(64 * 1024, edit rng)
  windows = choose_windows(Sound { sample_rate: 48_000, channels: 1, samples })
  expect windows.count(window => window == :short) <= windows.size / 6
}

test "a drip or a thump that stands out from steady noise always gets a short window" (seed: Int) {
  var rng = random.new(seed)
  var samples = steady_noise(6000, edit rng).map(sample => sample / 256)
  (start, hertz) = (rng.below(6000), 100.0 * 2.0.pow(7.0 * rng.float()))
  for time in 0..2000 {
    level = 20_000.0 * (-F64(time) / 200.0).exp()
    samples[(start + time) % 6000] += rounded(level * tone_at(hertz, time))
  }

  windows = choose_windows(Sound { sample_rate: 48_000, channels: 1, samples })
  expect windows[layout.frame_at(6000, start)] == :short
}
