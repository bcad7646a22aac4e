import random

test "full frames have the same coefficients as they do by the general transform" {
  var rng = random.new(1)
  (channels, pattern, first) = (each(1, 2), each(0b0000_0000, 0b0001_0110, 0b0010_1001), each(0, 2))
  samples = List.filled_by(8000 * channels, _ => i16(rng.below(65_536) - 32_768))
  sound = Sound { sample_rate: 48_000, channels, samples }
  windows = List.filled_by(8, frame => Window.all[(pattern >> frame) & 1])
  var next = first
  analyse_each(sound, windows, first, 8, (index, edit frame) => {
    expect index == next and frame == lapped.analyse(sound, windows, index)
    next += 1
  })

  expect next == 8
}
