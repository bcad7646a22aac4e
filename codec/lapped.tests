import math { pi }
import random
import ./steady

type TestLength = Int where 1 <= it <= 8000

fn loud_noise(size: Size, seed: Int) -> List<i16> {
  var rng = random.new(seed)
  List.filled_by(size, _ => i16(rng.below(65_536) - 32_768))
}

// Each bit of the pattern chooses one frame's window.
fn windows_from(pattern: Int, length: Int) -> List<Window> {
  List.filled_by(layout.frame_count(length), frame => Window.all[(pattern >> frame) & 1])
}

fn expect_round_trip(samples: [i16], channels: Channels, pattern: Int) {
  sound = Sound { sample_rate: 48_000, channels, samples }
  result = steady.round_trip(sound, windows_from(pattern, sound.length()))
  expect result.size == samples.size
  for at, sample in samples { expect (Int(result[at]) - sample).abs() <= 1 }
}

test "a loop comes back across every sequence of windows" {
  expect_round_trip(loud_noise(each(4096, 3073, 3700), 1), 1, each(0..16))
}

test "a loop with full frames outside its seam comes back across every sequence of windows" {
  expect_round_trip(loud_noise(6000, 1), 1, each(0..16))
}

test "the shortest loops come back" {
  length = each(1, 2, 3, 7, 8, 9, 15, 17, 128, 1023, 1024, 1025, 2047)
  expect_round_trip(loud_noise(2 * length, 2), 2, each(0..4))
}

test "any loop comes back" (length: TestLength, channels: Channels, pattern: u8, seed: Int) {
  expect_round_trip(loud_noise(length * channels, seed), channels, pattern)
}

test "the loudest loops come back" {
  period = each(1, 2, 50, 9999)
  samples = List.filled_by(3500, at => if at / period % 2 == 0 { i16(-32_768) } else { 32_767 })
  expect_round_trip(samples, 1, each(0b0000, 0b0110, 0b1001))
}

// The window's height, at a distance inside an edge whose overlap reaches this far each way.
fn plain_slope(inside: F64, reach: Int) -> F64 {
  progress = ((inside + F64(reach)) / F64(2 * reach)).clamp(0.0, 1.0)
  (pi / 2.0 * (pi / 2.0 * progress).sin().powi(2)).sin()
}

// One coefficient of the textbook MDCT, whose window wraps around the loop.
fn plain_mdct(samples: [i16], start: Int, size: Int, reaches: (Int, Int), bin: Int) -> F64 {
  var sum = 0.0
  for at in -reaches.0..size + reaches.1 {
    time = F64(at) + 0.5
    height = plain_slope(time, reaches.0) * plain_slope(F64(size) - time, reaches.1)
    sample = F64(samples[(start + at).floor_mod(samples.size)])
    sum += sample * height * (pi / F64(size) * time * (F64(bin) + 0.5)).cos()
  }

  sum * (2.0 / F64(size)).sqrt()
}

// A round trip would also pass if the blocks didn't overlap at all.
test "the coefficients are the textbook MDCT's, across the join and at a switch" {
  samples = loud_noise(3472, 3)  // The frames have 1024, 1024, 712 and 712 samples.
  sound = Sound { sample_rate: 48_000, channels: 1, samples }
  windows = [Window.long, :short, :long, :long]
  (frame, offset, size, reaches) = each(
    (0, 0, 1024, (356, 64)),
    (1, 0, 128, (64, 64)),
    (1, 896, 128, (64, 64)),
    (2, 0, 712, (64, 356)),
    (3, 0, 712, (356, 356)),
  )

  coefficients = analyse(sound, windows, frame).values[0]
  for bin in 0..size by 37 {
    exact = plain_mdct(samples, layout.frame_start(3472, frame) + offset, size, reaches, bin)
    expect (F64(coefficients[offset + bin]) / F64(1 << extra_bits) - exact).abs() < 0.25
  }
}

// Returns a frame whose blocks have the largest norm that the transform allows. All of it is in one
// coefficient, or else comes out in one place, which is some sixteenths of the way along.
fn loudest_frame(shape: FrameLayout, is_click: Bool, sixteenths: Int) -> Frame {
  var frame = Frame.silent(shape, 1)
  for block in 0..shape.block_count() {
    (start, end) = shape.block(block)
    along = if block % 2 == 0 { sixteenths } else { 16 - sixteenths }
    frame.values[0][start + (end - start - 1) * along / 16] = (1 << 29) - 256
  }

  if is_click { frame.transform_blocks() }
  frame
}

// The textbook inverse MDCT of a ring of mono frames, in steps of a sample.
fn plain_synthesis(frames: [Frame]) -> List<F64> {
  var blocks = List<List<i32>>(), start = 0
  for frame in frames {
    for block in 0..frame.layout.block_count() {
      (from, to) = frame.layout.block(block)
      blocks.push(copy frame.values[0][from..to])
    }
  }

  length = blocks.sum(block => block.size)
  var samples = List.filled(length, 0.0)
  for index, block in blocks {
    size = block.size
    back = min(size, blocks[(index - 1).floor_mod(blocks.size)].size) / 2
    ahead = min(size, blocks[(index + 1) % blocks.size].size) / 2
    cosines = List.filled_by(8 * size, at => (pi * F64(at) / F64(4 * size)).cos())
    for at in -back..size + ahead {
      var sum = 0.0
      for bin, value in block {
        sum += F64(value) * cosines[(2 * at + 1).abs() * (2 * bin + 1) % cosines.size]
      }

      height = plain_slope(F64(at) + 0.5, back) * plain_slope(F64(size - at) - 0.5, ahead)
      samples[(start + at).floor_mod(length)] += sum * height * (2.0 / F64(size)).sqrt() / 128.0
    }

    start += size
  }

  samples
}

// The transforms' inner loops have no guards, so only their answers would show an overflow. Clicks
// in neighbouring blocks mirror each other, so that they add up where they're unfolded.
test "the loudest tones and clicks come out as the textbook's, in the seam and outside it" {
  set_time_limit(120s)
  (length, is_click, sixteenths) = (4500, each(false, true), each(0, 7, 16))
  windows = windows_from(each(0b00000, 0b11111, 0b01010), length)
  frames = List.filled_by(windows.size, index => {
    shape = FrameLayout { size: layout.size_of_frame(length, index), window: windows[index] }
    loudest_frame(shape, is_click, if index % 2 == 0 { sixteenths } else { 16 - sixteenths })
  })

  var played = List<i16>(), stretch = steady.Stretch.silent()
  for index in 0..=layout.first_seam_frame(length) {
    var pairs = copy frames[index]
    steady.to_pairs(edit pairs)
    stretch.advance(pairs)
    if index > 0 { played.extend(stretch.samples[..frame_size]) }
  }

  played.extend(synthesise_seam(length, index => frames[index]))
  exact = plain_synthesis(frames)
  for at, sample in played[..length] {
    expected = exact[(at + layout.steady_start(length)) % length].clamp(-32_768.0, 32_767.0)
    expect (F64(sample) - expected).abs() <= 1.0
  }
}
