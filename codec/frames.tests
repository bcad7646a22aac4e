import random
import ./panning

const mono = Settings { sample_rate: 48_000, channels: 1, cutoff: masking.highest_cutoff }

fn noise_frame(shape: FrameLayout, channels: Channels, seed: Int) -> Frame {
  var rng = random.new(seed), frame = Frame.silent(shape, channels)
  for channel in 0..channels {
    for at in 0..shape.size {
      frame.values[channel][at] = i32(rng.between(-500_000, 500_000))
    }
  }

  frame
}

test "a frame has the bits that were worked out by hand" {
  // A long window is 0. An energy of 2 is the change numbered 4, which is 001 and then 00.
  var frame = Frame.silent(FrameLayout { size: 1, window: :long }, 1)
  frame.values[0][0] = 2 << lapped.extra_bits
  expect encode(frame, none, mono) == [0b00_100_0]
  expect decode([0b00_100_0], 1, mono, 0).values[0][0].abs() == 2 << lapped.extra_bits
}

test "every change of energy comes back" {
  for change in -masking.max_energy..=masking.max_energy {
    var writer = Writer.new()
    write_change(change, edit writer)
    bytes = writer.finish()
    var reader = low_bits.reader(bytes)
    expect read_change(edit reader) == change
  }
}

test "a frame reads back, at the size that its survey foretold" (
  shape: FrameLayout,
  settings: Settings,
  seed: Int,
) {
  var frame = noise_frame(shape, settings.channels, seed), demands = List<Demand>()
  coupling = panning.couple(edit frame)
  bits = survey(frame, coupling, settings.sample_rate, edit demands)
  bytes = encode(frame, coupling, settings)
  expect bytes.size
    == (bits + demands.sum(demand => demand.plan(settings.cutoff).bits())).ceil_div(8)
  expect parse(bytes, shape.size, settings) succeeds
  expect decode(bytes, shape.size, settings, 0).layout == shape
}

test "with every bit that it can use, a frame's low bands come back closely" {
  shape = FrameLayout { size: each(1024, 777), window: each(Window.all) }
  settings = Settings { ..mono, channels: 2, cutoff: masking.lowest_cutoff }
  frame = noise_frame(shape, 2, 1)
  var coupled = copy frame
  coupling = panning.couple(edit coupled)
  result = decode(encode(coupled, coupling, settings), shape.size, settings, 0)
  (start, _) = shape.block(shape.block_count() - 1)
  for channel in 0..2 {
    for at in start..start + 12 {
      expect (result.values[channel][at] - frame.values[channel][at]).abs() < 15_000
    }
  }
}

test "a frame that's cut short or has bytes left over is refused" {
  settings = Settings { ..mono, cutoff: 0 }
  bytes = encode(noise_frame(FrameLayout { size: 1024, window: :long }, 1, 1), none, settings)
  for size in 0..bytes.size {
    expect parse(bytes[..size], 1024, settings) fails Malformed {}
  }

  expect parse(bytes + [0], 1024, settings) fails Malformed {}
}

// Returns a frame of two bands with no details.
fn with_energies(first: Int, second: Int) -> List<u8> {
  var writer = Writer.new()
  writer.put(0, 1)
  write_change(first, edit writer)
  write_change(second - first, edit writer)
  writer.finish()
}

test "a frame that's impossibly loud or quiet is refused" {
  expect parse(with_energies(42, 42), 2, mono) succeeds
  expect parse(with_energies(42, 43), 2, mono) fails Malformed {}
  expect parse(with_energies(44, 1), 2, mono) fails Malformed {}
  expect parse(with_energies(5, -1), 2, mono) fails Malformed {}
}

// Returns the start of a frame, as far as its first energy.
fn mode_bytes(pans: Pans, energy: Energy = 0) -> List<u8> {
  var writer = Writer.new()
  write_mode(Frame.silent(FrameLayout { size: 1, window: :long }, 2), pans, edit writer)
  write_change(energy, edit writer)
  writer.finish()
}

test "a frame's pans have the bits that were worked out by hand" {
  expect mode_bytes(stereo.centred) == [0b1_10]

  // After seven zeros, the first band is 1 on, which is 010. Its change of -1 is 011, and 1 ends.
  expect mode_bytes([-1; max_bands]) == [0b000000_10, 0b1_110_010_0, 0b1]
}

test "no energy is taken for pans" {
  bytes = mode_bytes(stereo.centred, each(0..=masking.max_energy))
  var reader = low_bits.reader(bytes)
  expect read_mode(edit reader, 2) == (Window.long, stereo.centred) and not has_pans(bytes, 2)
}

test "any pans come back" (pans: Pans, energy: Energy) {
  bytes = mode_bytes(pans, energy)
  var reader = low_bits.reader(bytes)
  expect read_mode(edit reader, 2) == (Window.long, pans)
  expect has_pans(bytes, 2) == (pans != stereo.centred) and not has_pans(bytes, 1)
}

test "a pan that's beyond a side or the last band, or out of order, is refused" {
  var writer = Writer.new()
  for change in each([1, 32][..], [1, -31, 1, -1][..], [43, 1][..], [5, 1, -1, 1][..]) + [0] {
    write_change(change, edit writer)
  }

  bytes = writer.finish()
  var reader = low_bits.reader(bytes)
  expect read_pans(edit reader) fails Malformed {}
}
