import cursor/low_bits { Writer }
import ./lapped { Frame }
import ./layout { FrameLayout }

const no_details = Settings { sample_rate: 48_000, channels: 2, cutoff: masking.highest_cutoff }

fn is_accepted(bytes: [u8], stored: Size, settings: Settings) -> Bool {
  Reader(settings).accepts(bytes, u16(stored), frame_size, 0)
}

fn expect_same_verdict(bytes: [u8], stored: Size, settings: Settings) {
  var is_good = true
  _ = frames.parse(bytes[..stored], frame_size, settings) catch _ { is_good = false }
  expect is_accepted(bytes, stored, settings) == is_good
}

test "a full frame that's cut or has any bit flipped is judged as it is one band at a time" {
  settings = Settings { ..no_details, channels: 1, cutoff: 100 }
  var frame = Frame.silent(FrameLayout { size: frame_size, window: each(Window.all) }, 1)
  for at in 0..40 { frame.values[0][at] = i32(at * at * at % 1000 * 50) }
  var bytes = frames.encode(frame, none, settings)
  expect is_accepted(bytes, bytes.size, settings)
  for stored in 0..=bytes.size + 1 { expect_same_verdict(bytes + [0], stored, settings) }
  for bit in 0..8 * bytes.size {
    bytes[bit / 8] ^= u8(1) << (bit % 8)
    expect_same_verdict(bytes, bytes.size, settings)
    bytes[bit / 8] ^= u8(1) << (bit % 8)
  }
}

// Whether a long stereo frame is accepted, if each channel's first bands have some energies.
fn accepts_energies(left: [Int], right: [Int]) -> Bool {
  var writer = Writer.new()
  writer.put(0, 2)
  for energies in [left, right] {
    var below = 0
    for at in 0..bands.max_bands {
      energy = energies.get(at) else 0
      number = if energy > below { 2 * (energy - below) } else { 1 + 2 * (below - energy) }
      writer.unary(u32(number.bit_width() - 1))
      writer.put(number, number.bit_width() - 1)
      below = energy
    }
  }

  bytes = writer.finish()
  is_accepted(bytes, bytes.size, no_details)
}

test "a full frame that's impossibly loud or quiet is refused" {
  expect accepts_energies([42], [41, 40]) and accepts_energies([35; 42], [35; 42])
  expect not accepts_energies([42], [42]) and not accepts_energies([37; 42], [37; 42])
  expect not accepts_energies([44], [1]) and not accepts_energies([5], [5, -1])
}
