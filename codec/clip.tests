import crc
import ./bands { Bands }
import ./frames { Settings }
import ./header { channels_at, cutoff_at, length_at, sample_rate_at, trims_at }
import ./layout { FrameLayout }
import ./masking { Boost }
import ./packing { Run, pack }
import ./panning
import ./seals { size_at }
import ../tests/helpers/checksums

const settings = Settings { sample_rate: 44_100, channels: 1, cutoff: -300 }

fn pack_frames(length: Length, with_settings: Settings, encoded: [List<u8>]) -> List<u8> {
  var runs = List.filled(encoded.size.ceil_div(5), Run {})
  for frame, bytes in encoded { runs[frame / 5].add(bytes) }
  pack(length, with_settings, runs)
}

// Returns a file whose frames are silent, except that the last has one coefficient.
fn sample_file(length: Length, boost: Boost = 0) -> List<u8> {
  count = layout.frame_count(length)
  runs = List.filled_by(count, index => {
    var frame =
      Frame.silent(FrameLayout { size: layout.size_of_frame(length, index), window: :long }, 1)
    if index == count - 1 { frame.values[0][0] = 1 << 20 }
    var run = Run { boost }
    run.add(frames.encode(frame, none, settings.boosted(boost)))
    run
  })

  pack(length, settings, runs)
}

// Mends the size and the checksum of a changed file, in any format.
fn resealed(take file: List<u8>) -> List<u8> {
  file.store_le64(size_at, u64(file.size))
  checksums.mend(edit file)
  file
}

test "the header and the index have the bytes that were worked out by hand" {
  file = pack_frames(3, settings, [[0b1110]])
  expect file[..4] == "AMB1".bytes
  expect file[8..16] == [38, 0, 0, 0, 0, 0, 0, 0]
  expect file[16..27] == [3, 0, 0, 0, 0x44, 0xac, 0, 0, 0xd4, 0xfe, 1]
  expect file[27..] == [37, 0, 0, 0, 0, 0, 0, 0, 1, 0, 0b1110]
}

test "a boost takes the second format, worked by hand" {
  file = pack(3, settings, [Run { boost: 5, bytes: [0b1110], sizes: [1] }])
  expect file[..4] == "AMB2".bytes
  expect file.load_le32(4) == ~crc.crc32(0, file[8..])
  expect file[8..35] == pack_frames(3, settings, [[0b1110]])[8..35]
  expect file[35..] == [1, 0x50, 0b1110]
}

test "each frame is found, in any group of the index" {
  count = each(1, 32, 33, 70)
  file = sample_file(1024 * count - 5, each(0, masking.max_boost))
  clip = Clip.open(file)
  expect clip.length == 1024 * count - 5 and clip.sample_rate() == 44_100 and clip.channels() == 1
  for frame in 0..count {
    expect coefficients(clip, frame).values[0].any(value => value != 0) == (frame == count - 1)
  }
}

test "a file that's cut short anywhere, or has grown, is refused" {
  file = sample_file(3000, each(0, 1))
  for size in 0..file.size { expect Clip.open(file[..size]) fails :truncated }
  expect Clip.open(file + [0]) fails :trailing_bytes
  expect Clip.open("RIFF") fails :wrong_format
}

test "a file with any bit flipped is refused" {
  var file = sample_file(3000, each(0, 1))
  for bit in 0..8 * file.size {
    file[bit / 8] ^= u8(1) << (bit % 8)
    expect Clip.open(file) fails _
    file[bit / 8] ^= u8(1) << (bit % 8)
  }
}

test "a file whose magic has changed to another format's is refused" {
  (boost, other) = each((0, "AMB2"), (1, "AMB1"))
  var file = sample_file(3000, boost)
  file[..4].copy_from(other)
  expect Clip.open(file) fails :bad_checksum
  file[..4].copy_from("AMB3")
  expect Clip.open(file) fails :bad_checksum
  file[..4].copy_from("AMB4")
  expect Clip.open(file) fails :wrong_format
}

test "the first format has no boosts" {
  var file = sample_file(3000, 1)
  file[..4].copy_from("AMB1")
  expect Clip.open(resealed(file)) fails :bad_frame(0)
}

// These are silent stereo frames of one sample. The first has a pan of -1. The second has an empty
// list of pans, which no encoder writes.
const panned_frames: List<List<u8>> = [[0b000000_10, 0b1_110_010_0, 0b11], [0b000000_10, 0b11_1_0]]

test "pans take the third format, and the others have none" {
  var file = pack_frames(1, Settings { ..settings, channels: 2 }, [panned_frames[each(0, 1)]])
  expect file[..4] == "AMB3".bytes and Clip.open(file) succeeds
  expect file.load_le32(4) == crc.crc32(0, file[8..]) ^ 0x3333_3333
  file[channels_at] = 2
  file[..4].copy_from(each("AMB1", "AMB2"))
  expect Clip.open(resealed(file)) fails :bad_frame(0)
}

test "trims take the third format, worked by hand" {
  trimmed = Settings { ..settings, channels: 2, trims: [-1, 4] }
  file = pack_frames(1, trimmed, [[0b11_00]])
  expect file[..4] == "AMB3".bytes and file[trims_at] == 0xfa
  expect Clip.open(file).reader.settings == trimmed
}

fn forged(at: Int, bytes: [u8]) -> List<u8> {
  var file = sample_file(3000)
  file[at..at + bytes.size].copy_from(bytes)
  resealed(file)
}

test "an impossible file is refused even if its checksum is right" {
  expect Clip.open(forged(length_at, [0, 0, 0, 0])) fails :bad_header
  expect Clip.open(forged(length_at, [255, 255, 255, 255])) fails :bad_header
  expect Clip.open(forged(sample_rate_at, [0, 0, 0, 0])) fails :bad_header
  expect Clip.open(forged(cutoff_at, [0, 128])) fails :bad_header
  expect Clip.open(forged(channels_at, [3])) fails :bad_header
  expect Clip.open(forged(header_size + 7, [128])) fails :bad_frame(0)
  expect Clip.open(forged(header_size + 10, [255, 255])) fails :bad_frame(1)
  expect Clip.open(forged(overhead(3000), [0, 0])) fails :bad_frame(0)
  expect Clip.open(resealed(sample_file(3000) + [0])) fails :trailing_bytes
}

// Builds a named file as FORMAT.md describes it, around whatever follows its size.
fn named_by_hand(contents: [u8]) -> List<u8> {
  var covered = List<u8>(), file = copy "AMBN".bytes
  covered.put_le64(u64(16 + contents.size))
  covered.extend(contents)
  file.put_le32(crc.crc32(0, covered) ^ 0x5555_5555)
  file + covered
}

test "a named file opens with its name, and with the frames of the file inside it" {
  inside = sample_file(3000, each(0, 1))
  file = named_by_hand(concat([[4], "wind", inside]))
  (named, unnamed) = (Clip.open(file), Clip.open(inside))
  expect named.name == "wind" and unnamed.name == ""
  expect named.length == 3000 and named.sample_rate() == 44_100 and named.channels() == 1
  for frame in 0..3 {
    expect coefficients(named, frame) == coefficients(unnamed, frame)
  }
}

test "a named file is written as FORMAT.md says" {
  inside = sample_file(3000, each(0, 1))
  expect named_file(Clip.open(inside), "wind") == named_by_hand(concat([[4], "wind", inside]))
}

test "a named file is refused if it's cut anywhere, has grown, or has any byte changed" {
  var file = named_by_hand(concat([[4], "wind", sample_file(3000, each(0, 1))]))
  expect Clip.open(file + [0]) fails :trailing_bytes
  for at in 0..file.size {
    expect Clip.open(file[..at]) fails :truncated
    for change in 1..=255 {
      file[at] ^= u8(change)
      expect Clip.open(file) fails _
      file[at] ^= u8(change)
    }
  }
}

test "an impossible named file is refused even if its checksum is right" {
  inside = sample_file(3000)
  var changed = copy inside
  changed[checksum_at] ^= 1
  contents = each(
    concat([[0], inside]),                                             // The name is empty.
    concat([[255], "wind", inside]),                                   // It runs past the end.
    concat([[2, 0xc3, 0x28], inside]),                                 // It isn't UTF-8.
    concat([[3], "wind", inside]),                                     // Its size is wrong.
    concat([[11], "rain, light"]),                                     // Nothing follows it.
    concat([[4], "wind", inside[..inside.size - 1]]),                  // A cut file does.
    concat([[4], "wind", inside, [0]]),                                // One that has grown does.
    concat([[4], "wind", changed]),                                    // A damaged one does.
    concat([[4], "wind", named_by_hand(concat([[1], "a", inside]))]),  // A named one does.
  )

  expect Clip.open(named_by_hand(contents)) fails :bad_header
}

test "a named file is refused if a frame inside it is impossible" {
  file = named_by_hand(concat([[4], "wind", forged(header_size + 10, [255, 255])]))
  expect Clip.open(file) fails :bad_frame(1)
}

fn energy(frame: Frame) -> F64 {
  var sum = 0.0
  for values in frame.values {
    for value in values { sum += F64(value) * F64(value) }
  }

  sum
}

// The bands' energies are 42, 41, 40… which add up to just under the limit. When the channels are
// alike, the frame is coupled, so that all of it is in one channel again.
test "the loudest frames that a file may hold play without overflow" {
  (length, window) = (each(1, 100, 777, 1024), each(layout.Window.all))
  shape = FrameLayout { size: length, window }
  var frame = Frame.silent(shape, 2)
  first = each((318_000_000, 0), (224_000_000, 224_000_000))
  for block in 0..shape.block_count() {
    (start, end) = shape.block(block)
    var (left, right) = first
    for band in Bands(end - start, window).all().first_items(10) {
      frame.values[0][start + band.start] = i32(left)
      frame.values[1][start + band.start] = i32(right)
      (left, right) = (left * 707 / 1000, right * 707 / 1000)
    }
  }

  loud = Settings {
    ..settings,
    channels: 2,
    cutoff: masking.lowest_cutoff,
    trims: each([0, 0], [4, 4]),
  }

  coupling = panning.couple(edit frame)
  file = pack_frames(length, loud, [frames.encode(frame, coupling, loud)])
  opened = Clip.open(file)
  expect lapped.synthesise_seam(length, index => coefficients(opened, index)).has(32_767)

  // A sum that wrapped inside the transform would change the frame's energy.
  decoded = coefficients(opened, 0)
  var folded = copy decoded
  folded.transform_blocks()
  expect (energy(folded) / energy(decoded) - 1.0).abs() < 1e-5
}
