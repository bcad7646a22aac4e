// The file that holds a loop's frames. FORMAT.md describes it.

import ./damage { Damaged }
import ./decoder
import ./formats { Format, Needs, format_of, header_size }
import ./frames { Settings }
import ./lapped { Frame }
import ./layout { FrameLayout, Length }
import ./masking { Boost, Cutoff }
import ./naming { NameTooLong, is_named, is_whole, name_of, split_name, without_name }
import ./reader { Reader }
import ./seals { check_seal, checksum_at, is_sealed, seal }
import ./sound { Channels, SampleRate }
import ./stereo { Trims }

// Where the header's fields are, after the seal.
const length_at = 16
const sample_rate_at = 20
const cutoff_at = 24
const channels_at = 26

// A format that has trims keeps both in one byte, in place of the number of channels.
const trims_at = channels_at
const trim_count = 16

// The index has an offset for each group of frames, and an entry for each frame, which has its size
// in the low bits and its boost above them.
const group_frames = 32
const group_size = 8 + 2 * group_frames
const size_bits = 12

type StoredSize = u16 where it < 1 << size_bits

// No loop has more frames than this, and no list has more bytes.
const max_frames = layout.frame_count(0xffff_ffff)
const max_size = 1 << 48

type FrameNumber = Int where 0 <= it < max_frames

// Returns the size of a file's header and index.
pub fn overhead(length: Length) -> Int {
  count = layout.frame_count(length)
  header_size + 8 * count.ceil_div(group_frames) + 2 * count
}

// Some encoded frames that have the same boost, end to end.
pub data Run { boost: Boost = 0, bytes: List<u8> = [], sizes: List<StoredSize> = [] }

pub fn Run.add(edit self, frame: [u8]) {
  @bytes.extend(frame)
  @sizes.push(u16(frame.size))
}

pub fn packed_size(length: Length, runs: [Run]) -> Int {
  overhead(length) + runs.sum(run => run.bytes.size)
}

// Returns the file that holds some runs of frames.
pub fn pack(length: Length, settings: Settings, runs: [Run]) -> List<u8> {
  require runs.sum(run => run.sizes.size) == layout.frame_count(length)

  claim describes(result, length, settings.sample_rate, settings.channels)
  claim has_cutoff(result, settings.cutoff)
  claim is_sealed(result) and not is_named(result)
  claim result.size == overhead(length) + runs.sum(run => run.bytes.size)

  var file = List<u8>(), frame = 0
  var needs = Needs {
    boosts: runs.any(run => run.boost > 0),
    trims: settings.channels == 2 and settings.trims != stereo.untrimmed,
  }

  file.reserve_exact(packed_size(length, runs))
  file.grow_to(overhead(length), 0)
  for run in runs {
    var start = file.size
    file.extend(run.bytes)
    for size in run.sizes {
      needs.pans = needs.pans or frames.has_pans(file[start..start + size], settings.channels)
      if frame % group_frames == 0 { file.store_le64(group_at(frame), u64(start)) }
      file.store_le16(entry_at(frame), size | (u16(run.boost) << size_bits))
      (frame, start) = (frame + 1, start + size)
    }
  }

  write_header(edit file, formats.earliest_for(needs), length, settings)
  file
}

fn write_header(edit file: [u8], format: Format, length: Length, settings: Settings) {
  require file.size >= header_size, not format.has_trims or settings.channels == 2

  claim describes(file, length, settings.sample_rate, settings.channels)
  claim has_cutoff(file, settings.cutoff)
  claim is_sealed(file) and format_of(file) == format

  file.store_le32(length_at, u32(length))
  file.store_le32(sample_rate_at, u32(settings.sample_rate))
  file.store_le16(cutoff_at, u16.wrap(settings.cutoff))
  if format.has_trims {
    (left, right) = (settings.trims[0] - stereo.min_trim, settings.trims[1] - stereo.min_trim)
    file[trims_at] = u8(left + trim_count * right)
  } else {
    file[channels_at] = u8(settings.channels)
  }

  seal(edit file, format)
}

// Whether a file's header says this of its loop.
pub spec fn describes(bytes: [u8], length: Int, sample_rate: Int, channels: Int) -> Bool {
  bytes.size >= header_size
    and bytes.load_le32(length_at) == length
    and bytes.load_le32(sample_rate_at) == sample_rate
    and channels_of(bytes) == channels
}

fn channels_of(bytes: [u8]) -> Int {
  require bytes.size >= header_size

  if format_of(bytes).has_trims { 2 } else { bytes[channels_at] }
}

fn trims_of(bytes: [u8]) -> Trims {
  require bytes.size >= header_size

  if not format_of(bytes).has_trims { return stereo.untrimmed }
  stored = Int(bytes[trims_at])
  [stereo.min_trim + stored % trim_count, stereo.min_trim + stored / trim_count]
}

spec fn has_cutoff(bytes: [u8], cutoff: Int) -> Bool {
  bytes.size >= header_size and i16.wrap(bytes.load_le16(cutoff_at)) == cutoff
}

fn group_at(frame: FrameNumber) -> Int { header_size + frame / group_frames * group_size }

// A compressed loop that has been checked from end to end. It borrows the file's bytes.
pub type Clip {
  pub readonly name: Str,  // This is empty if the file has none.
  bytes: [u8],             // This is the file without its name.
  pub readonly length: Length,
  reader: Reader,
}
  claim overhead(@length) <= @bytes.size
  claim every frame in 0..layout.frame_count(@length) {
    is_playable(@bytes, @length, @reader, frame)
  }

// Where the index says that a frame starts.
spec fn start_of(bytes: [u8], frame: Int) -> Int {
  require bytes.size <= max_size, 0 <= frame < max_frames, entry_at(frame) + 2 <= bytes.size

  claim result >= 0

  if frame % group_frames == 0 {
    bytes.load_le64(group_at(frame))
  } else {
    start_of(bytes, frame - 1) + stored_size(bytes, frame - 1)
  }
}

// Whether the index leads to a frame that's inside the file, and well formed.
spec fn is_playable(bytes: [u8], length: Length, reader: Reader, frame: Int) -> Bool {
  bytes.size <= max_size
    and 0 <= frame < layout.frame_count(length)
    and entry_at(frame) + 2 <= bytes.size
    and start_of(bytes, frame) + stored_size(bytes, frame) <= bytes.size
    and reader.accepts(
      bytes[start_of(bytes, frame)..],
      stored_size(bytes, frame),
      layout.size_of_frame(length, frame),
      boost_of(bytes, frame),
    )
}

pub fn Clip.sample_rate(self) -> SampleRate { @reader.settings.sample_rate }
pub fn Clip.channels(self) -> Channels { @reader.settings.channels }

pub spec fn Clip.differs_only_in_name(self, other: Clip) -> Bool {
  @bytes == other.bytes and @length == other.length and identical(@reader, other.reader)
}

// Checks every frame, and not just the checksum, so that even a forged file can't fail as it plays.
pub fn Clip.open(bytes: [u8]) -> Clip fails Damaged {
  claim if succeeds {
    is_sealed(bytes) and has_cutoff(without_name(bytes), result.reader.settings.cutoff)
  }

  claim if succeeds {
    describes(without_name(bytes), result.length, result.sample_rate(), result.channels())
  }

  claim if succeeds {
    open_unnamed(without_name(bytes)) returns inner and result.differs_only_in_name(inner)
  }

  claim succeeds == (is_whole(bytes) and open_unnamed(without_name(bytes)) succeeds)
  claim if succeeds {
    result.name.bytes == name_of(bytes) and result.bytes == without_name(bytes)
  }

  claim if is_sealed(bytes) { never fails :wrong_format | :truncated | :bad_checksum }
  claim never allocates
  claim never panics

  check_seal(bytes)
  (name, unnamed) = split_name(bytes)
  Clip { ..open_unnamed(unnamed), name }
}

fn open_unnamed(bytes: [u8]) -> Clip fails Damaged {
  require bytes.size >= header_size

  length = Length.of(Int(bytes.load_le32(length_at))) else fail :bad_header
  settings = Settings {
    sample_rate: SampleRate.of(Int(bytes.load_le32(sample_rate_at))) else fail :bad_header,
    channels: Channels.of(channels_of(bytes)) else fail :bad_header,
    cutoff: Cutoff.of(Int(i16.wrap(bytes.load_le16(cutoff_at)))) else fail :bad_header,
    trims: trims_of(bytes),
  }

  if overhead(length) > bytes.size { fail :bad_header }
  reader = Reader(settings)
  check_frames(bytes, length, reader)
  Clip { name: "", bytes, length, reader }
}

// Returns the clip's file with this name in place of any that it had.
pub fn named_file(clip: Clip, name: Str) -> List<u8> fails NameTooLong {
  proved require is_sealed(clip.bytes) and not is_named(clip.bytes)

  naming.add_name(clip.bytes, name)
}

fn check_frames(bytes: [u8], length: Length, reader: Reader) fails Damaged {
  require overhead(length) <= bytes.size

  claim if succeeds {
    every frame in 0..layout.frame_count(length) { is_playable(bytes, length, reader, frame) }
  }

  format = format_of(bytes)
  var start = overhead(length)
  for frame in 0..layout.frame_count(length) {
    invariant frame == 0 or start == start_of(bytes, frame - 1) + stored_size(bytes, frame - 1)
    invariant every earlier in 0..frame { is_playable(bytes, length, reader, earlier) }

    is_in_place = frame % group_frames != 0 or bytes.load_le64(group_at(frame)) == u64(start)
    end = start + stored_size(bytes, frame)
    if not is_in_place or end > bytes.size { fail :bad_frame(frame) }
    (size, boost) = (layout.size_of_frame(length, frame), boost_of(bytes, frame))
    pans = frames.has_pans(bytes[start..], reader.settings.channels)
    if not format.allows(Needs { boosts: boost > 0, pans }) { fail :bad_frame(frame) }
    if not reader.accepts(bytes[start..], stored_size(bytes, frame), size, boost) {
      fail :bad_frame(frame)
    }

    start = end
  }

  if start < bytes.size { fail :trailing_bytes }
}

fn entry_at(frame: FrameNumber) -> Int { group_at(frame) + 8 + 2 * (frame % group_frames) }

fn stored_size(bytes: [u8], frame: FrameNumber) -> u16 {
  require entry_at(frame) + 2 <= bytes.size

  bytes.load_le16(entry_at(frame)) % (1 << size_bits)
}

fn boost_of(bytes: [u8], frame: FrameNumber) -> Boost {
  require entry_at(frame) + 2 <= bytes.size

  bytes.load_le16(entry_at(frame)) >> size_bits
}

fn find_start(bytes: [u8], frame: Int) -> Int {
  require 0 <= frame < max_frames, entry_at(frame) + 2 <= bytes.size

  claim result == start_of(bytes, frame)

  var start = Int(bytes.load_le64(group_at(frame)))
  entries = bytes[group_at(frame) + 8..entry_at(frame)]
  for at in 0..entries.size / 2 {
    invariant start == start_of(bytes, frame - frame % group_frames + at)

    start += entries.load_le16(2 * at) % (1 << size_bits)
  }

  start
}

pub fn coefficients(clip: Clip, frame: Int) -> Frame {
  require 0 <= frame < layout.frame_count(clip.length)

  var result = silent_frame(clip.length, clip.channels(), frame)
  decode_frame(clip, frame, edit result) catch _ { never }
  result
}

// Does the same for a file that has just been packed, without the time that it takes to open it.
pub fn packed_coefficients(bytes: [u8], length: Length, reader: Reader, frame: Int) -> Frame {
  require 0 <= frame < layout.frame_count(length)

  var result = silent_frame(length, reader.settings.channels, frame)
  decode_stored(bytes, reader, frame, edit result) catch _ {
    panic("an encoded frame is well formed")
  }

  result
}

inline fn silent_frame(length: Length, channels: Channels, frame: Int) -> Frame {
  Frame.silent(FrameLayout { size: layout.size_of_frame(length, frame), window: :long }, channels)
}

fn decode_frame(clip: Clip, frame: Int, edit out: Frame) fails frames.Malformed {
  require 0 <= frame < layout.frame_count(clip.length)
  proved require out.layout.size == layout.size_of_frame(clip.length, frame)

  // Playing never refuses a frame of a file that has opened.
  claim never fails

  decode_stored(clip.bytes, clip.reader, frame, edit out)
}

inline fn decode_stored(bytes: [u8], reader: Reader, frame: FrameNumber, edit out: Frame)
    fails frames.Malformed {
  start = find_start(bytes, frame)
  (stored, boost) = (stored_size(bytes, frame), boost_of(bytes, frame))
  decoder.decode(reader, bytes[start..], stored, boost, seed_of(bytes, frame), edit out)
}

// The checksum is in the seed, so that two loops that play together don't share their noise.
pub fn seed_of(bytes: [u8], frame: FrameNumber) -> u64 {
  require bytes.size >= header_size

  (u64(bytes.load_le32(checksum_at)) << 32) +% (u64(frame) << 16)
}
