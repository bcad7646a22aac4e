// Opens a file, and finds the coefficients of its frames. FORMAT.md describes the bytes.

import ./damage { Damaged }
import ./decoder
import ./formats { Needs, format_of, header_size }
import ./frames
import ./header { describes, has_cutoff }
import ./index { FrameNumber, boost_of, entry_at, overhead, start_of, stored_size }
import ./lapped { Frame }
import ./layout { FrameLayout, Length }
import ./naming { NameTooLong, is_named, is_whole, name_of, split_name, without_name }
import ./reader { Reader }
import ./seals { check_seal, checksum_at, is_sealed }
import ./sound { Channels, SampleRate }

// A compressed loop that has been checked from end to end. It borrows the file's bytes.
pub type Clip {
  pub readonly name: Str,  // This is empty if the file has none.
  bytes: [u8],             // This is the file without its name.
  pub readonly length: Length,
  reader: Reader,
}
  claim overhead(@length) <= @bytes.size
  claim every frame in 0..layout.frame_count(@length) {
    is_playable(@bytes, @length, @reader, frame)
  }

// Whether the index leads to a frame that's inside the file, and well formed.
spec fn is_playable(bytes: [u8], length: Length, reader: Reader, frame: Int) -> Bool {
  bytes.size <= index.max_size
    and 0 <= frame < layout.frame_count(length)
    and entry_at(frame) + 2 <= bytes.size
    and start_of(bytes, frame) + stored_size(bytes, frame) <= bytes.size
    and reader.accepts(
      bytes[start_of(bytes, frame)..],
      stored_size(bytes, frame),
      layout.size_of_frame(length, frame),
      boost_of(bytes, frame),
    )
}

pub fn Clip.sample_rate(self) -> SampleRate { @reader.settings.sample_rate }
pub fn Clip.channels(self) -> Channels { @reader.settings.channels }

pub spec fn Clip.differs_only_in_name(self, other: Clip) -> Bool {
  @bytes == other.bytes and @length == other.length and identical(@reader, other.reader)
}

// Checks every frame, and not just the checksum, so that even a forged file can't fail as it plays.
pub fn Clip.open(bytes: [u8]) -> Clip fails Damaged {
  claim if succeeds {
    is_sealed(bytes) and has_cutoff(without_name(bytes), result.reader.settings.cutoff)
  }

  claim if succeeds {
    describes(without_name(bytes), result.length, result.sample_rate(), result.channels())
  }

  claim if succeeds {
    open_unnamed(without_name(bytes)) returns inner and result.differs_only_in_name(inner)
  }

  claim succeeds == (is_whole(bytes) and open_unnamed(without_name(bytes)) succeeds)
  claim if succeeds {
    result.name.bytes == name_of(bytes) and result.bytes == without_name(bytes)
  }

  claim if is_sealed(bytes) { never fails :wrong_format | :truncated | :bad_checksum }
  claim never allocates
  claim never panics

  check_seal(bytes)
  (name, unnamed) = split_name(bytes)
  Clip { ..open_unnamed(unnamed), name }
}

fn open_unnamed(bytes: [u8]) -> Clip fails Damaged {
  require bytes.size >= header_size

  (length, settings) = header.read(bytes)
  if overhead(length) > bytes.size { fail :bad_header }
  reader = Reader(settings)
  check_frames(bytes, length, reader)
  Clip { name: "", bytes, length, reader }
}

fn check_frames(bytes: [u8], length: Length, reader: Reader) fails Damaged {
  require overhead(length) <= bytes.size

  claim if succeeds {
    every frame in 0..layout.frame_count(length) { is_playable(bytes, length, reader, frame) }
  }

  format = format_of(bytes)
  var start = overhead(length)
  for frame in 0..layout.frame_count(length) {
    invariant frame == 0 or start == start_of(bytes, frame - 1) + stored_size(bytes, frame - 1)
    invariant every earlier in 0..frame { is_playable(bytes, length, reader, earlier) }

    end = start + stored_size(bytes, frame)
    if not index.is_in_place(bytes, frame, start) or end > bytes.size { fail :bad_frame(frame) }
    (size, boost) = (layout.size_of_frame(length, frame), boost_of(bytes, frame))
    pans = frames.has_pans(bytes[start..], reader.settings.channels)
    if not format.allows(Needs { boosts: boost > 0, pans }) { fail :bad_frame(frame) }
    if not reader.accepts(bytes[start..], stored_size(bytes, frame), size, boost) {
      fail :bad_frame(frame)
    }

    start = end
  }

  if start < bytes.size { fail :trailing_bytes }
}

// Returns the clip's file with this name in place of any that it had.
pub fn named_file(clip: Clip, name: Str) -> List<u8> fails NameTooLong {
  proved require is_sealed(clip.bytes) and not is_named(clip.bytes)

  naming.add_name(clip.bytes, name)
}

pub fn coefficients(clip: Clip, frame: Int) -> Frame {
  require 0 <= frame < layout.frame_count(clip.length)

  var result = silent_frame(clip.length, clip.channels(), frame)
  decode_frame(clip, frame, edit result) catch _ { never }
  result
}

// Does the same for a file that has just been packed, without the time that it takes to open it.
pub fn packed_coefficients(bytes: [u8], length: Length, reader: Reader, frame: Int) -> Frame {
  require 0 <= frame < layout.frame_count(length)

  var result = silent_frame(length, reader.settings.channels, frame)
  decode_stored(bytes, reader, frame, edit result) catch _ {
    panic("an encoded frame is well formed")
  }

  result
}

inline fn silent_frame(length: Length, channels: Channels, frame: Int) -> Frame {
  Frame.silent(FrameLayout { size: layout.size_of_frame(length, frame), window: :long }, channels)
}

fn decode_frame(clip: Clip, frame: Int, edit out: Frame) fails frames.Malformed {
  require 0 <= frame < layout.frame_count(clip.length)
  proved require out.layout.size == layout.size_of_frame(clip.length, frame)

  // Playing never refuses a frame of a file that has opened.
  claim never fails

  decode_stored(clip.bytes, clip.reader, frame, edit out)
}

inline fn decode_stored(bytes: [u8], reader: Reader, frame: FrameNumber, edit out: Frame)
    fails frames.Malformed {
  start = index.find_start(bytes, frame)
  (stored, boost) = (stored_size(bytes, frame), boost_of(bytes, frame))
  decoder.decode(reader, bytes[start..], stored, boost, seed_of(bytes, frame), edit out)
}

// The checksum is in the seed, so that two loops that play together don't share their noise.
pub fn seed_of(bytes: [u8], frame: FrameNumber) -> u64 {
  require bytes.size >= header_size

  (u64(bytes.load_le32(checksum_at)) << 32) +% (u64(frame) << 16)
}
