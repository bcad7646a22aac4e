// An unnamed file's index, which follows its header and says where each frame is.
//
// It has an offset for each group of frames, and an entry for each frame, which has its size in the
// low bits and its boost above them.

import ./formats { header_size }
import ./layout { Length }
import ./masking { Boost }

const group_frames = 32
const group_size = 8 + 2 * group_frames
const size_bits = 12

pub type StoredSize = u16 where it < 1 << size_bits

// No loop has more frames than this, and no list has more bytes.
const max_frames = layout.frame_count(0xffff_ffff)
pub const max_size = 1 << 48

pub type FrameNumber = Int where 0 <= it < max_frames

// Returns the size of a file's header and index.
pub fn overhead(length: Length) -> Int {
  count = layout.frame_count(length)
  header_size + 8 * count.ceil_div(group_frames) + 2 * count
}

fn group_at(frame: FrameNumber) -> Int { header_size + frame / group_frames * group_size }

pub fn entry_at(frame: FrameNumber) -> Int { group_at(frame) + 8 + 2 * (frame % group_frames) }

// Enters a frame that starts at some offset in its file.
pub inline fn enter(
  edit file: [u8],
  frame: FrameNumber,
  start: Size,
  size: StoredSize,
  boost: Boost,
) {
  if frame % group_frames == 0 { file.store_le64(group_at(frame), u64(start)) }
  file.store_le16(entry_at(frame), size | (u16(boost) << size_bits))
}

// Whether a frame starts where its group's offset says. Only a group's first frame has one.
pub inline fn is_in_place(bytes: [u8], frame: FrameNumber, start: Size) -> Bool {
  require entry_at(frame) + 2 <= bytes.size

  frame % group_frames != 0 or bytes.load_le64(group_at(frame)) == u64(start)
}

pub fn stored_size(bytes: [u8], frame: FrameNumber) -> u16 {
  require entry_at(frame) + 2 <= bytes.size

  bytes.load_le16(entry_at(frame)) % (1 << size_bits)
}

pub fn boost_of(bytes: [u8], frame: FrameNumber) -> Boost {
  require entry_at(frame) + 2 <= bytes.size

  bytes.load_le16(entry_at(frame)) >> size_bits
}

pub fn find_start(bytes: [u8], frame: Int) -> Int {
  require 0 <= frame < max_frames, entry_at(frame) + 2 <= bytes.size

  claim result == start_of(bytes, frame)

  var start = Int(bytes.load_le64(group_at(frame)))
  entries = bytes[group_at(frame) + 8..entry_at(frame)]
  for at in 0..entries.size / 2 {
    invariant start == start_of(bytes, frame - frame % group_frames + at)

    start += entries.load_le16(2 * at) % (1 << size_bits)
  }

  start
}

// Where the index says that a frame starts.
pub spec fn start_of(bytes: [u8], frame: Int) -> Int {
  require bytes.size <= max_size, 0 <= frame < max_frames, entry_at(frame) + 2 <= bytes.size

  claim result >= 0

  if frame % group_frames == 0 {
    bytes.load_le64(group_at(frame))
  } else {
    start_of(bytes, frame - 1) + stored_size(bytes, frame - 1)
  }
}
