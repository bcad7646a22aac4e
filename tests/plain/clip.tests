// The file that holds a loop's frames, and a decoder for a whole pass.

import crc
import ./frames { Settings }
import ./lapped { Frame }
import ./layout { Length }

// Where the header's fields are. The checksum covers everything from size_at on.
const checksum_at = 4
const size_at = 8
const length_at = 16
const sample_rate_at = 20
const cutoff_at = 24
const channels_at = 26
const header_size = 27

// The index has an offset for each group of frames, and a size and a boost for each frame.
const group_frames = 32
const group_size = 8 + 2 * group_frames

// Returns the size of a file's header and index.
pub fn overhead(length: Length) -> Int {
  count = layout.frame_count(length)
  header_size + 8 * count.ceil_div(group_frames) + 2 * count
}

// Returns the file that holds some encoded frames.
pub fn pack(length: Length, settings: Settings, encoded: [List<u8>], boosts: [Int]) -> List<u8> {
  require encoded.size == layout.frame_count(length)

  var file = List.filled(overhead(length), u8(0))
  for frame, bytes in encoded {
    if frame % group_frames == 0 { file.store_le64(group_at(frame), u64(file.size)) }
    file.store_le16(
      group_at(frame) + 8 + 2 * (frame % group_frames),
      u16(bytes.size + 4096 * boosts[frame]),
    )
    file.extend(bytes)
  }

  has_boosts = boosts.any(boost => boost > 0)
  has_pans = encoded.any(bytes => frames.has_pans(bytes, settings.channels))
  (magic, mask): (Str, u32) = if has_pans or settings.trims != [0, 0] {
    ("AMB3", 0x3333_3333)
  } else if has_boosts {
    ("AMB2", 0xffff_ffff)
  } else {
    ("AMB1", 0)
  }

  file[..checksum_at].copy_from(magic)
  file.store_le64(size_at, u64(file.size))
  file.store_le32(length_at, u32(length))
  file.store_le32(sample_rate_at, u32(settings.sample_rate))
  file.store_le16(cutoff_at, u16.wrap(settings.cutoff))
  file[channels_at] = u8(
    if magic == "AMB3" {
      settings.trims[0] + 11 + 16 * (settings.trims[1] + 11)
    } else {
      settings.channels
    }
  )
  file.store_le32(checksum_at, crc.crc32(0, file[size_at..]) ^ mask)
  file
}

fn group_at(frame: Int) -> Int { header_size + frame / group_frames * group_size }

// Fails if a frame is malformed. The header and the index have to be sound.
pub fn decode(file: [u8]) -> List<i16> fails frames.Malformed {
  synthesise(Int(file.load_le32(length_at)), coefficients(file))
}

pub fn coefficients(file: [u8]) -> List<Frame> fails frames.Malformed {
  length = Int(file.load_le32(length_at))
  (is_third, byte) = (file.starts_with("AMB3"), Int(file[channels_at]))
  settings = Settings {
    sample_rate: Int(file.load_le32(sample_rate_at)),
    channels: if is_third { 2 } else { byte },
    cutoff: Int(i16.wrap(file.load_le16(cutoff_at))),
    trims: if is_third { [byte % 16 - 11, byte / 16 - 11] } else { [0, 0] },
  }

  var start = overhead(length), result = List<Frame>()
  for index in 0..layout.frame_count(length) {
    entry = Int(file.load_le16(group_at(index) + 8 + 2 * (index % group_frames)))
    (end, boost) = (start + entry % 4096, entry / 4096)
    size = layout.size_of_frame(length, index)
    if frames.has_pans(file[start..end], settings.channels) and not is_third {
      fail frames.Malformed {}
    }

    result.push(
      frames.decode(file[start..end], size, settings.boosted(boost), seed_of(file, index))
    )
    start = end
  }

  result
}

pub fn seed_of(file: [u8], frame: Int) -> u64 {
  (u64(file.load_le32(checksum_at)) << 32) +% (u64(frame) << 16)
}

pub fn synthesise(length: Length, all_coefficients: [Frame]) -> List<i16> {
  var folded = copy all_coefficients, samples = List<i16>()
  for edit frame in folded { frame.transform_blocks() }
  for index, here in folded {
    before = folded[layout.frame_before(length, index)]
    after = folded[layout.frame_after(length, index)]
    samples.extend(lapped.unfold(before, here, after)[..here.layout.size * here.channels])
  }

  samples
}
