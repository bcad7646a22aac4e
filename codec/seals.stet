// Every file begins with a seal, which is its magic, its checksum and its size. That's how a file
// that has been cut or changed is noticed.

import crc
import ./damage { Damaged }
import ./formats { Format, format_of, header_size }

// The checksum covers everything from size_at on.
pub const checksum_at = 4
pub const size_at = 8

// Writes the magic, the checksum and the size, once the rest of a file is in place.
pub fn seal(edit file: [u8], format: Format) {
  require file.size >= header_size

  claim is_sealed(file) and format_of(file) == format
  claim file[size_at + 8..] == (old file)[size_at + 8..]

  file[..checksum_at].copy_from(format.magic)
  file.store_le64(size_at, u64(file.size))
  file.store_le32(checksum_at, crc.crc32(0, file[size_at..]) ^ format.mask)
}

// Whether a file has the size and the checksum that it was written with.
pub spec fn is_sealed(bytes: [u8]) -> Bool {
  bytes.size >= header_size
    and bytes[..checksum_at] == format_of(bytes).magic.bytes
    and bytes.load_le64(size_at) == bytes.size
    and bytes.load_le32(checksum_at) == crc.crc32_of(0, bytes[size_at..]) ^ format_of(bytes).mask
}

pub proof fn a_cut_breaks_the_seal(bytes: [u8], size: Int) {
  require is_sealed(bytes), 0 <= size < bytes.size

  claim not is_sealed(bytes[..size])
}

pub proof fn a_changed_byte_breaks_the_seal(bytes: [u8], at: Int, byte: u8) {
  require is_sealed(bytes), 0 <= at < bytes.size, byte != bytes[at]

  claim not is_sealed(bytes.with_item_at(at, byte))

  spec changed = bytes.with_item_at(at, byte)
  if at >= size_at {
    prove changed.load_le32(checksum_at) == bytes.load_le32(checksum_at)
    crc.crc32_shows_change(0, bytes[size_at..], at - size_at, byte)
  } else {
    prove changed[size_at..] == bytes[size_at..]
    if at < checksum_at {
      prove changed.load_le32(checksum_at) == bytes.load_le32(checksum_at)
    } else {
      prove format_of(changed) == format_of(bytes)
      prove changed.load_le32(checksum_at) != bytes.load_le32(checksum_at)
    }
  }
}

pub fn check_seal(bytes: [u8]) fails Damaged {
  claim succeeds == is_sealed(bytes)

  format = format_of(bytes)
  if not format.magic.starts_with(bytes.first_items(checksum_at)) { fail :wrong_format }
  if bytes.size < header_size or u64(bytes.size) < bytes.load_le64(size_at) { fail :truncated }
  if u64(bytes.size) > bytes.load_le64(size_at) { fail :trailing_bytes }
  if bytes.load_le32(checksum_at) != crc.crc32(0, bytes[size_at..]) ^ format.mask {
    fail :bad_checksum
  }
}
