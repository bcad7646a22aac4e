// Works out checksums from FORMAT.md alone, and not by the code that's being tested.

import crc

// Returns the CRC-32 of some samples, as little-endian bytes.
pub fn of_samples(samples: [i16]) -> u32 {
  var bytes = List<u8>()
  bytes.put_le16s(samples, sample => u16.wrap(sample))
  crc.crc32(0, bytes)
}

// Gives a changed file the right checksum for its magic, as a forger would, so that opening it goes
// on to check the rest.
pub fn mend(edit file: [u8]) {
  // Each format stores the CRC-32 under its own mask.
  mask: u32 = match file[3] {
    '2' => 0xffff_ffff
    '3' => 0x3333_3333
    'N' => 0x5555_5555
    else => 0
  }

  file.store_le32(4, crc.crc32(0, file[8..]) ^ mask)
}
