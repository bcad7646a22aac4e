// The masking model and the quantiser's tables are part of the file format, so tuning one would
// make old files unplayable, or change their sound. If this fails, the format needs a new magic.

import ambience { Clip }
import crc

// A tenth of a second of the market. It has both windows, and coupled and uncoupled frames.
const saved: [u8] = embed "market.amb"

test "a file from the first version of the format still gives the same samples" {
  var bytes = List<u8>()
  for sample in ambience.decode(Clip.open(saved)) { bytes.put_le16(u16.wrap(sample)) }
  expect bytes.size == 4 * 4801
  expect crc.crc32(0, bytes) == 0x054a_cb23
}
