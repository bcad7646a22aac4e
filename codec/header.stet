// An unnamed file's header, which has the loop's length and what all of its frames share.

import ./damage { Damaged }
import ./formats { Format, format_of, header_size }
import ./frames { Settings }
import ./layout { Length }
import ./masking { Cutoff }
import ./seals { is_sealed, seal }
import ./sound { Channels, SampleRate }
import ./stereo { Trims }

// Where the header's fields are, after the seal.
pub const length_at = 16
pub const sample_rate_at = 20
pub const cutoff_at = 24
pub const channels_at = 26

// A format that has trims keeps both in one byte, in place of the number of channels.
pub const trims_at = channels_at
const trim_count = 16

// Fills in the header of a file that has everything else, and seals it.
pub fn write(edit file: [u8], format: Format, length: Length, settings: Settings) {
  require file.size >= header_size, not format.has_trims or settings.channels == 2

  claim describes(file, length, settings.sample_rate, settings.channels)
  claim has_cutoff(file, settings.cutoff)
  claim is_sealed(file) and format_of(file) == format

  file.store_le32(length_at, u32(length))
  file.store_le32(sample_rate_at, u32(settings.sample_rate))
  file.store_le16(cutoff_at, u16.wrap(settings.cutoff))
  if format.has_trims {
    (left, right) = (settings.trims[0] - stereo.min_trim, settings.trims[1] - stereo.min_trim)
    file[trims_at] = u8(left + trim_count * right)
  } else {
    file[channels_at] = u8(settings.channels)
  }

  seal(edit file, format)
}

// Returns the length and the settings in an unnamed file's header.
pub fn read(bytes: [u8]) -> (Length, Settings) fails Damaged {
  require bytes.size >= header_size

  length = Length.of(Int(bytes.load_le32(length_at))) else fail :bad_header
  settings = Settings {
    sample_rate: SampleRate.of(Int(bytes.load_le32(sample_rate_at))) else fail :bad_header,
    channels: Channels.of(channels_of(bytes)) else fail :bad_header,
    cutoff: Cutoff.of(Int(i16.wrap(bytes.load_le16(cutoff_at)))) else fail :bad_header,
    trims: trims_of(bytes),
  }

  (length, settings)
}

// Whether a file's header says this of its loop.
pub spec fn describes(bytes: [u8], length: Int, sample_rate: Int, channels: Int) -> Bool {
  bytes.size >= header_size
    and bytes.load_le32(length_at) == length
    and bytes.load_le32(sample_rate_at) == sample_rate
    and channels_of(bytes) == channels
}

pub spec fn has_cutoff(bytes: [u8], cutoff: Int) -> Bool {
  bytes.size >= header_size and i16.wrap(bytes.load_le16(cutoff_at)) == cutoff
}

fn channels_of(bytes: [u8]) -> Int {
  require bytes.size >= header_size

  if format_of(bytes).has_trims { 2 } else { bytes[channels_at] }
}

fn trims_of(bytes: [u8]) -> Trims {
  require bytes.size >= header_size

  if not format_of(bytes).has_trims { return stereo.untrimmed }
  stored = Int(bytes[trims_at])
  [stereo.min_trim + stored % trim_count, stereo.min_trim + stored / trim_count]
}
