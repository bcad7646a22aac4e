// Uncompressed sound.

import ./layout { Length }

pub const max_channels = 2

pub type Channels = Int where 1 <= it <= max_channels
pub type SampleRate = Int where 1 <= it <= 0xffff_ffff

// One pass of a loop. In stereo, the left and right samples alternate.
pub data Sound { sample_rate: SampleRate, channels: Channels, samples: [i16] }
  where samples.size % channels == 0 and 1 <= samples.size / channels <= 0xffff_ffff

// Returns how many samples each channel has.
pub fn Sound.length(self) -> Length { @samples.size / @channels }
