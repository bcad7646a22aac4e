// A fixed-point lossy codec for sounds that play as loops.

pub module

import ./codec/attacks
import ./codec/clip
import ./codec/encoder
import ./codec/lapped
import ./codec/sound
import ./codec/layout

pub type Length = layout.Length

pub type Sound = sound.Sound
pub type Channels = sound.Channels
pub type SampleRate = sound.SampleRate
pub type BitRate = encoder.BitRate
pub type BitRateTooLow = encoder.BitRateTooLow
pub type Clip = clip.Clip
pub type Damaged = clip.Damaged

// Compresses one pass of a loop. The whole file fits in bit_rate kilobits a second for each
// channel.
pub fn encode(input: Sound, bit_rate: BitRate = 32) -> List<u8> fails BitRateTooLow {
  encoder.encode(input, bit_rate)
}

// Runs a sound through the encoder's windows and transform and back, with quantisation bypassed.
// Each sample comes back to within one step.
pub fn bypass(input: Sound) -> List<i16> { lapped.round_trip(input, attacks.choose_windows(input)) }
