// A fixed-point lossy codec for sounds that play as loops.

pub module

import ./codec/attacks
import ./codec/lapped
import ./codec/sound
import ./codec/layout

pub type Length = layout.Length

pub type Sound = sound.Sound
pub type Channels = sound.Channels
pub type SampleRate = sound.SampleRate

// Runs a sound through the encoder's windows and transform and back, with quantisation bypassed.
// Each sample comes back to within one step.
pub fn bypass(input: Sound) -> List<i16> { lapped.round_trip(input, attacks.choose_windows(input)) }
