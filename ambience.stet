// A fixed-point lossy codec for sounds that play as loops, and a mixer for them.

pub module

import ./codec/attacks
import ./codec/budget
import ./codec/clip
import ./codec/damage
import ./codec/encoder
import ./codec/layout
import ./codec/naming
import ./codec/player
import ./codec/seals
import ./codec/sound
import ./codec/steady
import ./mixer/fade
import ./mixer/filter
import ./mixer/mixer

pub type Sound = sound.Sound
pub type Channels = sound.Channels
pub type Length = layout.Length
pub type SampleRate = sound.SampleRate
pub type BitRate = budget.BitRate
pub type BitRateTooLow = budget.BitRateTooLow
pub type Clip = clip.Clip
pub type Damaged = damage.Damaged
pub type NameTooLong = naming.NameTooLong
pub type Player = player.Player
pub type Mixer = mixer.Mixer
pub type MixerRate = filter.Rate
pub type Handle = mixer.Handle
pub type Refused = mixer.Refused
pub type Level = fade.Level
pub type FadeLength = fade.FadeLength

// The level at which a layer is as loud as it was recorded.
pub const full: Level = fade.full

// Compresses one pass of a loop. The whole file fits in bit_rate kilobits a second for each
// channel.
pub fn encode(input: Sound, bit_rate: BitRate = 32) -> List<u8> fails BitRateTooLow {
  // The file is never taken for a cut or damaged one. That its frames are accepted is only tested.
  claim if succeeds { seals.is_sealed(result) }
  claim if succeeds and Clip.open(result) returns opened {
    opened.length * opened.channels() == input.samples.size
      and opened.channels() == input.channels
      and opened.sample_rate() == input.sample_rate
      and opened.name == ""
  }

  // Its bits are at most the bit rate times the seconds, or times a tenth of a second. This rests
  // on a check at the end of encoder.encode, which panics rather than return a larger file.
  claim if succeeds {
    8 * result.size * input.sample_rate <= 1000 * bit_rate * input.samples.size
      or 8 * result.size <= 100 * bit_rate * input.channels
  }

  encoder.encode(input, bit_rate)
}

// Returns a copy of a file that has this name, in place of any that it had. The empty name takes a
// name off. A file that wouldn't open is refused for that, whatever the name.
pub fn with_name(file: [u8], name: Str) -> List<u8> fails Damaged | NameTooLong {
  claim if Clip.open(file) fails reason { fails Damaged(refusal) and refusal == reason }
  claim if Clip.open(file) succeeds {
    if name.size > 255 { fails NameTooLong(long) and long.size == name.size } else { succeeds }
  }

  claim if succeeds { Clip.open(result) returns named and named.name == name }
  claim if succeeds { result.size <= file.size + name.size + 32 }

  clip.named_file(Clip.open(file), name)
}

pub proof fn only_the_last_name_counts(file: [u8], first: Str, last: Str) {
  claim if with_name(file, first) returns named and with_name(file, last) returns direct {
    with_name(named, last) returns renamed and renamed == direct
  }
}

pub proof fn taking_a_name_off_restores_the_file(file: [u8], name: Str) {
  claim if Clip.open(file) returns before and before.name == "" {
    if with_name(file, name) returns named { with_name(named, "") returns bare and bare == file }
  }
}

// That it then plays the same samples is only tested.
pub proof fn naming_changes_nothing_else_in_a_clip(file: [u8], name: Str) {
  claim if Clip.open(file) returns before and with_name(file, name) returns named {
    Clip.open(named) returns after and after.differs_only_in_name(before)
  }
}

// Returns one whole pass of a loop. To stream it instead, use a Player.
pub fn decode(source: Clip) -> List<i16> {
  claim result.size == source.length * source.channels()
  claim every at in 0..result.size {
    result[at] == player.sample_at(source, at / source.channels(), at % source.channels())
  }

  claim terminates

  var samples = List.filled(source.length * source.channels(), i16(0)), playing = Player(source)
  playing.play(edit samples)
  samples
}

// Runs a sound through the encoder's windows and transform and back, with quantisation bypassed.
// Each sample comes back to within one step.
pub fn bypass(input: Sound) -> List<i16> { steady.round_trip(input, attacks.choose_windows(input)) }
