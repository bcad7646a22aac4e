// Times a game's set of 24 loops. Each is encoded once, opened, and played for five minutes.
//
// It also prints checksums of the files and of the sound, so that two builds can be compared.

import ambience { BitRate, Channels, Clip, Player, Sound }
import crc
import random
import ./scenes { Scene, sample_rate }

const loop_count = 24
const voices = 8
const buffer_length = 256
const turns = 300 * sample_rate / buffer_length
const turns_between_seeks = 10 * sample_rate / buffer_length

// Half a second, four seconds, half a minute and three minutes.
const rough_lengths = [sample_rate / 2, 4 * sample_rate, 30 * sample_rate, 180 * sample_rate]

data Loop { channels: Channels, bit_rate: BitRate, samples: List<i16> }

fn synthesise(number: Int) -> Loop {
  length = rough_lengths[number % 4] + 1 + 389 * number % 1999
  stereo = Scene.all[number % 3].synthesise(length, seed: number)
  bit_rate = match number {
    1 | 7 | 14 => 16
    4 | 10 | 19 => 64
    else => 32
  }

  if number / 4 % 3 == 2 {
    Loop { channels: 1, bit_rate, samples: List.filled_by(length, at => stereo[2 * at]) }
  } else {
    Loop { channels: 2, bit_rate, samples: stereo }
  }
}

fn main() {
  var files = List<List<u8>>(), encoding = 0s, file_sum: u32 = 0
  for number in 0..loop_count {
    Loop { channels, bit_rate, samples } = synthesise(number)
    started = Clock.monotonic()
    file = ambience.encode(Sound { sample_rate, channels, samples }, bit_rate)
    encoding += Clock.monotonic() - started
    file_sum = crc.crc32(file_sum, file)
    files.push(file)
  }

  Console.print("encoded in {encoding}, with checksum {file_sum.hex(8)}")
  started = Clock.monotonic()
  clips = files.map(file => Clip.open(file))
  opened = Clock.monotonic()
  Console.print("opened in {opened - started}")

  var sound_sum: u32 = 0
  for group in clips.chunks(voices) { sound_sum = sound_sum *% 31 +% play_together(group) }
  Console.print("played in {Clock.monotonic() - opened}, with checksum {sound_sum.hex(8)}")
}

// Returns a checksum of one sample from each buffer.
fn play_together(clips: [Clip]) -> u32 {
  var rng = random.new(1), buffer = [i16(0); 2 * buffer_length], sum: u32 = 0
  var players = clips.map(clip => Player(clip, rng.below(clip.length)))
  for turn in 1..=turns {
    for voice, edit player in players {
      clip = clips[voice]
      if turn % (turns_between_seeks + 13 * voice) == 0 { player.seek(rng.below(clip.length)) }
      player.play(edit buffer[..buffer_length * clip.channels()])
      sum = sum *% 31 +% u32.wrap(buffer[turn % buffer_length])
    }
  }

  sum
}
