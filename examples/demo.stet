// Compresses eight seconds each of rain, wind and a market, and plays two passes of each.
//
// It writes NAME.amb, NAME-original.wav and NAME-played.wav in a folder named demo. In the played
// file, the loop's join is in the middle. It also writes walk.wav, which mixes all three.

import ambience { Clip, Player, Sound }
import io
import ./scenes { Scene, channels, sample_rate }
import ./walk

// This isn't a multiple of any frame's size. A loop may have any length.
const length = 8 * sample_rate + 123

fn main() {
  io.make_folders("demo")
  var files = List<List<u8>>()
  for scene in Scene.all {
    samples = scene.synthesise(length)
    file = ambience.encode(Sound { sample_rate, channels, samples }, bit_rate: 32)

    // A game would call `play` from its audio callback, with a small buffer like this one.
    var player = Player(Clip.open(file)), buffer = [i16(0); 256 * channels], played = List<i16>()
    while played.size < 2 * samples.size {
      player.play(edit buffer)
      played.extend(buffer)
    }

    io.save("demo/{scene.name}.amb", file)
    io.save("demo/{scene.name}-original.wav", wav(samples))
    io.save("demo/{scene.name}-played.wav", wav(played[..2 * samples.size]))
    Console.print("{scene.name}: {2 * samples.size} bytes of samples became {file.size}")
    files.push(file)
  }

  clips = files.map(file => Clip.open(file))
  walked = walk.mix(
    clips[Int(Scene.rain)],
    clips[Int(Scene.wind)],
    clips[Int(Scene.market)],
    4 * sample_rate,
  )
  io.save("demo/walk.wav", wav(walked))
  Console.print("walk: {walked.size / channels / sample_rate} seconds through all three")
}

fn wav(samples: [i16]) -> List<u8> {
  var bytes = List<u8>()
  bytes.extend("RIFF")
  bytes.put_le32(u32(36 + 2 * samples.size))
  bytes.extend("WAVEfmt ")
  bytes.put_le32(16)  // The size of the format's fields.
  bytes.put_le16(1)   // Plain PCM.
  bytes.put_le16(channels)
  bytes.put_le32(sample_rate)
  bytes.put_le32(sample_rate * channels * 2)  // Bytes for each second.
  bytes.put_le16(channels * 2)                // Bytes for each instant.
  bytes.put_le16(16)                          // Bits for each sample.
  bytes.extend("data")
  bytes.put_le32(u32(2 * samples.size))
  for sample in samples { bytes.put_le16(u16.wrap(sample)) }
  bytes
}
