import random
import ./encoder
import ./sound { Channels, Sound }
import ../tests/plain/clip as plain_clip

type TestLength = Int where 1 <= it <= 7200
type Count = Int where 0 <= it <= 2500
type Step = play(Count) | seek(Int)
type Steps = List<Step> where it.size <= 6

// Returns a file of quiet noise with one click, so that it's likely to have both windows.
fn sample_file(length: Int, channels: Channels, seed: Int) -> List<u8> {
  var rng = random.new(seed)
  var samples = List.filled_by(length * channels, _ => i16(rng.below(1000) - 500))
  samples[rng.below(samples.size)] = 30_000
  encoder.encode(Sound { sample_rate: 48_000, channels, samples }, 32)
}

fn Player.next(edit self, count: Size) -> List<i16> {
  var out = List.filled(count * @clip.channels(), i16(0))
  @play(edit out)
  out
}

test "every pass has the original length and the same samples" {
  (length, channels) = (each(1, 2, 9, 1023, 1024, 1025, 2048, 3073, 5000), each(1, 2))
  file = sample_file(length, channels, 1)
  pass = plain_clip.decode(file)
  expect pass.size == length * channels and pass.any(sample => sample != 0)

  var player = Player(Clip.open(file))
  expect player.next(3 * length) == pass + pass + pass
  expect player.position == 0
}

fn expect_one_pass(file: [u8], start: Int, steps: [Step]) {
  (pass, source) = (plain_clip.decode(file), Clip.open(file))
  (length, channels) = (source.length, source.channels())
  var player = Player(source, start), position = start.floor_mod(length)
  for step in steps + [Step.play(50)] {
    match step {
      :play(count) => {
        expected =
          List.filled_by(count * channels, at => pass[(position * channels + at) % pass.size])
        expect player.next(count) == expected
        position = (position + count) % length
      }
      :seek(target) => {
        player.seek(target)
        position = target.floor_mod(length)
      }
    }

    expect player.position == position
  }
}

test "a player agrees with one decoded pass, however it's started, read and moved" (
  length: TestLength,
  channels: Channels,
  start: Int,
  steps: Steps,
) {
  expect_one_pass(sample_file(length, channels, start), start, steps)
}

// A group of the index has 32 frames, and a stretch starts in the middle of a frame.
test "a player agrees with one decoded pass as it seeks between the index's groups and over them" {
  (length, group) = (70_001, 32 * frame_size)
  places = [0, group - 1540, group - 515, group + 509, 2 * group - 515, 2 * group + 509, length - 3]
  var steps = List<Step>()
  for from in places {
    for to in places { steps += [Step.seek(from), :play(6), :seek(to), :play(6)] }
  }

  expect_one_pass(sample_file(length, each(1, 2), 1), 0, steps)
}
