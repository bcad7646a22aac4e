import ./examples/scenes { Scene }
import ./tests/helpers/waves { buzz_file }

fn stereo(samples: [i16]) -> Sound { Sound { sample_rate: 48_000, channels: 2, samples } }

test "with quantisation bypassed, each scene comes back to within one step" {
  samples = each(Scene.all).synthesise(30_001)
  result = bypass(stereo(samples))
  expect result.size == samples.size
  for at, sample in samples { expect (Int(result[at]) - sample).abs() <= 1 }
}

test "a clip says what was encoded, and decodes to the same length" {
  samples = Scene.market.synthesise(5001)
  file = encode(Sound { sample_rate: 44_100, channels: 2, samples })
  opened = Clip.open(file)
  expect opened.length == 5001 and opened.sample_rate() == 44_100 and opened.channels() == 2
  expect decode(opened).size == samples.size
}

test "the least and the greatest positions wrap around the loop" {
  file = buzz_file()
  expect Player(Clip.open(file), Int.min_value()).position == 40_192
  expect Player(Clip.open(file), Int.max_value()).position == 7807
}

test "failures say what's wrong" {
  expect "{Damaged.truncated}" == "the file is incomplete"
  expect "{Damaged.bad_frame(7)}" == "frame 7 of the file is impossible"
  expect "{BitRateTooLow { needed: 9 }}"
    == "this sound needs at least 9 kbit/s for each channel, and may be only noise without more"
  expect "{Refused.no_room}" == "the mixer already has 16 layers"
  expect "{Refused.rate_out_of_range(7999)}" == "the clip's rate of 7999 isn't from 8000 to 192000"
}
