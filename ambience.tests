import ./examples/scenes { Scene }

fn stereo(samples: [i16]) -> Sound { Sound { sample_rate: 48_000, channels: 2, samples } }

test "with quantisation bypassed, each scene comes back to within one step" {
  samples = each(Scene.all).synthesise(30_001)
  result = bypass(stereo(samples))
  expect result.size == samples.size
  for at, sample in samples { expect (Int(result[at]) - sample).abs() <= 1 }
}
