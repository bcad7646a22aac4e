import random
import ./layout { FrameLayout, Window, frame_size }

// Returns a frame of noise that's the same on both sides, apart from each coefficient's levels.
fn noise_frame(window: Window, levels_at: fn(Int) -> (Int, Int)) -> Frame {
  var rng = random.new(1), frame = Frame.silent(FrameLayout { size: frame_size, window }, 2)
  for at in 0..frame_size {
    (value, (left, right)) = (rng.between(-1000, 1000), levels_at(at))
    (frame.values[0][at], frame.values[1][at]) = (i32(value * left), i32(value * right))
  }

  frame
}

test "a sound in one place gets one pan" {
  (levels, pan) = each(((100, 100), 0), ((100, -100), 0), ((100, 50), -6), ((80, 100), 2))
  expect choose_coupling(noise_frame(each(Window.all), _ => levels)) == [i8(pan); max_bands]
}

test "a band that's apart from the rest of a sound gets its own pan" {
  var expected = copy stereo.centred
  expected[36] = -max_pan
  expect choose_coupling(noise_frame(:long, at => if at / 64 == 10 {
    (100, 1)
  } else {
    (100, 100)
  })) == expected
}

test "a frame's pan changes only a few times from band to band" {
  frame = noise_frame(:long, at => (100, if at / 32 % 3 == 0 { 50 } else { 100 }))
  pans = choose_coupling(frame) else panic("the sides are alike")
  var changes = 0
  for at in 1..max_bands { changes += Int(pans[at] != pans[at - 1]) }
  expect changes <= most_changes
}
