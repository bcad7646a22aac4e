import random
import ./clip { Clip }
import ../examples/scenes { Scene }

test "a file uses nearly all of its bit rate, and no more" {
  samples = each(Scene.all).synthesise(48_000)
  bit_rate = each(12, 32, 64)
  file = encode(Sound { sample_rate: 48_000, channels: 2, samples }, bit_rate)
  expect 240 * bit_rate <= file.size <= 250 * bit_rate
  expect Clip.open(file).length == 48_000
}

test "a bit rate that's too low is refused, with the lowest that works" {
  var rng = random.new(1)
  samples = List.filled_by(each(1, 700, 20_000), _ => i16(rng.below(20_000)))
  input = Sound { sample_rate: each(48_000, 192_000), channels: 1, samples }
  var needed = 0
  _ = encode(input, 1) catch e { needed = e.needed }
  expect needed > 1
  expect encode(input, needed - 1) fails BitRateTooLow { .. }
  expect encode(input, needed) succeeds
}

test "the extremes of sample rate and bit rate work" {
  samples = List.filled_by(1500, at => i16(at * at % 999))
  sample_rate = each(1, 0xffff_ffff)
  file = encode(Sound { sample_rate, channels: 2, samples }, 0xffff)
  expect Clip.open(file).sample_rate() == sample_rate
}

test "the jobs take each frame once, and those near the join by themselves" {
  count = each(1, 2, 3, 6, 7, 17, 5000)
  var done = 0, near = 0
  for job in jobs_for(count) {
    expect job.first == done and job.end > done
    expect job.place == if done < 2 or done >= count - 4 { near } else { none }
    if job.place is not none {
      expect job.end == done + 1
      near += 1
    }

    done = job.end
  }

  expect done == count and near == min(count, 6)
}
