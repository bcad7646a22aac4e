// One loop in a mix, and how loud it is over time.
//
// A time is the number of an output sample. A layer knows when it began and when its fade did, so
// it needn't be told as time passes, and it can't depend on where buffers end.

import /codec/clip { Clip }
import ./converter { Converter, max_count }
import ./fade { Fade, FadeLength, Level }
import ./filter { Rate }

pub type Time = Int where it >= 0

// The latest fade, which may have ended long ago.
pub data Course { began: Time, left: Fade, right: Fade, is_stopping: Bool }

pub type Layer { began: Time, course: Course, converter: Converter }

pub fn Layer.new(
  source: Clip,
  position: Int,
  rate: Rate,
  now: Time,
  left: Level,
  right: Level,
) -> Layer {
  Layer {
    began: now,
    course: Course {
      began: now,
      left: Fade.steady(left),
      right: Fade.steady(right),
      is_stopping: false,
    },
    converter: Converter(source, position, rate),
  }
}

pub fn Layer.is_there(self, now: Time) -> Bool {
  not @course.is_stopping or now - @course.began < @course.left.length
}

// Replaces the latest fade with one from the levels that it has reached.
pub fn Layer.fade(
  edit self,
  now: Time,
  left: Level,
  right: Level,
  length: FadeLength,
  is_stopping: Bool,
) {
  done = now - @course.began
  @course = Course {
    began: now,
    left: Fade { from: @course.left.level_after(done), to: left, length },
    right: Fade { from: @course.right.level_after(done), to: right, length },
    is_stopping,
  }
}

// Adds each of its samples from `now` on, times its level, to each side's sums.
pub fn Layer.add_to(edit self, now: Time, edit left: [Int], edit right: [Int]) {
  require 0 < left.size <= max_count, right.size == left.size

  (done, count) = (now - @course.began, left.size)
  if @course.left.is_silent_after(done) and @course.right.is_silent_after(done) { return }
  var left_samples = [i32(0); max_count], right_samples = [i32(0); max_count]
  @converter.write(now - @began, edit left_samples[..count], edit right_samples[..count])
  add_side(left_samples[..count], @course.left, done, edit left)
  add_side(right_samples[..count], @course.right, done, edit right)
}

simd fn add_side(samples: [i32], side: Fade, done: Int, edit sums: [Int]) {
  require samples.size <= max_count, sums.size == samples.size

  var levels: [Level; max_count] = [0; max_count]
  side.write_levels(done, edit levels[..samples.size])

  // Vectors multiply 32-bit numbers much faster.
  for at in 0..samples.size { sums[at] += Int(samples[at]) * i32(levels[at]) }
}
