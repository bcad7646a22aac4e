// One loop in a mix, and how loud it is over time.
//
// A time is the number of an output sample. A layer knows when it began and when its fade did, so
// it needn't be told as time passes, and it can't depend on where buffers end.

import ../codec/clip { Clip }
import ./converter { Converter, max_count }
import ./fade { Fade, FadeLength, Level }
import ./filter { Rate }

pub type Time = Int where it >= 0

// The latest fade, which may have ended long ago.
pub data Course { began: Time, left: Fade, right: Fade, is_stopping: Bool }

pub type Layer {
  pub readonly began: Time,
  pub readonly course: Course,
  pub readonly converter: Converter,
}
  claim @began <= @course.began
  claim @course.left.length == @course.right.length
  claim if @course.is_stopping { @course.left.to == 0 and @course.right.to == 0 }

// Its sample times its level, on the left, which is side 0, or the right.
pub spec fn Layer.product(self, time: Int, side: Int) -> Int {
  opaque

  if time < @course.began { return 0 }
  (left, right) = @converter.sample(time - @began)
  k = time - @course.began + 1
  if side == 0 { left * @course.left.level_at(k) } else { right * @course.right.level_at(k) }
}

// Whether two layers differ only in the samples that they have at hand.
pub spec fn Layer.is_like(self, other: Layer) -> Bool {
  @began == other.began and @course == other.course and @converter.is_like(other.converter)
}

pub proof fn a_layer_that_has_gone_is_silent(layer: Layer, now: Time, later: Int, side: Int) {
  require layer.course.began <= now <= later, not layer.is_there(now)

  claim layer.product(later, side) == 0
}

pub fn Layer.new(
  source: Clip,
  position: Int,
  rate: Rate,
  now: Time,
  left: Level,
  right: Level,
) -> Layer {
  claim result.converter.is_of(source, position.floor_mod(source.length), rate)
  claim result.began == now and result.course.began == now and not result.course.is_stopping
  claim result.course.left == Fade.steady(left) and result.course.right == Fade.steady(right)

  Layer {
    began: now,
    course: Course {
      began: now,
      left: Fade.steady(left),
      right: Fade.steady(right),
      is_stopping: false,
    },
    converter: Converter(source, position, rate),
  }
}

pub fn Layer.is_there(self, now: Time) -> Bool {
  not @course.is_stopping or now - @course.began < @course.left.length
}

// Replaces the latest fade with one from the levels that it has reached.
pub fn Layer.fade(
  edit self,
  now: Time,
  left: Level,
  right: Level,
  length: FadeLength,
  is_stopping: Bool,
) {
  proved require @course.began <= now, not is_stopping or (left == 0 and right == 0)

  claim @is_faded(old self, now, left, right, length, is_stopping)

  done = now - @course.began
  @course = Course {
    began: now,
    left: Fade { from: @course.left.level_after(done), to: left, length },
    right: Fade { from: @course.right.level_after(done), to: right, length },
    is_stopping,
  }
}

// Whether this is `before` with a new fade, which starts at `now` from the levels that it had
// reached.
pub spec fn Layer.is_faded(
  self,
  before: Layer,
  now: Time,
  left: Level,
  right: Level,
  length: FadeLength,
  is_stopping: Bool,
) -> Bool {
  @began == before.began
    and @converter.is_like(before.converter)
    and before.course.began <= now
    and @course.began == now
    and @course.is_stopping == is_stopping
    and @course.left.from == before.course.left.level_at(now - before.course.began)
    and @course.right.from == before.course.right.level_at(now - before.course.began)
    and @course.left.to == left
    and @course.right.to == right
    and @course.left.length == length
}

// Adds each of its samples from `now` on, times its level, to each side's sums.
pub fn Layer.add_to(edit self, now: Time, edit left: [Int], edit right: [Int]) {
  require 0 < left.size <= max_count, right.size == left.size

  proved require @course.began <= now

  claim @is_like(old self)
  claim every at in 0..left.size {
    left[at] == (old left)[at] + (old self).product(now + at, 0)
      and right[at] == (old right)[at] + (old self).product(now + at, 1)
  }

  (done, count) = (now - @course.began, left.size)
  if @course.left.is_silent_after(done) and @course.right.is_silent_after(done) { return }
  var left_samples = [i32(0); max_count], right_samples = [i32(0); max_count]
  @converter.write(now - @began, edit left_samples[..count], edit right_samples[..count])
  add_side(left_samples[..count], @course.left, done, edit left)
  add_side(right_samples[..count], @course.right, done, edit right)
}

simd fn add_side(samples: [i32], side: Fade, done: Int, edit sums: [Int]) {
  require samples.size <= max_count, sums.size == samples.size, done >= 0

  claim every at in 0..sums.size {
    sums[at] == (old sums)[at] + samples[at] * side.level_at(done + at + 1)
  }

  var levels: [Level; max_count] = [0; max_count]
  side.write_levels(done, edit levels[..samples.size])

  // Vectors multiply 32-bit numbers much faster.
  for at in 0..samples.size { sums[at] += Int(samples[at]) * i32(levels[at]) }
}
