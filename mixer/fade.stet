// Takes one side of a layer from one level to another.
//
// It's the level's square that moves in a straight line, so a crossfade doesn't dip in the middle.

// At this level, a clip is as loud as it was recorded.
pub const full = 1 << level_bits
pub const level_bits = 16

pub type Level = Int where 0 <= it <= full
pub type FadeLength = Int where 0 <= it <= 100_000_000

pub data Fade { from: Level, to: Level, length: FadeLength }

pub fn Fade.steady(level: Level) -> Fade { Fade { from: level, to: level, length: 0 } }

// The level of a fade's k-th sample, counted from 1, and of every sample after its end.
pub spec fn Fade.level_at(self, k: Int) -> Int {
  require k >= 0

  if k >= @length {
    @to
  } else {
    ((@from * @from * (@length - k) + @to * @to * k) / @length).isqrt()
  }
}

// Returns the level that's reached after some samples, which is that of the last of them.
pub fn Fade.level_after(self, count: Int) -> Level {
  require count >= 0

  claim result == @level_at(count)

  // A fade never starts with a jump, and never overshoots.
  claim if count == 0 and @length > 0 { result == @from }
  claim min(@from, @to) <= result <= max(@from, @to)

  if count >= @length { return @to }
  ((@from * @from * (@length - count) + @to * @to * count) / @length).isqrt()
}

// Whether every level from here on is 0.
pub fn Fade.is_silent_after(self, count: Int) -> Bool {
  claim if result and count >= 0 {
    every k: Int {
      if k >= count { @level_at(k) == 0 }
    }
  }

  @to == 0 and (@from == 0 or count >= @length)
}

// Fills `out` with the levels of the samples that follow the first `done`.
//
// An exact root is slow, so it's only worked out where a guess in floating point is wrong.
pub inline fn Fade.write_levels(self, done: Int, edit out: [Level]) {
  require done >= 0

  claim every at in 0..out.size { out[at] == @level_at(done + at + 1) }

  moving = max(min(@length - done, out.size), 0)
  out[moving..].fill(@to)
  if moving == 0 { return }

  // These are of a level's square, times the fade's length.
  step = @to * @to - @from * @from
  start = @from * @from * @length + step * done
  (first, rise) = (F64(start + step) / F64(@length), F64(step) / F64(@length))
  for at in 0..moving {
    out[at] = (first + rise * F64(i32(at))).sqrt().to_int_clamped(0, full)
  }

  for at in 0..moving {
    invariant every earlier in 0..at { out[earlier] == @level_at(done + earlier + 1) }

    (guess, target) = (out[at], start + step * (at + 1))
    if not guess * guess * @length <= target < (guess + 1) * (guess + 1) * @length {
      out[at] = @level_after(done + at + 1)
    }

    proof a_root_is_the_level(self, done + at + 1, guess)
  }
}

proof fn a_root_is_the_level(fade: Fade, k: Int, root: Level) {
  require 0 <= k <= fade.length, fade.length > 0

  spec target = fade.from * fade.from * (fade.length - k) + fade.to * fade.to * k

  claim if root * root * fade.length <= target < (root + 1) * (root + 1) * fade.length {
    fade.level_at(k) == root
  }
}
