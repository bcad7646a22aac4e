// Takes one side of a layer from one level to another.
//
// It's the level's square that moves in a straight line, so a crossfade doesn't dip in the middle.

// At this level, a clip is as loud as it was recorded.
pub const full = 1 << level_bits
pub const level_bits = 16

pub type Level = Int where 0 <= it <= full
pub type FadeLength = Int where 0 <= it <= 100_000_000

pub data Fade { from: Level, to: Level, length: FadeLength }

pub fn Fade.steady(level: Level) -> Fade { Fade { from: level, to: level, length: 0 } }

// Returns the level that's reached after some samples, which is that of the last of them.
pub fn Fade.level_after(self, count: Int) -> Level {
  require count >= 0

  claim if count >= @length { result == @to }
  claim if count < @length {
    result * result * @length
      <= @from * @from * (@length - count) + @to * @to * count
      < (result + 1) * (result + 1) * @length
  }

  // A fade never starts with a jump, and never overshoots.
  claim if count == 0 and @length > 0 { result == @from }
  claim min(@from, @to) <= result <= max(@from, @to)

  if count >= @length { return @to }
  ((@from * @from * (@length - count) + @to * @to * count) / @length).isqrt()
}

// Whether every level from here on is 0.
pub fn Fade.is_silent_after(self, count: Int) -> Bool {
  @to == 0 and (@from == 0 or count >= @length)
}

// Fills `out` with the levels of the samples that follow the first `done`.
pub fn Fade.write_levels(self, done: Int, edit out: [Level]) {
  require done >= 0

  claim every at in 0..out.size { out[at] == @level_after(done + at + 1) }

  for at in 0..out.size { out[at] = @level_after(done + at + 1) }
}
