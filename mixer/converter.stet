// Gives a loop's samples at the mixer's rate.
//
// Each sample's place is worked out from its number alone, so no error builds up, and samples that
// nobody hears can just be left out.

import /codec/clip { Clip }
import ./filter { Filter, Rate }
import ./window { Window }

// This many samples at the highest ratio, with the most taps, fit in a window.
pub const max_count = (window.capacity - filter.max_taps) / filter.max_ratio

pub type Converter {
  clip_rate: Rate,
  rate: Rate,
  start: Int where 0 <= it < 1 << 32,
  filter: Filter?,  // This is none if the rates are the same.
  window: Window,
}

// The clip's rate has to be a Rate. The position wraps around the loop.
pub fn Converter.new(source: Clip, position: Int, rate: Rate) -> Converter {
  clip_rate = Rate(source.sample_rate())
  Converter {
    clip_rate,
    rate,
    start: position.floor_mod(source.length),
    filter: if clip_rate == rate { none } else { Filter(clip_rate, rate) },
    window: Window(source),
  }
}

// Fills each side with the samples that follow the first `done`.
pub fn Converter.write(edit self, done: Int, edit left: [i32], edit right: [i32]) {
  require done >= 0, 0 < left.size <= max_count, right.size == left.size

  travelled = i128(done) * @clip_rate
  (position, part) = (@start + Int(travelled / @rate), Int(travelled % @rate))
  if @filter is some(active) {
    span = (part + (left.size - 1) * @clip_rate) / @rate + active.taps()
    @window.cover(position - active.lead(), span)
    convert(active, @window, part, @clip_rate, @rate, edit left, edit right)
  } else {
    @window.cover(position, left.size)
    for at in 0..left.size {
      (left[at], right[at]) = (@window.left[at], @window.right[at])
    }
  }
}

// The window starts at the first sample's first tap.
simd fn convert(
  active: Filter,
  from: Window,
  part: Int,
  clip_rate: Rate,
  rate: Rate,
  edit left: [i32],
  edit right: [i32],
) {
  require 0 <= part < rate, left.size <= max_count, right.size == left.size

  for at in 0..left.size {
    place = part + at * clip_rate
    first = place / rate
    end = first + active.taps()
    (left[at], right[at]) =
      active.apply(from.left[first..end], from.right[first..end], place % rate)
  }
}
