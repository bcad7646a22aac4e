// Gives a loop's samples at the mixer's rate.
//
// Each sample's place is worked out from its number alone, so no error builds up, and samples that
// nobody hears can just be left out.

import ./excerpt { Excerpt, looped }
import ./filter { Filter, Rate }
import ../codec/clip { Clip }

// This many samples at the highest ratio, with the most taps, fit in an excerpt.
pub const max_count = (excerpt.capacity - filter.max_taps) / filter.max_ratio

pub type Converter {
  clip_rate: Rate,
  rate: Rate,
  start: Int where 0 <= it < 1 << 32,
  filter: Filter?,  // This is none if the rates are the same.
  excerpt: Excerpt,
}
  claim @clip_rate == @excerpt.player.clip.sample_rate()
  claim (@filter is none) == (@clip_rate == @rate)
  claim if @filter is some(active) { active == Filter(@clip_rate, @rate) }

// What a clip has on each side at position + part / the mixer's rate. It depends on nothing else,
// since the filter comes from the two rates.
spec fn value_at(source: Clip, used: Filter?, position: Int, part: Int) -> (i32, i32) {
  opaque

  active = used else return (looped(source, position, 0), looped(source, position, 1))
  (first, taps) = (position - active.lead(), active.taps())
  active.apply(run_of(source, first, taps, 0), run_of(source, first, taps, 1), part)
}

spec fn run_of(source: Clip, first: Int, count: Int, side: Int) -> [i16] {
  require count >= 0, 0 <= side <= 1

  claim result.size == count
  claim every at in 0..count { result[at] == looped(source, first + at, side) }

  if count == 0 {
    []
  } else {
    run_of(source, first, count - 1, side) + [looped(source, first + count - 1, side)]
  }
}

pub proof fn every_pass_is_the_same(source: Clip, used: Filter?, position: Int, part: Int) {
  require 0 <= part < filter.max_rate

  claim value_at(source, used, position + source.length, part)
    == value_at(source, used, position, part)

  if used is some(active) {
    spec first = position - active.lead()

    // Each side has the same taps a pass later.
    runs_repeat(source, first, active.taps(), 0)
    runs_repeat(source, first, active.taps(), 1)
  }
}

proof fn runs_repeat(source: Clip, first: Int, count: Int, side: Int) {
  require count >= 0, 0 <= side <= 1

  claim run_of(source, first + source.length, count, side) == run_of(source, first, count, side)

  if count > 0 { runs_repeat(source, first, count - 1, side) }
}

// Sample j lies at the start plus j × the clip's rate / the mixer's rate.
pub spec fn Converter.sample(self, j: Int) -> (i32, i32) {
  require j >= 0

  value_at(@excerpt.player.clip, @filter, @start + j * @clip_rate / @rate, j * @clip_rate % @rate)
}

pub spec fn Converter.is_of(self, source: Clip, start: Int, rate: Rate) -> Bool {
  identical(@excerpt.player.clip, source) and @start == start and @rate == rate
}

// Whether two converters differ only in the samples that they have at hand.
pub spec fn Converter.is_like(self, other: Converter) -> Bool {
  @is_of(other.excerpt.player.clip, other.start, other.rate) and identical(@filter, other.filter)
}

// The clip's rate has to be a Rate. The position wraps around the loop.
pub fn Converter.new(source: Clip, position: Int, rate: Rate) -> Converter {
  claim result.is_of(source, position.floor_mod(source.length), rate)

  clip_rate = Rate(source.sample_rate())
  Converter {
    clip_rate,
    rate,
    start: position.floor_mod(source.length),
    filter: if clip_rate == rate { none } else { Filter(clip_rate, rate) },
    excerpt: Excerpt(source),
  }
}

// Fills each side with the samples that follow the first `done`.
pub fn Converter.write(edit self, done: Int, edit left: [i32], edit right: [i32]) {
  require done >= 0, 0 < left.size <= max_count, right.size == left.size

  claim @is_like(old self)
  claim every at in 0..left.size { (left[at], right[at]) == @sample(done + at) }

  travelled = i128(done) * @clip_rate
  (position, part) = (@start + Int(travelled / @rate), Int(travelled % @rate))
  if @filter is some(active) {
    span = (part + (left.size - 1) * @clip_rate) / @rate + active.taps()
    @excerpt.cover(position - active.lead(), span)
    convert(active, @excerpt, part, @clip_rate, @rate, edit left, edit right)
    prove every at in 0..left.size { (left[at], right[at]) == @sample(done + at) } by {
      spec place = part + at * @clip_rate
      an_excerpt_has_the_taps(active, @excerpt, position, span, place, @rate)
    }
  } else {
    @excerpt.cover(position, left.size)
    for at in 0..left.size {
      (left[at], right[at]) = (@excerpt.left[at], @excerpt.right[at])
    }
  }
}

proof fn an_excerpt_has_the_taps(
  active: Filter,
  from: Excerpt,
  position: Int,
  span: Int,
  place: Int,
  rate: Rate,
) {
  require place >= 0, place / rate + active.taps() <= span <= excerpt.capacity
  require every at in 0..span {
    from.left[at] == looped(from.player.clip, position - active.lead() + at, 0)
      and from.right[at] == looped(from.player.clip, position - active.lead() + at, 1)
  }

  claim filtered(active, from, place, rate)
    == value_at(from.player.clip, active, position + place / rate, place % rate)

  spec first = place / rate
  spec start = position + first - active.lead()

  // The filter is given the same taps on each side, so it gives the same values. The prover only
  // needs that spelled out for the left.
  prove from.left[first..first + active.taps()] == run_of(from.player.clip, start, active.taps(), 0)
}

// The excerpt starts at the first sample's first tap.
simd fn convert(
  active: Filter,
  from: Excerpt,
  part: Int,
  clip_rate: Rate,
  rate: Rate,
  edit left: [i32],
  edit right: [i32],
) {
  require 0 <= part < rate, left.size <= max_count, right.size == left.size

  claim every at in 0..left.size {
    (left[at], right[at]) == filtered(active, from, part + at * clip_rate, rate)
  }

  for at in 0..left.size {
    (left[at], right[at]) = filtered(active, from, part + at * clip_rate, rate)
  }
}

inline fn filtered(active: Filter, from: Excerpt, place: Int, rate: Rate) -> (i32, i32) {
  first = place / rate
  end = first + active.taps()
  active.apply(from.left[first..end], from.right[first..end], place % rate)
}
