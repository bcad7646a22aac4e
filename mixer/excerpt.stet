// Keeps an excerpt of a loop's samples at hand, with the two sides apart.
//
// The excerpts that a converter asks for overlap. A player that went back for the overlap would
// often have to decode its frames again.

import ../codec/clip { Clip }
import ../codec/player { Player }
import ../codec/sound { max_channels }

pub const capacity = 4608

// A player is read this many samples at a time.
const piece_length = 256

type Count = Int where 0 <= it <= capacity

// What a loop has on the left, which is side 0, or the right. A mono clip feeds both. Positions
// here run on through every pass, and back before the first.
pub spec fn looped(source: Clip, position: Int, side: Int) -> i16 {
  opaque

  require 0 <= side <= 1

  player.sample_at(source, position.floor_mod(source.length), min(side, source.channels() - 1))
}

pub type Excerpt {
  pub readonly player: Player,
  first: Int,
  held: Count,
  pub readonly left: [i16; capacity],
  pub readonly right: [i16; capacity],
}
  claim every at in 0..@held {
    @left[at] == looped(@player.clip, @first + at, 0)
      and @right[at] == looped(@player.clip, @first + at, 1)
  }

pub fn Excerpt.new(source: Clip) -> Excerpt {
  claim identical(result.player.clip, source)

  Excerpt { player: Player(source), first: 0, held: 0, left: [0; capacity], right: [0; capacity] }
}

// Makes each side begin with the `count` samples from position `first` on.
pub fn Excerpt.cover(edit self, first: Int, count: Count) {
  claim identical(@player.clip, old @player.clip)
  claim every at in 0..count {
    @left[at] == looped(@player.clip, first + at, 0)
      and @right[at] == looped(@player.clip, first + at, 1)
  }

  claim terminates

  @move_to(first)
  var piece = [i16(0); piece_length * max_channels]
  while @held < count {
    decreases count - @held

    @read(edit piece[..min(count - @held, piece_length) * @player.clip.channels()])
  }
}

// Keeps whatever it already has from there on.
fn Excerpt.move_to(edit self, first: Int) {
  kept = if first < @first { 0 } else { max(@first + @held - first, 0) }
  @left.copy_items(@held - kept, 0, kept)
  @right.copy_items(@held - kept, 0, kept)
  (@first, @held) = (first, kept)
}

// Adds as many samples as fit in `piece`.
fn Excerpt.read(edit self, edit piece: [i16]) {
  claim identical(@player.clip, old @player.clip) and @first == old @first
  claim @held == old @held + piece.size / @player.clip.channels()

  @player.seek(@first + @held)
  @player.play(edit piece)
  end = @held + piece.size / @player.clip.channels()
  prove every at in 0..end - @held {
    piece[at * @player.clip.channels()] == looped(@player.clip, @first + @held + at, 0)
      and piece[(at + 1) * @player.clip.channels() - 1]
        == looped(@player.clip, @first + @held + at, 1)
  } by {
    wrapping_first_changes_nothing(@first + @held, at, @player.clip.length)
  }

  split(piece, edit @left[@held..end], edit @right[@held..end])
  @held = end
}

proof fn wrapping_first_changes_nothing(position: Int, ahead: Int, length: Int) {
  require length > 0, ahead >= 0

  claim (position.floor_mod(length) + ahead) % length == (position + ahead).floor_mod(length)
}

simd fn split(samples: [i16], edit left: [i16], edit right: [i16]) {
  require right.size == left.size, samples.size == left.size or samples.size == 2 * left.size

  claim every at in 0..left.size {
    if samples.size == left.size {
      left[at] == samples[at] and right[at] == samples[at]
    } else {
      left[at] == samples[2 * at] and right[at] == samples[2 * at + 1]
    }
  }

  if samples.size == left.size {
    left.copy_from(samples)
    right.copy_from(samples)
  } else {
    for at in 0..left.size {
      (left[at], right[at]) = (samples[2 * at], samples[2 * at + 1])
    }
  }
}
