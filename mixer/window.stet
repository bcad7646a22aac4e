// Keeps a run of a loop's samples at hand, with the two sides apart.
//
// The runs that a converter asks for overlap. A player that went back for the overlap would often
// have to decode its frames again.

import /codec/clip { Clip }
import /codec/player { Player }
import /codec/sound { max_channels }

pub const capacity = 4608

// A player is read this many samples at a time.
const piece_length = 256

type Count = Int where 0 <= it <= capacity

// Positions here don't wrap. They run on through every pass, and back before the first.
pub type Window {
  player: Player,
  first: Int,
  held: Count,
  pub readonly left: [i16; capacity],
  pub readonly right: [i16; capacity],
}

pub fn Window.new(source: Clip) -> Window {
  Window { player: Player(source), first: 0, held: 0, left: [0; capacity], right: [0; capacity] }
}

// Makes each side begin with the `count` samples from position `first` on. A mono clip feeds both.
pub fn Window.cover(edit self, first: Int, count: Count) {
  @move_to(first)
  var piece = [i16(0); piece_length * max_channels]
  while @held < count {
    @read(edit piece[..min(count - @held, piece_length) * @player.clip.channels()])
  }
}

// Keeps whatever it already has from there on.
fn Window.move_to(edit self, first: Int) {
  kept = if first < @first { 0 } else { max(@first + @held - first, 0) }
  @left.copy_items(@held - kept, 0, kept)
  @right.copy_items(@held - kept, 0, kept)
  (@first, @held) = (first, kept)
}

// Adds as many samples as fit in `piece`.
fn Window.read(edit self, edit piece: [i16]) {
  @player.seek(@first + @held)
  @player.play(edit piece)
  end = @held + piece.size / @player.clip.channels()
  split(piece, edit @left[@held..end], edit @right[@held..end])
  @held = end
}

simd fn split(samples: [i16], edit left: [i16], edit right: [i16]) {
  require right.size == left.size, samples.size == left.size or samples.size == 2 * left.size

  if samples.size == left.size {
    left.copy_from(samples)
    right.copy_from(samples)
  } else {
    for at in 0..left.size {
      (left[at], right[at]) = (samples[2 * at], samples[2 * at + 1])
    }
  }
}
