// The lapped transform of full frames, which is all of a loop but its seam.
//
// Values stay paired up as the cosine transform wants them, with the even ones in `re` and the odd
// ones backwards in `im`. That also puts each value in the same lane as its mirror image across an
// edge, so that folding is a rotation of whole rows.

import ./dct
import ./fft { Signal }
import ./lapped { Frame, Reach, Slope }
import ./layout { FrameLayout, Window, frame_size }
import ./rows { Points, Row, Turns, lanes }
import ./sound { Channels, Sound, max_channels }

const pair_count = frame_size / 2
const half = pair_count / 2
const short_half = dct.short_size / 4

type Pairs = Signal<pair_count>

// A slope's first half is for the even values before an edge, and its second for those after it.
const long_slope = slope_turns(dct.long_size / 2)
const short_slope = slope_turns(dct.short_size / 2)

fn slope_turns(reach: Reach) -> List<Turns> {
  slope = Slope(reach)
  List.filled_by(reach / lanes, row => {
    Turns.by(lane => {
      at = 2 * (row * lanes + lane)
      slope.at(min(at, 2 * reach - 1 - at))
    })
  })
}

// A frame's samples, before or after they're folded.
pub type Folded { window: Window, channels: Channels, pairs: [Pairs; max_channels] }

// Calls `visit` with each of some frames and its coefficients, in order.
pub inline fn analyse_each(
  sound: Sound,
  windows: [Window],
  first: Int,
  end: Int,
  visit: fn(Int, edit Frame),
) {
  require 0 <= first <= end <= windows.size

  blank = Folded { window: :long, channels: sound.channels, pairs: [Pairs.zero(); max_channels] }
  var even = copy blank, odd = copy blank
  var frame = Frame.silent(FrameLayout { size: frame_size, window: :long }, sound.channels)
  for index in first..end {
    if 0 < index < layout.first_seam_frame(sound.length()) {
      // Each frame's start is folded along with the end of the frame before.
      is_first = index == max(first, 1)
      if index % 2 == 0 {
        analyse(sound, windows, index, is_first, edit even, edit odd, edit frame)
      } else {
        analyse(sound, windows, index, is_first, edit odd, edit even, edit frame)
      }
    } else {
      frame = lapped.analyse(sound, windows, index)
    }

    visit(index, edit frame)
  }
}

fn analyse(
  sound: Sound,
  windows: [Window],
  index: Int,
  is_first: Bool,
  edit here: Folded,
  edit other: Folded,
  edit frame: Frame,
) {
  if is_first {
    other.load(sound, windows, index - 1)
    here.load(sound, windows, index)
    fold_frames(edit other, edit here)
  }

  other.load(sound, windows, index + 1)
  fold_frames(edit here, edit other)
  frame.layout = FrameLayout { size: frame_size, window: here.window }
  for channel in 0..sound.channels {
    edit pairs = here.pairs[channel]
    if here.window == :short { lap_blocks(edit pairs, :fold) }
    transform(edit pairs, here.window)
    dct.unpair(pairs, edit frame.values[channel])
  }
}

simd fn Folded.load(edit self, sound: Sound, windows: [Window], index: Int) {
  @window = windows[index]
  samples = sound.samples.chunk(index, frame_size * @channels)
  if @channels == 1 {
    dct.pair_up_by(
      edit @pairs[0],
      at => rows.row_by(lane => lapped.from_sample(samples[at + lane])),
    )
  } else {
    for channel in 0..2 {
      dct.pair_up_by(edit @pairs[channel], at => {
        rows.row_by(lane => lapped.from_sample(samples[2 * (at + lane) + channel]))
      })
    }
  }
}

fn fold_frames(edit before: Folded, edit after: Folded) {
  slope = if before.window == :long and after.window == :long { long_slope } else { short_slope }
  size = slope.size / 2 * lanes
  for channel in 0..before.channels {
    edit early = before.pairs[channel]
    edit late = after.pairs[channel]
    from = pair_count - size
    rows.rotate(edit early.re[from..], edit late.im[from..], slope[..slope.size / 2])
    rows.rotate(edit early.im[..size], edit late.re[..size], slope[slope.size / 2..])
  }
}

// Folds or unfolds the edges between a frame's short blocks.
simd fn lap_blocks(edit pairs: Pairs, direction: lapped.Direction) {
  for edge in 2 * short_half..pair_count by 2 * short_half {
    for row in 0..short_slope.size {
      offset = row * lanes - short_half
      (re_at, im_at) = (edge + offset, pair_count - edge + offset)
      (re, im) = (rows.load(pairs.re, re_at), rows.load(pairs.im, im_at))
      if (offset < 0) == (direction == :fold) {
        turned = Points { re, im }.rotated(short_slope[row])
        rows.store(edit pairs.re, re_at, turned.re)
        rows.store(edit pairs.im, im_at, turned.im)
      } else {
        turned = Points { re: im, im: re }.rotated(short_slope[row])
        rows.store(edit pairs.re, re_at, turned.im)
        rows.store(edit pairs.im, im_at, turned.re)
      }
    }
  }
}

fn transform(edit pairs: Pairs, window: Window) {
  match window {
    :long => dct.transform_long(edit pairs)
    :short => dct.transform_shorts(edit pairs)
  }
}

// Transforms a full frame's coefficients back, and unfolds all but its two outer edges.
pub fn Folded.of(frame: Frame) -> Folded {
  window = frame.layout.window
  var folded = Folded { window, channels: frame.channels, pairs: [Pairs.zero(); max_channels] }
  for channel in 0..frame.channels {
    edit pairs = folded.pairs[channel]
    dct.pair_up(frame.values[channel], edit pairs)
    transform(edit pairs, window)
    if window == :short { lap_blocks(edit pairs, :unfold) }
  }

  folded
}

// The second half of a folded frame, which can't be finished until the next frame is known.
pub type Tail { window: Window, pairs: [Signal<half>; max_channels] }

pub fn Tail.silent() -> Tail {
  Tail { window: :long, pairs: [Signal<half>.zero(); max_channels] }
}

pub fn Folded.tail(self) -> Tail {
  var tail = Tail { window: @window, pairs: [Signal<half>.zero(); max_channels] }
  for channel in 0..@channels {
    tail.pairs[channel].re.copy_from(@pairs[channel].re[half..])
    tail.pairs[channel].im.copy_from(@pairs[channel].im[..half])
  }

  tail
}

// The finished samples from the middle of one frame to the middle of the next. In stereo, left and
// right alternate.
pub type Stretch = [i16; frame_size * max_channels]

pub simd fn unfold(tail: Tail, next: Folded) -> Stretch {
  var samples: Stretch = [0; frame_size * max_channels]
  is_long = tail.window == :long and next.window == :long
  for at in 0..half by lanes {
    left = unfold_rows(tail.pairs[0], next.pairs[0], at, is_long)
    starts = [2 * at, 2 * at + lanes, frame_size - 2 * at - 2 * lanes, frame_size - 2 * at - lanes]
    if next.channels == 1 {
      for k in 0..4 {
        for lane in 0..lanes { samples[starts[k] + lane] = lapped.to_sample(left[k][lane]) }
      }
    } else {
      right = unfold_rows(tail.pairs[1], next.pairs[1], at, is_long)
      for k in 0..4 {
        var both = [i16(0); 2 * lanes]
        for lane in 0..lanes {
          both[2 * lane] = lapped.to_sample(left[k][lane])
          both[2 * lane + 1] = lapped.to_sample(right[k][lane])
        }

        for lane in 0..2 * lanes { samples[2 * starts[k] + lane] = both[lane] }
      }
    }
  }

  samples
}

// Returns the two rows that start 2 × at values into a stretch, and the two that mirror them.
inline fn unfold_rows(tail: Signal<half>, next: Pairs, at: Int, is_long: Bool) -> [Row; 4] {
  mirror = half - lanes - at
  var early = Points { re: rows.load(next.im, half + at), im: rows.load(tail.re, at) }
  var late = Points { re: rows.load(next.re, mirror), im: rows.load(tail.im, mirror) }
  if is_long or mirror < short_half {
    slope = if is_long { long_slope } else { short_slope }
    early = early.rotated(slope[slope.size / 2 - 1 - mirror / lanes])
    late = late.rotated(slope[slope.size / 2 + mirror / lanes])
  }

  (a, b) = rows.zip(early.im, rows.reversed(late.im))
  (c, d) = rows.zip(late.re, rows.reversed(early.re))
  [a, b, c, d]
}

// Runs a loop through the transform and back, with no quantisation.
pub fn round_trip(sound: Sound, windows: [Window]) -> List<i16> {
  (length, channels) = (sound.length(), sound.channels)
  (start, end) = (layout.steady_start(length), layout.steady_end(length))
  seam = lapped.synthesise_seam(length, frame => lapped.analyse(sound, windows, frame))
  to_join = (length - end) * channels
  var samples = List<i16>(), tail = Tail.silent()
  samples.reserve_exact(sound.samples.size)
  samples.extend(seam[to_join..to_join + start * channels])
  if start < end {
    analyse_each(sound, windows, 0, layout.first_seam_frame(length) + 1, (index, edit frame) => {
      folded = Folded.of(frame)
      if index > 0 {
        samples.extend(unfold(tail, folded)[..frame_size * channels])
      }

      tail = folded.tail()
    })
  }

  samples.extend(seam[..to_join])
  samples
}
