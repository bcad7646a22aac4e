// The lapped transform of full frames, which is all of a loop but its seam.
//
// Values stay paired up as the cosine transform wants them, with the even ones as real parts and
// the odd ones backwards as imaginary parts. That also puts each value in the same lane as its
// mirror image across an edge, so that folding is a rotation of whole rows.

import ./dct { short_size }
import ./lapped { Direction, Frame, Reach, Slope }
import ./layout { FrameLayout, Window, frame_size }
import ./rows { Points, Row, Turns, lanes, row_size }
import ./sound { Channels, Sound, max_channels }

const half = frame_size / 2

type Pairs = [i32; frame_size]

// A slope's first half is for the even values before an edge, and its second for those after it.
const long_slope = slope_turns(dct.long_size / 2)
const short_slope = slope_turns(dct.short_size / 2)

fn slope_turns(reach: Reach) -> List<Turns> {
  slope = Slope(reach)
  List.filled_by(reach / lanes, row => {
    Turns.by(lane => {
      at = 2 * (row * lanes + lane)
      slope.at(min(at, 2 * reach - 1 - at))
    })
  })
}

// Calls `visit` with each of some frames and its coefficients, in order.
pub inline fn analyse_each(
  sound: Sound,
  windows: [Window],
  first: Int,
  end: Int,
  visit: fn(Int, edit Frame),
) {
  require 0 <= first <= end <= windows.size

  full = FrameLayout { size: frame_size, window: :long }
  var frames = [Frame.silent(full, sound.channels), Frame.silent(full, sound.channels)]
  for index in first..end {
    frames.edit_two(index % 2, 1 - index % 2, (edit here, edit other) => {
      if 0 < index < layout.first_seam_frame(sound.length()) {
        // Each frame's start is folded along with the end of the frame before.
        if index == max(first, 1) {
          load(sound, windows, index - 1, edit other)
          load(sound, windows, index, edit here)
          fold_frames(edit other, edit here)
        }

        load(sound, windows, index + 1, edit other)
        fold_frames(edit here, edit other)
        to_coefficients(edit here, sound.samples[(index + 2) * frame_size * sound.channels..])
      } else {
        here = lapped.analyse(sound, windows, index)
      }
    })

    visit(index, edit frames[index % 2])
  }
}

// Loads a full frame's samples, paired up.
simd fn load(sound: Sound, windows: [Window], index: Int, edit frame: Frame) {
  frame.layout = FrameLayout { size: frame_size, window: windows[index] }
  samples = sound.samples.chunk(index, frame_size * sound.channels)
  if sound.channels == 1 {
    load_channel<1>(samples, 0, edit frame.values[0])
  } else {
    for channel in 0..2 {
      load_channel<2>(samples, channel, edit frame.values[channel])
    }
  }
}

inline fn load_channel<channels>(samples: [i16], channel: Int, edit pairs: Pairs) {
  require samples.size == frame_size * channels, 0 <= channel < channels

  for at in 0..half by row_size {
    mirror = frame_size - row_size - at
    (early, late) = dct.paired(
      load_row<channels>(samples, channel, at),
      load_row<channels>(samples, channel, mirror),
    )

    early.store(edit pairs, at)
    late.store(edit pairs, mirror)
  }
}

inline fn load_row<channels>(samples: [i16], channel: Int, at: Int) -> Points {
  Points {
    re: rows.row_by(k => lapped.from_sample(samples[(at + k) * channels + channel])),
    im: rows.row_by(k => lapped.from_sample(samples[(at + lanes + k) * channels + channel])),
  }
}

inline fn slope_between(before: Window, after: Window) -> [Turns] {
  if before == :long and after == :long { long_slope } else { short_slope }
}

simd fn fold_frames(edit before: Frame, edit after: Frame) {
  slope = slope_between(before.layout.window, after.layout.window)
  for channel in 0..before.channels {
    edit early = before.values[channel]
    edit late = after.values[channel]
    count = slope.size / 2
    for row in 0..count {
      (at, from_end) = (row * row_size, frame_size - (count - row) * row_size)
      fold_rows(edit early, from_end, edit late, from_end + lanes, slope[row])
      fold_rows(edit early, at + lanes, edit late, at, slope[count + row])
    }
  }
}

inline fn fold_rows(
  edit before: Pairs,
  before_at: Int,
  edit after: Pairs,
  after_at: Int,
  turns: Turns,
) {
  folded =
    Points { re: rows.load(before, before_at), im: rows.load(after, after_at) }.rotated(turns)
  rows.store(edit before, before_at, folded.re)
  rows.store(edit after, after_at, folded.im)
}

// Folds or unfolds the edges between a frame's short blocks.
simd fn lap_blocks(edit pairs: Pairs, direction: Direction) {
  for edge in short_size..frame_size by short_size {
    for row in 0..short_slope.size {
      offset = row * row_size - short_size / 2
      (even, odd) = (edge + offset, frame_size - edge + offset + lanes)
      (re_at, im_at) = if (offset < 0) == (direction == :fold) { (even, odd) } else { (odd, even) }
      points = Points { re: rows.load(pairs, re_at), im: rows.load(pairs, im_at) }
      turned = points.rotated(short_slope[row])
      rows.store(edit pairs, re_at, turned.re)
      rows.store(edit pairs, im_at, turned.im)
    }
  }
}

// The samples that will be loaded next are fetched meanwhile, since a sound is too large for the
// cache.
fn to_coefficients(edit frame: Frame, upcoming: [i16]) {
  for channel in 0..frame.channels {
    for at in 0..frame_size by 32 { upcoming.prefetch(channel * frame_size + at) }
    edit pairs = frame.values[channel]
    match frame.layout.window {
      :long => dct.transform_long(edit pairs)
      :short => {
        lap_blocks(edit pairs, :fold)
        dct.transform_shorts(edit pairs)
      }
    }

    dct.unpair(edit pairs)
  }
}

// Transforms a full frame's coefficients back, and unfolds all but its two outer edges. That leaves
// its values paired up.
pub fn to_pairs(edit frame: Frame) {
  for channel in 0..frame.channels {
    edit pairs = frame.values[channel]
    dct.pair_up(edit pairs)
    match frame.layout.window {
      :long => dct.transform_long(edit pairs)
      :short => {
        dct.transform_shorts(edit pairs)
        lap_blocks(edit pairs, :unfold)
      }
    }
  }
}

// The finished samples from the middle of one frame to the middle of the next, and the rest of that
// frame, which can't be finished until the one after is known.
pub type Stretch {
  pub readonly samples: Samples,
  tails: [[Points; tail_rows]; max_channels],
  window: Window,
  pub readonly last: ProofOnly<Frame>,  // This is the frame that it has the rest of.
}
  claim @window == @last.layout.window
  claim every channel in 0..@last.channels {
    every row in 0..tail_rows {
      @tails[channel][row] == tail_row(@last.values[channel], row * row_size)
    }
  }

// In stereo, left and right alternate.
pub type Samples = [i16; frame_size * max_channels]

const tail_rows = half / row_size

pub inline fn Stretch.silent() -> Stretch {
  Stretch {
    samples: [0; frame_size * max_channels],
    tails: [[Points { re: [0; lanes], im: [0; lanes] }; tail_rows]; max_channels],
    window: :long,
    last: proof_only(Frame.silent(FrameLayout { size: frame_size, window: :long }, 1)),
  }
}

// Whether a stretch holds the samples between the middles of two frames.
pub spec fn Stretch.is_between(self, before: Frame, next: Frame) -> Bool {
  every at in 0..frame_size * next.channels {
    @samples[at] == sample_between(before, next, next.channels, at)
  }
}

// One of those samples, which depends on nothing but the two frames.
pub spec fn sample_between(before: Frame, next: Frame, channels: Channels, at: Int) -> i16 {
  opaque

  require 0 <= at < frame_size * channels

  (place, channel) = if channels == 1 { (at, 0) } else { (at / 2, at % 2) }
  row = place - place % row_size
  values = if row < half {
    rows_between(before, next, channel, row).0
  } else {
    rows_between(before, next, channel, frame_size - row_size - row).1
  }

  sample_of(values, place % row_size)
}

spec fn rows_between(before: Frame, next: Frame, channel: Int, at: Int) -> (Points, Points) {
  opaque

  require 0 <= channel < max_channels, 0 <= at <= half - row_size

  slope = slope_between(before.layout.window, next.layout.window)
  unfolded(tail_row(before.values[channel], at), next.values[channel], at, slope)
}

spec fn sample_of(values: Points, k: Int) -> i16 {
  require 0 <= k < row_size

  lapped.to_sample(if k < lanes { values.re[k] } else { values.im[k - lanes] })
}

// Whether a stretch's samples are right for some distance from both of its ends.
spec fn has_ends(samples: Samples, before: Frame, next: Frame, distance: Int) -> Bool {
  every at in 0..frame_size * next.channels {
    distance * next.channels <= at < (frame_size - distance) * next.channels
      or samples[at] == sample_between(before, next, next.channels, at)
  }
}

// Moves on to the stretch that ends in the middle of a frame, which to_pairs has prepared. Its
// samples are right if the last call was given the frame before.
pub simd fn Stretch.advance(edit self, next: Frame) {
  spec before = old @last
  spec follows = before.channels == next.channels

  claim @last == next
  claim if follows { @is_between(before, next) }

  slope = slope_between(@window, next.layout.window)
  @window = next.layout.window
  for row in 0..tail_rows {
    invariant @window == next.layout.window
    invariant every channel in 0..next.channels {
      every other in 0..tail_rows {
        @tails[channel][other]
          == if other < row {
            tail_row(next.values[channel], other * row_size)
          } else {
            (old @tails)[channel][other]
          }
      }
    }

    invariant if follows { has_ends(@samples, before, next, row * row_size) }

    at = row * row_size
    mirror = frame_size - row_size - at
    (early, late) = unfolded(@tails[0][row], next.values[0], at, slope)
    prove if follows { (early, late) == rows_between(before, next, 0, at) }
    @tails[0][row] = tail_row(next.values[0], at)
    if next.channels == 1 {
      write_mono(edit @samples, at, early)
      write_mono(edit @samples, mirror, late)
    } else {
      (early_right, late_right) = unfolded(@tails[1][row], next.values[1], at, slope)
      prove if follows {
        (early_right, late_right) == rows_between(before, next, 1, at)
      }

      @tails[1][row] = tail_row(next.values[1], at)
      write_stereo(edit @samples, at, early, early_right)
      write_stereo(edit @samples, mirror, late, late_right)
    }
  }

  @last = proof_only(next)
}

// Returns 32 of the values in a frame's second half.
inline fn tail_row(pairs: Pairs, at: Int) -> Points {
  require 0 <= at <= half - row_size

  Points { re: rows.load(pairs, half + at), im: rows.load(pairs, half - lanes - at) }
}

// Returns 32 values of a stretch and the 32 that mirror them.
inline fn unfolded(before: Points, next: Pairs, at: Int, slope: [Turns]) -> (Points, Points) {
  require 0 <= at <= half - row_size

  mirror = half - row_size - at
  (outer, inner) = (Points.load(next, half + at), Points.load(next, mirror))
  var early = Points { re: outer.im, im: before.re }, late = Points { re: inner.re, im: before.im }
  (count, from_edge) = (slope.size / 2, mirror / row_size)
  if from_edge < count {
    early = early.rotated(slope[count - 1 - from_edge])
    late = late.rotated(slope[count + from_edge])
  }

  (dct.unpaired(early.im, late.im), dct.unpaired(late.re, early.re))
}

inline fn write_mono(edit samples: Samples, at: Int, values: Points) {
  require 0 <= at <= frame_size - row_size

  claim every k in 0..samples.size {
    samples[k] == if at <= k < at + row_size { sample_of(values, k - at) } else { (old samples)[k] }
  }

  var both = [i16(0); row_size]
  for k in 0..row_size {
    both[k] = lapped.to_sample(if k < lanes { values.re[k] } else { values.im[k - lanes] })
  }

  for k in 0..row_size { samples[at + k] = both[k] }
}

inline fn write_stereo(edit samples: Samples, at: Int, left: Points, right: Points) {
  require 0 <= at <= frame_size - row_size

  claim every k in 0..samples.size {
    samples[k]
      == if at <= k / 2 < at + row_size {
        sample_of(if k % 2 == 0 { left } else { right }, k / 2 - at)
      } else {
        (old samples)[k]
      }
  }

  interleave(edit samples, at, left.re, right.re)
  interleave(edit samples, at + lanes, left.im, right.im)
}

inline fn interleave(edit samples: Samples, at: Int, left: Row, right: Row) {
  require 0 <= at <= frame_size - lanes

  claim every k in 0..samples.size {
    samples[k]
      == if at <= k / 2 < at + lanes {
        lapped.to_sample(if k % 2 == 0 { left[k / 2 - at] } else { right[k / 2 - at] })
      } else {
        (old samples)[k]
      }
  }

  var both = [i16(0); 2 * lanes]
  for k in 0..lanes {
    invariant every done in 0..2 * k {
      both[done] == lapped.to_sample(if done % 2 == 0 { left[done / 2] } else { right[done / 2] })
    }

    (both[2 * k], both[2 * k + 1]) = (lapped.to_sample(left[k]), lapped.to_sample(right[k]))
  }

  for k in 0..2 * lanes { samples[2 * at + k] = both[k] }
}

// Runs a loop through the transform and back, with no quantisation.
pub fn round_trip(sound: Sound, windows: [Window]) -> List<i16> {
  (length, channels) = (sound.length(), sound.channels)
  (start, end) = (layout.steady_start(length), layout.steady_end(length))
  seam = lapped.synthesise_seam(length, frame => lapped.analyse(sound, windows, frame))
  to_join = (length - end) * channels
  var samples = List<i16>(), stretch = Stretch.silent()
  samples.reserve_exact(sound.samples.size)
  samples.extend(seam[to_join..to_join + start * channels])
  if start < end {
    analyse_each(sound, windows, 0, layout.first_seam_frame(length) + 1, (index, edit frame) => {
      to_pairs(edit frame)
      stretch.advance(frame)
      if index > 0 { samples.extend(stretch.samples[..frame_size * channels]) }
    })
  }

  samples.extend(seam[..to_join])
  samples
}
