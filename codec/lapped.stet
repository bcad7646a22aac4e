// The lapped transform, which is an MDCT in two stages.
//
// First the samples on each side of every edge between blocks are folded into each other, by
// rotations that follow the window's slope. Then each block gets its own cosine transform. Both
// stages are orthogonal whatever the blocks' sizes are, so window switches and the loop's join need
// no special cases.
//
// This module takes frames of any size, and is used in a loop's seam. steady.stet gives the same
// answers faster, for the full frames that make up the rest.

import parallel
import ./dct
import ./fixed { Rotation }
import ./layout { FrameLayout, Length, Window, frame_size }
import ./sound { Channels, Sound, max_channels }

// Samples get this many fraction bits, which absorb the transform's rounding errors.
pub const extra_bits = 7

// Holds samples, folded samples or coefficients, in the first layout.size values of each channel.
pub data Frame {
  layout: FrameLayout,
  channels: Channels,
  values: [[i32; frame_size]; max_channels],
}

pub inline fn Frame.silent(layout: FrameLayout, channels: Channels) -> Frame {
  Frame { layout, channels, values: [[0; frame_size]; max_channels] }
}

// Returns the coefficients of one frame of a loop, given the windows of all its frames.
pub fn analyse(sound: Sound, windows: [Window], frame: Int) -> Frame {
  require 0 <= frame < layout.frame_count(sound.length()) <= windows.size

  var before = load(sound, windows, layout.frame_before(sound.length(), frame))
  var here = load(sound, windows, frame)
  var after = load(sound, windows, layout.frame_after(sound.length(), frame))
  lap_frames(edit before, edit here, :fold)
  lap_frames(edit here, edit after, :fold)
  here.lap_blocks(:fold)
  here.transform_blocks()
  here
}

// Turns folded samples into coefficients, or back again.
pub fn Frame.transform_blocks(edit self) {
  for block in 0..@layout.block_count() {
    (start, end) = @layout.block(block)
    right_end = if @channels == 2 { end } else { start }
    dct.transform(edit @values[0][start..end], edit @values[1][start..right_end])
  }
}

// The finished samples of a loop's seam. In stereo, left and right alternate.
pub type Seam = [i16; layout.max_seam_size * max_channels]

// Returns the samples of a loop's seam, given each frame's coefficients.
pub inline fn synthesise_seam(length: Length, coefficients_of: fn(Int) -> Frame) -> Seam {
  var seam: Seam = [0; layout.max_seam_size * max_channels], done = 0
  first = layout.first_seam_frame(length)
  var before = unfolded_inside(coefficients_of(first))
  for frame in first..layout.frame_count(length) {
    var after = unfolded_inside(coefficients_of(layout.frame_after(length, frame)))
    done += write_across(edit before, edit after, edit seam[done..])
    before = copy after
  }

  seam
}

// Returns the samples from the middle of the first of some frames in a row to the middle of the
// last, given their coefficients. Unlike synthesise_seam, it allocates and uses every core.
pub fn synthesise(coefficients: [Frame]) -> List<i16> {
  var frames = parallel.map(coefficients, frame => unfolded_inside(frame))
  var samples = List.filled(frames.sum(frame => frame.layout.size * frame.channels), i16(0))
  var done = 0
  for at in 1..frames.size {
    frames.edit_two(at - 1, at, (edit before, edit after) => {
      done += write_across(edit before, edit after, edit samples[done..])
    })
  }

  samples.truncate(done)
  samples
}

// Writes the samples between the middles of two frames, and returns how many that makes.
fn write_across(edit before: Frame, edit after: Frame, edit out: [i16]) -> Int {
  lap_frames(edit before, edit after, :unfold)
  done = before.write(before.layout.size / 2, before.layout.size, edit out)
  done + after.write(0, after.layout.size / 2, edit out[done..])
}

fn unfolded_inside(take frame: Frame) -> Frame {
  frame.transform_blocks()
  frame.lap_blocks(:unfold)
  frame
}

// Writes some of a frame's values as samples, and returns how many that makes.
simd fn Frame.write(self, start: Int, end: Int, edit out: [i16]) -> Int {
  require 0 <= start <= end <= frame_size, out.size >= (end - start) * @channels

  if @channels == 1 {
    for at in 0..end - start { out[at] = to_sample(@values[0][start + at]) }
  } else {
    for at in 0..end - start {
      out[2 * at] = to_sample(@values[0][start + at])
      out[2 * at + 1] = to_sample(@values[1][start + at])
    }
  }

  (end - start) * @channels
}

pub inline fn from_sample(sample: i16) -> i32 { i32(sample) * (1 << extra_bits) }

// Quantisation can push a loud sound past full scale, and then it clips.
pub inline fn to_sample(value: i32) -> i16 {
  i16((((value >> (extra_bits - 1)) + 1) >> 1).clamp(-32_768, 32_767))
}

simd fn load(sound: Sound, windows: [Window], index: Int) -> Frame {
  require 0 <= index < layout.frame_count(sound.length()) <= windows.size

  start = layout.frame_start(sound.length(), index)
  size = layout.size_of_frame(sound.length(), index)
  samples = sound.samples[start * sound.channels..(start + size) * sound.channels]
  var frame = Frame.silent(FrameLayout { size, window: windows[index] }, sound.channels)
  if sound.channels == 1 {
    for at in 0..size { frame.values[0][at] = from_sample(samples[at]) }
  } else {
    for at in 0..size { frame.values[0][at] = from_sample(samples[2 * at]) }
    for at in 0..size { frame.values[1][at] = from_sample(samples[2 * at + 1]) }
  }

  frame
}

pub type Direction = fold | unfold

// Folds or unfolds the edge between two frames.
fn lap_frames(edit before: Frame, edit after: Frame, direction: Direction) {
  (start, end) = before.layout.block(before.layout.block_count() - 1)
  reach = min(end - start, after.layout.block(0).1) / 2
  slope = Slope(reach)
  for channel in 0..before.channels {
    edit earlier = before.values[channel][end - reach..end]
    slope.blend(edit earlier, edit after.values[channel][..reach], direction)
  }
}

// Folds or unfolds the edges inside a frame. An overlap reaches halfway into the smaller of its two
// blocks, so no value belongs to two edges.
fn Frame.lap_blocks(edit self, direction: Direction) {
  var slope = Slope(0)
  for block in 1..@layout.block_count() {
    (start, end) = @layout.block(block)
    reach = min(end - start, start - @layout.block(block - 1).0) / 2
    if reach != slope.reach { slope = Slope(reach) }
    for channel in 0..@channels {
      edit values = @values[channel]
      slope.blend(edit values[start - reach..start], edit values[start..start + reach], direction)
    }
  }
}

pub const max_reach = frame_size / 2
pub type Reach = Int where 0 <= it <= max_reach

// The part of a window's slope that leads up to an edge. `cos` weights a block's own value, and
// `sin` its mirror image.
pub type Slope { reach: Reach, cos: [i32; max_reach], sin: [i32; max_reach] }

// The window is Vorbis's, sin(π/2 sin² x). Its leakage falls fast enough that wind's loud rumble
// stays out of the higher bands.
pub fn Slope.new(reach: Reach) -> Slope {
  claim result.reach == reach

  if reach == max_reach { return long_slope }
  if reach == dct.short_size / 2 { short_slope } else { work_out_slope(reach) }
}

const long_slope = work_out_slope(max_reach)
const short_slope = work_out_slope(dct.short_size / 2)

simd fn work_out_slope(reach: Reach) -> Slope {
  claim result.reach == reach

  var slope = Slope { reach, cos: [0; max_reach], sin: [0; max_reach] }
  var angles = [u32(0); max_reach]
  for at in 0..reach { angles[at] = u32((2 * at + 1) * fixed.one / (4 * reach)) }
  for at in 0..reach {
    sine = u32(fixed.quarter_sine(angles[at]))
    angles[at] = fixed.product(sine, sine)
  }

  for at in 0..reach { slope.cos[at] = fixed.quarter_sine(fixed.one - angles[at]) }
  for at in 0..reach { slope.sin[at] = fixed.quarter_sine(angles[at]) }
  slope
}

pub fn Slope.at(self, at: Int) -> Rotation {
  require 0 <= at < max_reach

  Rotation { cos: @cos[at], sin: @sin[at] }
}

// Mixes each value with its mirror image across an edge. The cosine transform is even at a block's
// start and odd at its end, so the two sides have opposite signs.
simd fn Slope.blend(self, edit before: [i32], edit after: [i32], direction: Direction) {
  require before.size == @reach, after.size == @reach

  for at in 0..@reach {
    (early, late) = (Int(before[at]), Int(after[@reach - 1 - at]))
    (cos, sin) = (@cos[at], if direction == :fold { @sin[at] } else { 0 -% @sin[at] })
    before[at] = fixed.narrow(early * cos -% late * sin, fixed.fraction_bits)
    after[@reach - 1 - at] = fixed.narrow(late * cos +% early * sin, fixed.fraction_bits)
  }
}
