// The lapped transform, which is an MDCT in two stages.
//
// First the samples on each side of every edge between blocks are folded into each other, by
// rotations that follow the window's slope. Then each block gets its own cosine transform. Both
// stages are orthogonal whatever the blocks' sizes are, so window switches and the loop's join need
// no special cases.

import ./dct
import ./fixed { Rotation }
import ./layout { FrameLayout, Window, frame_size }
import ../../codec/sound { Channels, Sound, max_channels }

// Samples get this many fraction bits, which absorb the transform's rounding errors.
pub const extra_bits = 7

// Holds samples, folded samples or coefficients, in the first layout.size values of each channel.
pub data Frame {
  layout: FrameLayout,
  channels: Channels,
  values: [[i32; frame_size]; max_channels],
}

// A frame's finished samples. In stereo, left and right alternate.
pub type Samples = [i16; frame_size * max_channels]

pub fn Frame.silent(layout: FrameLayout, channels: Channels) -> Frame {
  Frame { layout, channels, values: [[0; frame_size]; max_channels] }
}

// Returns the coefficients of one frame of a loop, given the windows of all its frames.
pub fn analyse(sound: Sound, windows: [Window], frame: Int) -> Frame {
  before = load(sound, windows, layout.frame_before(sound.length(), frame))
  after = load(sound, windows, layout.frame_after(sound.length(), frame))
  var folded = lap(before, load(sound, windows, frame), after, :fold)
  folded.transform_blocks()
  folded
}

// Turns folded samples into coefficients, or back again.
pub fn Frame.transform_blocks(edit self) {
  for block in 0..@layout.block_count() {
    (start, end) = @layout.block(block)
    for channel in 0..@channels { dct.transform(edit @values[channel][start..end]) }
  }
}

// Returns the samples of a folded frame, which depend on those of its folded neighbours.
pub fn unfold(before: Frame, here: Frame, after: Frame) -> Samples {
  values = lap(before, here, after, :unfold).values
  var samples: Samples = [0; frame_size * max_channels]
  if here.channels == 1 {
    for at in 0..frame_size { samples[at] = to_sample(values[0][at]) }
  } else {
    for at in 0..frame_size {
      samples[2 * at] = to_sample(values[0][at])
      samples[2 * at + 1] = to_sample(values[1][at])
    }
  }

  samples
}

// Quantisation can push a loud sound past full scale, and then it clips.
fn to_sample(value: i32) -> i16 {
  i16((((value >> (extra_bits - 1)) + 1) >> 1).clamp(-32_768, 32_767))
}

// Runs a loop through the transform and back, with no quantisation.
pub fn round_trip(sound: Sound, windows: [Window]) -> List<i16> {
  folded = List.filled_by(windows.size, index => {
    var frame = analyse(sound, windows, index)
    frame.transform_blocks()
    frame
  })

  var samples = List<i16>()
  for index, here in folded {
    before = folded[layout.frame_before(sound.length(), index)]
    after = folded[layout.frame_after(sound.length(), index)]
    samples.extend(unfold(before, here, after)[..here.layout.size * here.channels])
  }

  samples
}

fn load(sound: Sound, windows: [Window], index: Int) -> Frame {
  start = layout.frame_start(sound.length(), index)
  size = layout.size_of_frame(sound.length(), index)
  samples = sound.samples[start * sound.channels..(start + size) * sound.channels]
  var frame = Frame.silent(FrameLayout { size, window: windows[index] }, sound.channels)
  for channel in 0..sound.channels {
    for at in 0..size {
      frame.values[channel][at] = i32(samples[at * sound.channels + channel]) * (1 << extra_bits)
    }
  }

  frame
}

table Direction | sign: Int {
  fold          | 1
  unfold        | -1
}

// Folds or unfolds both edges of each of a frame's blocks.
fn lap(before: Frame, here: Frame, after: Frame, direction: Direction) -> Frame {
  var result = Frame.silent(here.layout, here.channels)
  last = here.layout.block_count() - 1
  for block in 0..=last {
    (start, end) = here.layout.block(block)
    for channel in 0..here.channels {
      earlier = if block > 0 {
        here.block(channel, block - 1)
      } else {
        before.block(channel, before.layout.block_count() - 1)
      }

      later = if block < last { here.block(channel, block + 1) } else { after.block(channel, 0) }
      values = here.values[channel][start..end]
      lap_block(earlier, values, later, direction.sign, edit result.values[channel][start..end])
    }
  }

  result
}

fn Frame.block(self, channel: Int, block: Int) -> [i32] {
  (start, end) = @layout.block(block)
  @values[channel][start..end]
}

// An overlap reaches halfway into the smaller of its two blocks. The cosine transform is even at a
// block's start and odd at its end, so the two edges have opposite signs.
fn lap_block(earlier: [i32], block: [i32], later: [i32], sign: Int, edit out: [i32]) {
  head = min(earlier.size, block.size) / 2
  tail = min(later.size, block.size) / 2
  end = block.size - tail
  with_slope(head, :rising, slope => {
    blend(block[..head], earlier[earlier.size - head..], slope, sign, edit out[..head])
  })

  out[head..end].copy_from(block[head..end])
  with_slope(tail, :falling, slope => {
    blend(block[end..], later[..tail], slope, -sign, edit out[end..])
  })
}

// Mixes each of a block's values with its mirror image across the edge.
fn blend(own: [i32], across: [i32], slope: [Rotation], sign: Int, edit out: [i32]) {
  require across.size == own.size, slope.size == own.size, out.size == own.size
  require -1 <= sign <= 1

  for at, value in own {
    mirrored = Int(across[own.size - 1 - at]) * slope[at].sin
    kept = Int(value) * slope[at].cos
    mixed = if sign < 0 { kept -% mirrored } else { kept +% mirrored }
    out[at] = fixed.narrow(mixed, fixed.fraction_bits)
  }
}

type Side = rising | falling

const long_rise = slope_table(dct.long_size / 2, :rising)
const long_fall = slope_table(dct.long_size / 2, :falling)
const short_rise = slope_table(dct.short_size / 2, :rising)
const short_fall = slope_table(dct.short_size / 2, :falling)

fn slope_table(reach: Size, side: Side) -> List<Rotation> {
  List.filled_by(reach, at => slope_at(reach, side, at))
}

// Lends the part of a window's slope that's inside its own block. Unusual sizes only come up in a
// loop's last two frames, and are worked out on the stack.
fn with_slope(reach: Size, side: Side, visit: fn([Rotation])) {
  if reach == dct.long_size / 2 {
    visit(if side == :rising { long_rise } else { long_fall })
  } else if reach == dct.short_size / 2 {
    visit(if side == :rising { short_rise } else { short_fall })
  } else {
    var slope = [Rotation { cos: 0, sin: 0 }; frame_size / 2]
    for at in 0..reach { slope[at] = slope_at(reach, side, at) }
    visit(slope[..reach])
  }
}

// The window is Vorbis's, sin(π/2 sin² x). Its leakage falls fast enough that wind's loud rumble
// stays out of the higher bands. `cos` weights a block's own value, and `sin` its mirror image.
fn slope_at(reach: Size, side: Side, at: Int) -> Rotation {
  from_far_end = if side == :rising { reach - 1 - at } else { at }
  sine = fixed.quarter_sine((2 * from_far_end + 1) * fixed.one / (4 * reach))
  angle = fixed.scale(sine, sine)
  Rotation { cos: fixed.quarter_sine(fixed.one - angle), sin: fixed.quarter_sine(angle) }
}
