// Writes a frame's coefficients as bits, and reads them back. FORMAT.md describes the bits.
//
// A frame depends on no other, which is what lets playback start anywhere. This module takes frames
// of any size, one band at a time. Full frames go by reader.stet, decoder.stet and writer.stet.

import cursor
import cursor/low_bits { Reader, Writer }
import ./bands { Bands, max_bands }
import ./lapped { Frame }
import ./layout { FrameLayout, FrameSize, Window, frame_size, max_blocks }
import ./masking { Boost, Cutoff, Energy, Priority }
import ./pyramid { Width }
import ./quantiser { CodedBand, Detail, Plan }
import ./sound { Channels, SampleRate, max_channels }
import ./stereo { Coupling, Pans, Trims }

// What all of a loop's frames share.
pub data Settings {
  sample_rate: SampleRate,
  channels: Channels,
  cutoff: Cutoff,
  trims: Trims = stereo.untrimmed,
}

pub fn Settings.boosted(self, boost: Boost) -> Settings {
  Settings { ..self, cutoff: masking.boosted(@cutoff, boost) }
}

// The bits aren't a frame that the encoder could have written.
pub data Malformed {}

// A band's claim on the loop's bits.
pub data Demand { width: Width, priority: Priority }

pub fn Demand.plan(self, cutoff: Cutoff) -> Plan {
  Plan.within(masking.deserved_bits(@width, @priority, cutoff), @width)
}

type Energies = [Energy; max_bands]

// Lists the demands of a frame whose channels are already coupled if they're to be. Returns how
// many bits it needs even if none of them is met.
pub fn survey(
  frame: Frame,
  coupling: Coupling,
  sample_rate: SampleRate,
  edit demands: List<Demand>,
) -> Int {
  var writer = Writer.new()
  write_with(frame, coupling, sample_rate, edit writer, (edit _, _, demand) => demands.push(demand))
  8 * writer.out.size + writer.pending
}

// Returns a frame's bytes. Its channels are already coupled if they're to be.
pub fn encode(frame: Frame, coupling: Coupling, settings: Settings) -> List<u8> {
  var output = Writer.new()
  write_with(frame, coupling, settings.sample_rate, edit output, (edit writer, band, demand) => {
    plan = demand.plan(settings.cutoff)
    detail = quantiser.quantise(band, plan)
    writer.put(detail.fine, plan.fine_bits)
    writer.put(detail.noise, plan.noise_bits)
    writer.put(detail.index, min(plan.index_bits, 32))
    writer.put(detail.index >> 32, max(Int(plan.index_bits) - 32, 0))
  })

  output.finish()
}

// Writes everything but the bands' details, which it leaves to write_detail.
fn write_with(
  frame: Frame,
  coupling: Coupling,
  sample_rate: SampleRate,
  edit writer: Writer,
  write_detail: fn(edit Writer, [i32], Demand),
) {
  write_mode(frame, coupling, edit writer)

  var by_channel: [Energies; max_channels] = [[0; max_bands]; max_channels]
  for block in 0..frame.layout.block_count() {
    (start, end) = frame.layout.block(block)
    bands = Bands(end - start, frame.layout.window)
    for channel in 0..frame.channels {
      values = frame.values[channel][start..end]
      edit energies = by_channel[channel]
      for at, band in bands.all() {
        energy = quantiser.energy_of(values[band.start..band.end()])
        write_change(energy - predict(energies, block, at), edit writer)
        energies[at] = energy
      }

      priorities = masking.priorities(bands, energies, sample_rate)
      for at, band in bands.all() {
        demand = Demand { width: band.width, priority: priorities[at] }
        if energies[at] > 0 {
          write_detail(edit writer, values[band.start..band.end()], demand)
        }
      }
    }
  }
}

// All that a frame's bits say, with its bands by block and channel.
pub type Coded {
  layout: FrameLayout,
  channels: Channels,
  coupling: Coupling,
  bands: [[[CodedBand; max_bands]; max_channels]; max_blocks],
} where channels == 2 or coupling is none

// Returns a frame's coefficients. The same seed always gives the same noise.
pub fn Coded.rebuild(self, seed: u64) -> Frame {
  var frame = Frame.silent(@layout, @channels)
  for block in 0..@layout.block_count() {
    (start, end) = @layout.block(block)
    for at, band in Bands(end - start, @layout.window).all() {
      for channel in 0..@channels {
        signs = scramble(seed +% u64(channel * frame_size + start + band.start))
        edit values = frame.values[channel][start + band.start..start + band.end()]
        @bands[block][channel][at].rebuild(signs, edit values)
      }
    }
  }

  if @coupling is some(pans) { stereo.exchange(edit frame, pans) }
  frame
}

// Only parsing can refuse a frame, so one that has been parsed once will always decode.
pub fn decode(bytes: [u8], size: FrameSize, settings: Settings, seed: u64) -> Frame
    fails Malformed {
  claim succeeds == (parse(bytes, size, settings) succeeds)

  var frame = parse(bytes, size, settings).rebuild(seed)
  stereo.apply_trims(edit frame, settings.trims)
  frame
}

pub fn parse(bytes: [u8], size: FrameSize, settings: Settings) -> Coded fails Malformed {
  var reader = low_bits.reader(bytes)
  (window, coupling) = read_mode(edit reader, settings.channels)
  shape = FrameLayout { size, window }
  var coded = [[[CodedBand {}; max_bands]; max_channels]; max_blocks]
  var by_channel: [Energies; max_channels] = [[0; max_bands]; max_channels]
  for block in 0..shape.block_count() {
    (start, end) = shape.block(block)
    bands = Bands(end - start, shape.window)
    var headroom = 1 << masking.max_energy
    for channel in 0..settings.channels {
      edit energies = by_channel[channel]
      for at in 0..bands.all().size {
        energy = predict(energies, block, at) + read_change(edit reader)
        energies[at] = Energy.of(energy) else fail Malformed {}

        // No 16-bit sound is this loud, and a louder block could overflow the transform.
        headroom -= 1 << energies[at]
        if headroom < 0 { fail Malformed {} }
      }

      priorities = masking.priorities(bands, energies, settings.sample_rate)
      for at, band in bands.all() {
        if energies[at] == 0 { continue }
        plan = Demand { width: band.width, priority: priorities[at] }.plan(settings.cutoff)
        detail = read_detail(edit reader, band.width, plan)
        coded[block][channel][at] = CodedBand { energy: energies[at], plan, detail }
      }
    }
  }

  if reader.align() != 0 or reader.remaining() > 0 { fail Malformed {} }
  Coded { layout: shape, channels: settings.channels, coupling, bands: coded }
}

inline fn read_detail(edit reader: Reader, width: Width, plan: Plan) -> Detail fails Malformed {
  fine = read_bits(edit reader, plan.fine_bits)
  noise = read_bits(edit reader, plan.noise_bits)
  index = read_bits(edit reader, plan.index_bits)
  if index >= pyramid.shape_count(width, plan.pulses) { fail Malformed {} }
  Detail { fine, noise, index }
}

// A coupled frame has these zeros before its pans, unless they're all 0. No energy starts with so
// many, so the frames of the formats that had no pans mean what they always did.
const pans_mark_size = max_low_width + 1

// Writes what comes before a frame's blocks.
pub fn write_mode(frame: Frame, coupling: Coupling, edit writer: Writer) {
  writer.put(Int(frame.layout.window), 1)
  if frame.channels == 2 { writer.put(Int(coupling is not none), 1) }
  pans = coupling else return
  if pans == stereo.centred { return }

  writer.put(0, pans_mark_size)
  var last_band = -1, last_pan = 0
  for band, pan in pans {
    if pan == last_pan { continue }
    write_change(band - last_band, edit writer)
    write_change(pan - last_pan, edit writer)
    (last_band, last_pan) = (band, pan)
  }

  write_change(0, edit writer)
}

pub inline fn read_mode(edit reader: Reader, channels: Channels) -> (Window, Coupling)
    fails Malformed {
  (window, sides) = read_up_to_pans(edit reader, channels)
  match sides {
    :apart => (window, none)
    :centred => (window, stereo.centred)
    :panned => (window, read_pans(edit reader))
  }
}

// Whether a frame has a list of pans, even an empty one. One that ends too soon to say has none.
pub fn has_pans(bytes: [u8], channels: Channels) -> Bool {
  var reader = low_bits.reader(bytes)
  (_, sides) = read_up_to_pans(edit reader, channels) catch _ { return false }
  sides == :panned
}

// What a frame's first bits say of its channels.
type Sides = apart | centred | panned

inline fn read_up_to_pans(edit reader: Reader, channels: Channels) -> (Window, Sides)
    fails Malformed {
  window = Window.all[read_bits(edit reader, 1)]
  if channels == 1 or read_bits(edit reader, 1) == 0 { return (window, :apart) }
  if reader.peek().trailing_zeros() < pans_mark_size { return (window, :centred) }
  _ = read_bits(edit reader, pans_mark_size)
  (window, :panned)
}

fn read_pans(edit reader: Reader) -> Pans fails Malformed {
  var pans = copy stereo.centred, band = -1
  loop {
    invariant -1 <= band < max_bands
    decreases max_bands - band

    distance = read_change(edit reader)
    if distance == 0 { return pans }
    if distance < 0 or distance >= max_bands - band { fail Malformed {} }
    band += distance
    pan = pans[band] + read_change(edit reader)
    if pan.abs() > stereo.max_pan { fail Malformed {} }
    for edit later in pans[band..] { later = i8(pan) }
  }
}

// In a frame's first block, an energy is predicted from the band below. After that it's predicted
// from the same band of the block before, which `energies` still holds.
fn predict(energies: Energies, block: Int, at: Int) -> Energy {
  require 0 <= at < max_bands

  if block == 0 and at > 0 { energies[at - 1] } else { energies[at] }
}

// The changes 0, 1, -1, 2, -2… are numbered from 1, and written in Elias's gamma code.
fn write_change(change: Int, edit writer: Writer) {
  require -(1 << max_low_width) < change < 1 << max_low_width

  number = if change > 0 { 2 * change } else { 1 - 2 * change }
  low_width = number.bit_width() - 1
  writer.unary(u32(low_width))
  writer.put(number, low_width)
}

// No change between two energies needs more low bits than this.
pub const max_low_width = (2 * masking.max_energy + 1).bit_width() - 1

inline fn read_change(edit reader: Reader) -> Int fails Malformed {
  low_width = reader.peek().trailing_zeros()
  if low_width > max_low_width { fail Malformed {} }
  number = (1 << low_width) + (read_bits(edit reader, 2 * low_width + 1) >> (low_width + 1))
  if number % 2 == 0 { number / 2 } else { -(number / 2) }
}

inline fn read_bits(edit reader: Reader, count: Int) -> Int fails Malformed {
  require 0 <= count <= pyramid.max_index_bits

  reader.unsigned(count) catch cursor.Error(_) { fail Malformed {} }
}

// SplitMix64's mixing function, which makes neighbouring numbers look unrelated.
pub inline fn scramble(number: u64) -> u64 {
  var bits = number *% 0x9e37_79b9_7f4a_7c15
  bits = (bits ^ (bits >> 30)) *% 0xbf58_476d_1ce4_e5b9
  bits = (bits ^ (bits >> 27)) *% 0x94d0_49bb_1331_11eb
  bits ^ (bits >> 31)
}
