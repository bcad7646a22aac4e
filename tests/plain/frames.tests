// Writes a frame's coefficients as bits, and reads them back. FORMAT.md describes the bits.
//
// A frame depends on no other, which is what lets playback start anywhere.

import cursor
import cursor/low_bits { Reader, Writer }
import ./bands { Bands, max_bands }
import ./lapped { Frame }
import ./layout { FrameLayout, FrameSize, Window, frame_size }
import ./masking { Cutoff, Energy, Priority }
import ./panning
import ./pyramid { Width }
import ./quantiser { CodedBand, Detail, Plan }
import ../../codec/sound { Channels, SampleRate, max_channels }
import ./stereo

// What all of a loop's frames share.
pub data Settings {
  sample_rate: SampleRate,
  channels: Channels,
  cutoff: Cutoff,
  trims: [Int; 2] = [0, 0],
}

pub fn Settings.boosted(self, boost: Int) -> Settings {
  Settings { ..self, cutoff: masking.boosted(@cutoff, boost) }
}

// The bits aren't a frame that the encoder could have written.
pub data Malformed {}

// A band's claim on the loop's bits.
pub data Demand { width: Width, priority: Priority }

pub fn Demand.plan(self, cutoff: Cutoff) -> Plan {
  Plan.within(masking.deserved_bits(@width, @priority, cutoff), @width)
}

type Energies = [Energy; max_bands]

// Lists a frame's demands, and returns how many bits it needs even if none of them is met.
pub fn survey(frame: Frame, sample_rate: SampleRate, edit demands: List<Demand>) -> Int {
  var writer = Writer.new()
  write_with(frame, sample_rate, edit writer, (edit _, _, demand) => demands.push(demand))
  8 * writer.out.size + writer.pending
}

pub fn encode(frame: Frame, settings: Settings) -> List<u8> {
  var output = Writer.new()
  write_with(frame, settings.sample_rate, edit output, (edit writer, band, demand) => {
    plan = demand.plan(settings.cutoff)
    detail = quantiser.quantise(band, plan)
    writer.put(detail.fine, plan.fine_bits)
    writer.put(detail.noise, plan.noise_bits)
    writer.put(detail.index, min(plan.index_bits, 32))
    writer.put(detail.index >> 32, max(Int(plan.index_bits) - 32, 0))
  })

  output.finish()
}

// Writes everything but the bands' details, which it leaves to write_detail.
fn write_with(
  original: Frame,
  sample_rate: SampleRate,
  edit writer: Writer,
  write_detail: fn(edit Writer, [i32], Demand),
) {
  var frame = copy original
  writer.put(Int(frame.layout.window), 1)
  if frame.channels == 2 {
    is_coupled = stereo.is_worth_coupling(frame)
    writer.put(Int(is_coupled), 1)
    if is_coupled {
      pans = panning.choose_pans(frame)
      stereo.exchange(edit frame, pans)
      if pans.any(pan => pan != 0) { write_pans(pans, edit writer) }
    }
  }

  var by_channel: [Energies; max_channels] = [[0; max_bands]; max_channels]
  for block in 0..frame.layout.block_count() {
    (start, end) = frame.layout.block(block)
    bands = Bands(end - start, frame.layout.window)
    for channel in 0..frame.channels {
      values = frame.values[channel][start..end]
      edit energies = by_channel[channel]
      for at, band in bands.all() {
        energy = quantiser.energy_of(values[band.start..band.end()])
        write_change(energy - predict(energies, block, at), edit writer)
        energies[at] = energy
      }

      priorities = masking.priorities(bands, energies[..bands.all().size], sample_rate)
      for at, band in bands.all() {
        demand = Demand { width: band.width, priority: priorities[at] }
        if energies[at] > 0 {
          write_detail(edit writer, values[band.start..band.end()], demand)
        }
      }
    }
  }
}

// Fails on exactly the bytes that `decode` fails on, but skips the work of rebuilding them.
pub fn check(bytes: [u8], size: FrameSize, settings: Settings) fails Malformed {
  _ = read_with(bytes, size, settings, (_, _, _, _) => {})
}

// Returns a frame's coefficients. The same seed always gives the same noise.
pub fn decode(bytes: [u8], size: FrameSize, settings: Settings, seed: u64) -> Frame
    fails Malformed {
  var frame = Frame.silent(FrameLayout { size, window: :long }, settings.channels)
  mode = read_with(bytes, size, settings, (channel, start, width, coded) => {
    signs = scramble(seed +% u64(channel * frame_size + start))
    coded.rebuild(signs, edit frame.values[channel][start..start + width])
  })

  frame.layout.window = mode.window
  if mode.is_coupled { stereo.exchange(edit frame, mode.pans) }
  stereo.apply_trims(edit frame, settings.trims)
  frame
}

// What a frame's first bits say.
data Mode { window: Window, is_coupled: Bool, pans: [Int; max_bands] }

// Whether a stereo frame is coupled, and has seven zeros after that.
pub fn has_pans(bytes: [u8], channels: Channels) -> Bool {
  channels == 2 and bytes.le16(0) is some(bits) and bits & 0b1_1111_1110 == 0b10
}

fn write_pans(pans: [Int], edit writer: Writer) {
  writer.put(0, 7)
  var band = -1
  for at, pan in pans {
    change = pan - (pans.get(at - 1) else 0)
    if change != 0 {
      write_change(at - band, edit writer)
      write_change(change, edit writer)
      band = at
    }
  }

  write_change(0, edit writer)
}

fn read_pans(edit reader: Reader) -> [Int; max_bands] fails Malformed {
  var pans = [0; max_bands], band = -1
  loop {
    distance = read_change(edit reader)
    if distance == 0 { return pans }
    band += distance
    if distance < 0 or band >= max_bands { fail Malformed {} }
    change = read_change(edit reader)
    for at in band..max_bands { pans[at] += change }
    if pans[band].abs() > 31 { fail Malformed {} }
  }
}

// Calls visit with the channel, start and width of each band that isn't silent.
fn read_with(
  bytes: [u8],
  size: FrameSize,
  settings: Settings,
  visit: fn(Int, Int, Width, CodedBand),
) -> Mode fails Malformed {
  var reader = low_bits.reader(bytes)
  shape = FrameLayout { size, window: Window.all[read_bits(edit reader, 1)] }
  is_coupled = settings.channels == 2 and read_bits(edit reader, 1) == 1
  var pans = [0; max_bands]
  if has_pans(bytes, settings.channels) {
    _ = read_bits(edit reader, 7)
    pans = read_pans(edit reader)
  }

  var by_channel: [Energies; max_channels] = [[0; max_bands]; max_channels]
  for block in 0..shape.block_count() {
    (start, end) = shape.block(block)
    bands = Bands(end - start, shape.window)
    var headroom = 1 << masking.max_energy
    for channel in 0..settings.channels {
      edit energies = by_channel[channel]
      for at in 0..bands.all().size {
        energy = predict(energies, block, at) + read_change(edit reader)
        energies[at] = Energy.of(energy) else fail Malformed {}

        // No 16-bit sound is this loud, and a louder block could overflow the transform.
        headroom -= 1 << energies[at]
        if headroom < 0 { fail Malformed {} }
      }

      priorities = masking.priorities(bands, energies[..bands.all().size], settings.sample_rate)
      for at, band in bands.all() {
        if energies[at] == 0 { continue }
        plan = Demand { width: band.width, priority: priorities[at] }.plan(settings.cutoff)
        detail = read_detail(edit reader, band.width, plan)
        coded = CodedBand { energy: energies[at], plan, detail }
        visit(channel, start + band.start, band.width, coded)
      }
    }
  }

  if reader.align() != 0 or reader.remaining() > 0 { fail Malformed {} }
  Mode { window: shape.window, is_coupled, pans }
}

fn read_detail(edit reader: Reader, width: Width, plan: Plan) -> Detail fails Malformed {
  fine = read_bits(edit reader, plan.fine_bits)
  noise = read_bits(edit reader, plan.noise_bits)
  index = read_bits(edit reader, plan.index_bits)
  if index >= pyramid.shape_count(width, plan.pulses) { fail Malformed {} }
  Detail { fine, noise, index }
}

// In a frame's first block, an energy is predicted from the band below. After that it's predicted
// from the same band of the block before, which `energies` still holds.
fn predict(energies: Energies, block: Int, at: Int) -> Energy {
  if block == 0 and at > 0 { energies[at - 1] } else { energies[at] }
}

// The changes 0, 1, -1, 2, -2… are numbered from 1, and written in Elias's gamma code.
fn write_change(change: Int, edit writer: Writer) {
  number = if change > 0 { 2 * change } else { 1 - 2 * change }
  low_width = number.bit_width() - 1
  writer.unary(u32(low_width))
  writer.put(number, low_width)
}

// No change between two energies needs more low bits than this.
const max_low_width = (2 * masking.max_energy + 1).bit_width() - 1

fn read_change(edit reader: Reader) -> Int fails Malformed {
  low_width = reader.peek().trailing_zeros()
  if low_width > max_low_width { fail Malformed {} }
  number = (1 << low_width) + (read_bits(edit reader, 2 * low_width + 1) >> (low_width + 1))
  if number % 2 == 0 { number / 2 } else { -(number / 2) }
}

fn read_bits(edit reader: Reader, count: Int) -> Int fails Malformed {
  require 0 <= count <= pyramid.max_index_bits

  reader.unsigned(count) catch cursor.Error(_) { fail Malformed {} }
}

// SplitMix64's mixing function, which makes neighbouring numbers look unrelated.
fn scramble(number: u64) -> u64 {
  var bits = number *% 0x9e37_79b9_7f4a_7c15
  bits = (bits ^ (bits >> 30)) *% 0xbf58_476d_1ce4_e5b9
  bits = (bits ^ (bits >> 27)) *% 0x94d0_49bb_1331_11eb
  bits ^ (bits >> 31)
}
