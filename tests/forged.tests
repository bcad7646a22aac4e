// Files that are well formed, but that no encoder would write. Their blocks go right up to the
// limit on loudness, and each field takes any value that it can.

import ambience { Channels, Clip }
import random { Rng }
import cursor/low_bits { Writer }
import ./plain/clip as plain_clip
import ../codec/bands { Bands, max_bands }
import ../codec/clip
import ../codec/frames { Demand, Settings }
import ../codec/layout { FrameLayout, Window }
import ../codec/masking { Energy, max_energy }
import ../codec/packing { Run }
import ../codec/pyramid
import ../codec/stereo { Trims }

type Energies = [Energy; max_bands]

// Favours the first and the last of some choices.
fn any_below(count: Int, edit rng: Rng) -> Int { [0, count - 1, rng.below(count)][rng.below(3)] }

// Raises one band after another, until the block has little or no headroom left.
fn loud_energies(count: Int, channels: Channels, edit rng: Rng) -> [Energies; 2] {
  var energies: [Energies; 2] = [[0; max_bands]; 2], headroom = (1 << max_energy) - count * channels
  ceiling = max_energy - any_below(8, edit rng)
  for _ in 0..2 * count * channels {
    edit energy = energies[rng.below(channels)][rng.below(count)]
    headroom += 1 << energy
    energy = min(headroom.bit_width() - 1, ceiling)
    headroom -= 1 << energy
  }

  energies
}

fn put_change(change: Int, edit writer: Writer) {
  number = if change > 0 { 2 * change } else { 1 - 2 * change }
  writer.unary(u32(number.bit_width() - 1))
  writer.put(number, number.bit_width() - 1)
}

// A third of the frames are uncoupled, a third are centred, and a third have pans.
fn put_coupling(edit rng: Rng, edit writer: Writer) {
  kind = rng.below(3)
  writer.put(min(kind, 1), 1)
  if kind < 2 { return }

  writer.put(0, 7)
  var band = -1, pan = 0
  while band < max_bands - 1 and rng.below(10) > 0 {
    (distance, next) = (1 + any_below(max_bands - 1 - band, edit rng), any_below(63, edit rng) - 31)
    put_change(distance, edit writer)
    put_change(next - pan, edit writer)
    (band, pan) = (band + distance, next)
  }

  put_change(0, edit writer)
}

fn put_details(demand: Demand, settings: Settings, edit rng: Rng, edit writer: Writer) {
  plan = demand.plan(settings.cutoff)
  writer.put(any_below(1 << Int(plan.fine_bits), edit rng), plan.fine_bits)
  writer.put(any_below(1 << Int(plan.noise_bits), edit rng), plan.noise_bits)
  index = any_below(pyramid.shape_count(demand.width, plan.pulses), edit rng)
  for bit in 0..Int(plan.index_bits) { writer.put(index >> bit, 1) }
}

fn forged_frame(shape: FrameLayout, settings: Settings, edit rng: Rng) -> List<u8> {
  var writer = Writer.new(), before: [Energies; 2] = [[0; max_bands]; 2]
  writer.put(Int(shape.window), 1)
  if settings.channels == 2 { put_coupling(edit rng, edit writer) }
  for block in 0..shape.block_count() {
    (start, end) = shape.block(block)
    division = Bands(end - start, shape.window)
    now = loud_energies(division.all().size, settings.channels, edit rng)
    for channel, energies in now[..settings.channels] {
      for at in 0..division.all().size {
        predicted = if block == 0 and at > 0 { energies[at - 1] } else { before[channel][at] }
        put_change(energies[at] - predicted, edit writer)
        before[channel][at] = energies[at]
      }

      priorities = masking.priorities(division, energies, settings.sample_rate)
      for at, band in division.all() {
        demand = Demand { width: band.width, priority: priorities[at] }
        if energies[at] > 0 { put_details(demand, settings, edit rng, edit writer) }
      }
    }
  }

  writer.finish()
}

fn forged_file(length: Int, settings: Settings, has_boosts: Bool, edit rng: Rng) -> List<u8> {
  runs = List.filled_by(layout.frame_count(length), frame => {
    shape = FrameLayout {
      size: layout.size_of_frame(length, frame),
      window: Window.all[rng.below(2)],
    }

    var run = Run { boost: if has_boosts { any_below(masking.max_boost + 1, edit rng) } else { 0 } }
    run.add(forged_frame(shape, settings.boosted(run.boost), edit rng))
    run
  })

  packing.pack(length, settings, runs)
}

// codec/lapped.tests tries the transforms on blocks of this norm.
const largest_norm = 1 << 29

fn expect_to_play(file: [u8]) {
  opened = Clip.open(file)
  expect ambience.decode(opened) == plain_clip.decode(file)
  for index in 0..layout.frame_count(opened.length) {
    frame = clip.coefficients(opened, index)
    for block in 0..frame.layout.block_count() {
      (start, end) = frame.layout.block(block)
      squares = frame.values.sum(values => values[start..end].sum(value => Int(value) * value))
      expect largest_norm / 64 < squares.isqrt() < largest_norm
    }
  }
}

test "the loudest files play, and stay within the transform's limit" (
  channels: Channels,
  has_boosts: Bool,
  seed: Int,
) {
  set_time_limit(120s)
  var rng = random.new(seed)
  sample_rate = [1, 8000, 48_000, 48_000, 0xffff_ffff][rng.below(5)]
  cutoff =
    [masking.lowest_cutoff, masking.highest_cutoff, rng.between(-500, 800)][min(rng.below(5), 2)]
  length = 1 + rng.below([20, 1100, 5200, 5200][rng.below(4)])
  trims: Trims = [-11 + any_below(16, edit rng), -11 + any_below(16, edit rng)]
  settings = Settings { sample_rate, channels, cutoff, trims }
  expect_to_play(forged_file(length, settings, has_boosts, edit rng))
}

test "a loud file plays even if its short blocks have different numbers of bands" {
  var rng = random.new(each(0..4))
  expect_to_play(
    forged_file(10, Settings { sample_rate: 1, channels: 1, cutoff: -447 }, false, edit rng)
  )
}
