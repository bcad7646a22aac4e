// Finds sudden sounds, and gives short windows to the frames around them.
//
// A block's quantisation noise spreads over its whole length. In a long block, that would put a
// smear of noise before a drip, where nothing masks it.

import parallel
import ./layout { Window }
import ./rows { lanes }
import ./sound { Channels, Sound, max_channels }

// The loop is examined in hops of half a short block, which is also how far one overlaps the next.
const hop_size = 64

// A hop is an attack if it has attack_ratio times the mean energy of the history before it.
const history = 8
const attack_ratio = 6

// A hop is too short to hold a cycle of a rumble, whose energy swings that much by chance. So a
// rise in a smooth sound has to be steeper.
const smooth_attack_ratio = 32

// A rise that stays below a few steps of a sample is too quiet to matter.
const least_energy = hop_size * 8 * 8

// Energy is measured in the differences between samples that are this far apart, which weakens
// rumble. The first lag favours clicks, and the second the lower pitch of drips.
const lags = [1, longest_lag]
const longest_lag = 8

// Each edge of a buzz is a rise too, but short windows would only waste its bits. So a rise isn't
// an attack if each of the last few spans had a hop with at least a third of its energy. A span
// holds a whole cycle of 50 Hz at 48 kHz, and an edge may be split between two hops.
const span_hops = 16
const buzz_spans = 3
const buzz_ratio = 3

// The latest hops' energies are kept in a ring.
const ring_size = 64
type Ring = [HopEnergies; ring_size]

// This many hops make one job for a core.
const job_hops = 1024

pub fn choose_windows(sound: Sound) -> List<Window> {
  length = sound.length()
  hops = length.ceil_div(hop_size)
  found = parallel.filled_by(hops.ceil_div(job_hops), job => {
    find_attacks(sound, job * job_hops, min((job + 1) * job_hops, hops))
  })

  var windows = List.filled(layout.frame_count(length), Window.long)
  for starts in found {
    for start in starts {
      // The attack also reaches into any block that overlaps this hop.
      for position in [start - hop_size, start + hop_size - 1] {
        windows[layout.frame_at(length, position.floor_mod(length))] = :short
      }
    }
  }

  windows
}

// Hops are counted from the loop's start, and no loop is longer than this.
type Hop = Int where 0 <= it <= (1 << 32) / hop_size

// A hop has an energy for each lag and channel.
type HopEnergies = [Int; 2 * max_channels]

// Returns where the attacks among some hops start.
simd fn find_attacks(sound: Sound, first: Hop, end: Hop) -> List<Size> {
  var starts = List<Size>()
  var recent: Ring = [[0; 4]; ring_size]
  var sums: HopEnergies = [0; 4]

  // The hops before the loop's start are at its end.
  for hop in first - buzz_spans * span_hops..end {
    energies = hop_energies(sound, hop * hop_size)
    var is_attack = false
    for k, energy in energies {
      is_rise = (energy > least_energy) & (energy * history > attack_ratio * sums[k])
      if is_rise and hop >= first and not is_buzz(recent, hop, k, energy) {
        is_attack = is_attack
          or energy * history > smooth_attack_ratio * sums[k]
          or not is_smooth(sound, k % max_channels, hop * hop_size, lags[k / max_channels], energy)
      }

      sums[k] += energy - recent[(hop - history) & (ring_size - 1)][k]
    }

    recent[hop & (ring_size - 1)] = energies
    if is_attack { starts.push(hop * hop_size) }
  }

  starts
}

// Whether a rise in one of a hop's energies is like what every recent span has had.
fn is_buzz(recent: Ring, hop: Int, k: Int, energy: Int) -> Bool {
  for span in 0..buzz_spans {
    var peak = 0
    for back in span * span_hops + 1..=(span + 1) * span_hops {
      peak = max(peak, recent[(hop - back) & (ring_size - 1)][k])
    }

    if buzz_ratio * peak < energy { return false }
  }

  true
}

// Whether taking a hop's differences again leaves at most a quarter of their energy. At the longest
// lag and 48 kHz, that's so below about 500 Hz.
fn is_smooth(sound: Sound, channel: Int, start: Int, lag: Int, energy: Int) -> Bool {
  var bends = 0
  for at in start..start + hop_size {
    bend = sample_at(sound, channel, at)
      - 2 * sample_at(sound, channel, at - lag)
      + sample_at(sound, channel, at - 2 * lag)
    bends += bend * bend
  }

  4 * bends <= energy
}

inline fn sample_at(sound: Sound, channel: Int, position: Int) -> Int {
  sound.samples[position.floor_mod(sound.length()) * sound.channels + channel]
}

inline fn hop_energies(sound: Sound, start: Int) -> HopEnergies {
  (length, channels) = (sound.length(), sound.channels)
  if start < longest_lag or start + hop_size > length { return wrapped_energies(sound, start) }
  measure(sound.samples[(start - longest_lag) * channels..(start + hop_size) * channels], channels)
}

fn wrapped_energies(sound: Sound, start: Int) -> HopEnergies {
  require -ring_size * hop_size <= start <= 1 << 32

  var samples = [i16(0); (longest_lag + hop_size) * max_channels]
  var from = ((start - longest_lag) * sound.channels).floor_mod(sound.samples.size)
  for edit sample in samples {
    sample = sound.samples[from]
    from = if from + 1 == sound.samples.size { 0 } else { from + 1 }
  }

  measure(samples[..(longest_lag + hop_size) * sound.channels], sound.channels)
}

// Takes a hop's samples, with those of the longest lag before them.
inline fn measure(samples: [i16], channels: Channels) -> HopEnergies {
  if channels == 2 { return sum_changes<2>(samples) }
  sums = sum_changes<1>(samples)
  [sums[0] + sums[1], 0, sums[2] + sums[3], 0]
}

// Returns the energy at each lag, of the even samples and of the odd ones.
inline fn sum_changes<channels>(samples: [i16]) -> HopEnergies {
  require samples.size == (longest_lag + hop_size) * channels

  var sums = [[u64(0); lanes / 2]; 4]
  for row in 0..hop_size * channels / lanes {
    at = longest_lag * channels + row * lanes
    for which in 0..2 {
      changes = rows.row_by(k => i32(samples[at + k]) - samples[at + k - lags[which] * channels])
      for parity in 0..2 {
        for k in 0..lanes / 2 {
          sums[2 * which + parity][k] += rows.square(changes[2 * k + parity])
        }
      }
    }
  }

  totals = rows.pair_sums(rows.pair_sums(sums[0], sums[1]), rows.pair_sums(sums[2], sums[3]))
  var energies: HopEnergies = [0; 4]
  for k in 0..4 { energies[k] = Int(totals[2 * k] + totals[2 * k + 1]) }
  energies
}
