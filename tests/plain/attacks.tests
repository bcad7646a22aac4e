// Finds sudden sounds, and gives short windows to the frames around them.
//
// A block's quantisation noise spreads over its whole length. In a long block, that would put a
// smear of noise before a drip, where nothing masks it.

import ./layout { Window }
import ../../codec/sound { Sound }

// The loop is examined in hops of half a short block, which is also how far one overlaps the next.
const hop_size = 64

// A hop is an attack if it has attack_ratio times the mean energy of the history before it.
const history = 8
const attack_ratio = 6

// A hop is too short to hold a cycle of a rumble, whose energy swings that much by chance. So a
// rise in a smooth sound has to be steeper.
const smooth_attack_ratio = 32

// A rise that stays below a few steps of a sample is too quiet to matter.
const least_energy = hop_size * 8 * 8

// Energy is measured in the differences between samples that are this far apart, which weakens
// rumble. The first lag favours clicks, and the second the lower pitch of drips.
const lags = [1, 8]

// A rise is part of a buzz if each of three spans before it had a hop with a third of its energy.
const span_hops = 16
const lookback = 3 * span_hops

pub fn choose_windows(sound: Sound) -> List<Window> {
  length = sound.length()
  var windows = List.filled(layout.frame_count(length), Window.long)
  for channel in 0..sound.channels {
    for lag in lags {
      // These are the hops before the loop's start, which are at its end.
      var earlier = List.filled_by(
        lookback,
        hop => hop_energy(sound, channel, (hop - lookback) * hop_size, lag),
      )

      for start in 0..length by hop_size {
        energy = hop_energy(sound, channel, start, lag)
        is_smooth = 4 * bend_energy(sound, channel, start, lag) <= energy
        ratio = if is_smooth { smooth_attack_ratio } else { attack_ratio }
        is_rise =
          energy > least_energy and energy * history > ratio * earlier.last_items(history).sum()
        spans = earlier.last_items(lookback).chunks(span_hops)
        if is_rise and not spans.all(span => span.any(other => 3 * other >= energy)) {
          // The attack also reaches into any block that overlaps this hop.
          for position in [start - hop_size, start + hop_size - 1] {
            windows[layout.frame_at(length, position.floor_mod(length))] = :short
          }
        }

        earlier.push(energy)
      }
    }
  }

  windows
}

fn hop_energy(sound: Sound, channel: Int, start: Int, lag: Int) -> Int {
  length = sound.length()
  wraps = start < lag or start + hop_size > length
  var energy = 0
  for at in start..start + hop_size {
    (now, then) = if wraps {
      (at.floor_mod(length), (at - lag).floor_mod(length))
    } else {
      (at, at - lag)
    }

    change = Int(sound.samples[now * sound.channels + channel])
      - sound.samples[then * sound.channels + channel]
    energy += change * change
  }

  energy
}

// The energy of a hop's second differences.
fn bend_energy(sound: Sound, channel: Int, start: Int, lag: Int) -> Int {
  var energy = 0
  for at in start..start + hop_size {
    var bend = 0
    for back, weight in [1, -2, 1] {
      position = (at - back * lag).floor_mod(sound.length())
      bend += weight * sound.samples[position * sound.channels + channel]
    }

    energy += bend * bend
  }

  energy
}
