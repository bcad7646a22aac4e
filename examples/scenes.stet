// Synthesises loops of rain, wind and market noise, for the demo and the tests.
//
// Everything here wraps around the end of the loop, so the sounds have no join of their own.

import math { pi, tau }
import random { Rng }

pub const sample_rate = 48_000
pub const channels = 2

const rate = F64(sample_rate)

pub type Scene = rain | wind | market

// Returns a loop with `length` samples in each channel, with left and right alternating.
pub fn Scene.synthesise(self, length: Size, seed: Int = 1) -> List<i16> {
  require length > 0

  var mix = Mix { length, values: List.filled(length * channels, 0.0), rng: random.new(seed) }
  match self {
    :rain => mix.add_rain()
    :wind => mix.add_wind()
    :market => mix.add_market()
  }

  mix.values.map(value => i16((value * 32_768.0).round().to_int_clamped(-32_768, 32_767)))
}

// Full scale is 1.
type Mix { length: Size, values: List<F64>, rng: Rng }

fn Mix.add_rain(edit self) {
  showers = @drift(3.0)
  @add_noise(Noise { hertz: 2200.0, sweep: 0.3, width: 1.6, level: 0.035, swell: 0.4 }, showers)
  @add_noise(Noise { hertz: 250.0, sweep: 0.2, width: 1.5, level: 0.07, swell: 0.3 }, showers)
  for _ in 0..@count(60.0) {  // These are the distant drops.
    @add_ring(@place(), @within(2000.0, 7000.0), 0.0, 0.0015, @within(0.005, 0.04))
  }

  for _ in 0..@count(3.0) {  // A near drip rises in pitch as its bubble shrinks.
    @add_ring(@place(), @within(700.0, 2200.0), 12.0, @within(0.006, 0.02), @within(0.1, 0.45))
  }
}

fn Mix.add_wind(edit self) {
  gusts = @drift(1.7)
  @add_noise(Noise { hertz: 70.0, sweep: 0.8, width: 1.2, level: 0.9, swell: 0.7 }, gusts)
  @add_noise(Noise { hertz: 280.0, sweep: 1.6, width: 0.6, level: 0.3, swell: 0.85 }, gusts)
  @add_noise(Noise { hertz: 650.0, sweep: 0.9, width: 0.02, level: 0.7, swell: 0.95 }, @drift(2.3))
}

fn Mix.add_market(edit self) {
  @add_noise(Noise { hertz: 400.0, sweep: 0.4, width: 1.0, level: 0.07, swell: 0.3 }, @drift(0.6))
  for _ in 0..@count(5.0) { @add_phrase() }
  for _ in 0..@count(1.2) {  // Pots and coins clatter a few times, with uneven overtones.
    var place = @place(), level = @within(0.05, 0.2)
    hertz = @within(600.0, 2200.0)
    for _ in 0..=@rng.below(4) {
      for overtone in [1.0, 2.32, 4.25] { @add_ring(place, hertz * overtone, 0.0, 0.03, level) }
      place.start += 3000 + @rng.below(5000)
      level *= 0.6
    }
  }
}

// Filtered noise. As its drift goes from 0 to 1, it rises by `sweep` times its pitch, and gains
// the part of its level that's given by `swell`.
data Noise { hertz: F64, sweep: F64, width: F64, level: F64, swell: F64 }

fn Mix.add_noise(edit self, noise: Noise, drift: Drift) {
  for channel in 0..channels {
    seed = @rng.next()
    var filter = Resonator {}, value = 0.0

    // The filter first hears the end of the loop, so it starts in the state that it will end in.
    for time in -sample_rate / 4..@length {
      at = time.floor_mod(@length)
      strength = drift.at(F64(at) / F64(@length))
      hertz = noise.hertz * (1.0 + noise.sweep * strength)

      // Following the filter slowly takes the hiss off it.
      value += (filter.step(white(seed, at), hertz, noise.width) - value) * 1.5 * tau * hertz / rate
      gain = noise.level * (1.0 - noise.swell * (1.0 - strength))
      if time >= 0 { @values[at * channels + channel] += value * gain }
    }
  }
}

// Where a sound starts, and how far to the right it is, from 0 to 1.
data Place { start: Int, pan: F64 }

fn Mix.place(edit self) -> Place { Place { start: @rng.below(@length), pan: @within(0.1, 0.9) } }

fn Mix.add(edit self, place: Place, time: Int, value: F64) {
  at = (place.start + time) % @length
  @values[at * channels] += value * (1.0 - place.pan)
  @values[at * channels + 1] += value * place.pan
}

// Adds a tone that starts at once and dies away, with `decay` as its time constant in seconds.
fn Mix.add_ring(edit self, place: Place, hertz: F64, rise: F64, decay: F64, level: F64) {
  for time in 0..(8.0 * decay * rate).to_int_clamped(0, sample_rate) {
    seconds = F64(time) / rate
    phase = tau * hertz * seconds * (1.0 + rise * seconds / 2.0)
    @add(place, time, level * (-seconds / decay).exp() * phase.sin())
  }
}

// Adds a few syllables from one voice, which is a sawtooth through two formants.
fn Mix.add_phrase(edit self) {
  var place = @place(), phase = 0.0, low = Resonator {}, high = Resonator {}
  (voice, level) = (@within(95.0, 240.0), @within(0.02, 0.13))
  for _ in 0..2 + @rng.below(5) {
    size = 5000 + @rng.below(7000)
    (pitch, glide) = (voice * @within(0.9, 1.2), @within(-0.2, 0.15))
    (first, second) = (@within(300.0, 800.0), @within(900.0, 2400.0))
    for time in 0..size {
      progress = F64(time) / F64(size)
      phase += pitch * (1.0 + glide * progress) / rate
      buzz = 2.0 * (phase - phase.floor()) - 1.0
      vowel = low.step(buzz, first, 0.15) + 0.7 * high.step(buzz, second, 0.1)
      @add(place, time, level * vowel * 4.0 * progress * (1.0 - progress))
    }

    place.start += size + @rng.below(2000)
  }
}

fn Mix.within(edit self, low: F64, high: F64) -> F64 { low + (high - low) * @rng.float() }

// Returns how many events the loop has at some rate, which is at least one.
fn Mix.count(self, per_second: F64) -> Int {
  (per_second * F64(@length) / rate).ceil().to_int() else panic("the rate is finite")
}

// A value that wanders between 0 and 1, and ends where it began.
data Drift { points: List<F64> }

fn Mix.drift(edit self, seconds_apart: F64) -> Drift {
  Drift { points: List.filled_by(@count(1.0 / seconds_apart), _ => @rng.float()) }
}

fn Drift.at(self, progress: F64) -> F64 {
  place = progress * F64(@points.size)
  point = place.floor().to_int_clamped(0, @points.size - 1)
  part = place - F64(point)
  rise = @points[(point + 1) % @points.size] - @points[point]
  @points[point] + rise * part * part * (3.0 - 2.0 * part)
}

// A band-pass filter, whose width is a fraction of its frequency.
data Resonator { low: F64 = 0.0, band: F64 = 0.0 }

fn Resonator.step(edit self, input: F64, hertz: F64, width: F64) -> F64 {
  tuning = 2.0 * pi * hertz / rate
  @low += tuning * @band
  @band += tuning * (input - @low - width * @band)
  @band * width
}

// White noise from -1 to 1, which is the same whenever it's asked for the same position.
fn white(seed: u64, at: Int) -> F64 {
  var bits = (seed +% u64(at)) *% 0x9e37_79b9_7f4a_7c15
  for _ in 0..2 { bits = (bits ^ (bits >> 31)) *% 0xd6e8_feb8_6659_fd93 }
  F64(bits >> 40) / F64(1 << 23) - 1.0
}
