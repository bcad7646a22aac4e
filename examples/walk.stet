// A walk from a windy hill, through rain, into a market.

import ambience { Clip, FadeLength, Mixer, full }
import ./scenes { channels, sample_rate }

// Returns seven stages, which each have `stage` samples.
pub fn mix(rain: Clip, wind: Clip, market: Clip, stage: FadeLength) -> List<i16> {
  var mixer = Mixer(sample_rate), out = List<i16>()

  // There's only wind at first.
  gusts = mixer.start(wind, left: 0, right: 0)
  mixer.fade(gusts, full, full, stage / 4)
  record(edit mixer, stage, edit out)

  // Rain sets in, and the wind drops.
  drops = mixer.start(rain, left: 0, right: 0)
  mixer.fade(drops, full, full, stage)
  mixer.fade(gusts, full / 2, full / 2, stage)
  record(edit mixer, 2 * stage, edit out)

  // The market is off to the right.
  voices = mixer.start(market, left: 0, right: 0)
  mixer.fade(voices, full / 8, full / 2, stage)
  record(edit mixer, stage, edit out)

  // Going in under its roof shuts out the weather.
  mixer.fade(voices, full, full, stage)
  mixer.stop(drops, stage)
  mixer.stop(gusts, stage)
  record(edit mixer, 2 * stage, edit out)

  mixer.stop(voices, stage)
  record(edit mixer, stage, edit out)
  out
}

fn record(edit mixer: Mixer, count: Size, edit out: List<i16>) {
  done = out.size
  out.grow_by(count * channels, 0)
  mixer.mix(edit out[done..])
}
