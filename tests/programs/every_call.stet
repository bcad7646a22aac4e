// Uses everything that README.md describes, as a game would. test/game.sh builds this outside the
// project, so it can't import any other file from here.

import ambience { BitRateTooLow, Clip, Damaged, Handle, Mixer, Player, Refused, SampleRate, Sound }

fn main() {
  encode_and_decode()
  refuse_a_low_bit_rate()
  refuse_a_cut_file()
  name_and_rename()
  refuse_to_name()
  play_and_seek()
  mix_to_one_side()
  convert_from_any_position()
  fade_and_stop()
  refuse_a_layer()
}

fn buzz() -> List<i16> { List.filled_by(48_000, at => i16(at % 200 * 50 - 5000)) }

fn buzz_file(sample_rate: SampleRate) -> List<u8> {
  ambience.encode(Sound { sample_rate, channels: 1, samples: buzz() }, bit_rate: 32)
}

fn played(edit player: Player, count: Size) -> List<i16> {
  var out = List.filled(count, i16(0))
  player.play(edit out)
  out
}

fn mixed(edit mixer: Mixer, count: Size) -> List<i16> {
  var out = List.filled(2 * count, i16(0))
  mixer.mix(edit out)
  out
}

fn encode_and_decode() {
  samples = buzz()
  sound = Sound { sample_rate: 44_100, channels: 2, samples }
  file = ambience.encode(sound)
  clip = Clip.open(file)
  if (clip.length, clip.sample_rate(), clip.channels()) != (24_000, 44_100, 2) {
    panic("the clip doesn't describe the sound")
  }

  if ambience.decode(clip).size != samples.size { panic("a pass has the wrong length") }
  for at, sample in ambience.bypass(sound) {
    if (Int(sample) - samples[at]).abs() > 1 { panic("sample {at} didn't come back") }
  }
}

fn refuse_a_low_bit_rate() {
  samples = buzz()
  sound = Sound { sample_rate: 48_000, channels: 1, samples }
  _ = ambience.encode(sound, bit_rate: 1) catch BitRateTooLow { needed } {
    if needed <= 1 { panic("the refusal didn't ask for more") }
    return
  }

  panic("1 kbit/s wasn't refused")
}

fn refuse_a_cut_file() {
  file = buzz_file(48_000)
  _ = Clip.open(file[..file.size - 1]) catch Damaged.truncated { return }
  panic("a cut file opened")
}

fn name_and_rename() {
  file = buzz_file(48_000)
  if Clip.open(file).name != "" { panic("an encoded file has a name") }
  named = ambience.with_name(ambience.with_name(file, "rain, light"), "wind")
  if Clip.open(named).name != "wind" { panic("the last name didn't come back") }
  if ambience.with_name(named, "") != file { panic("taking a name off changed the file") }
}

fn naming_refusal(file: [u8], name: Str) -> Text {
  _ = ambience.with_name(file, name) catch refused {
    return match refused {
      Damaged(damage) => "damaged: {damage}"
      ambience.NameTooLong(long) => "too long: {long}"
    }
  }

  panic("a file was named")
}

fn refuse_to_name() {
  (file, name) = (buzz_file(48_000), "é".repeat(128))
  if naming_refusal(file, name) != "too long: the name has 256 bytes, and the most is 255" {
    panic("a long name was refused for another reason")
  }

  if naming_refusal(file[..file.size - 1], name) != "damaged: the file is incomplete" {
    panic("a cut file was refused for another reason")
  }
}

fn play_and_seek() {
  file = buzz_file(48_000)
  clip = Clip.open(file)
  var player = Player(clip)
  if played(edit player, 48_000) != ambience.decode(clip) { panic("a pass played wrongly") }
  player.seek(47_900)
  if played(edit player, 4) != [-189, -283, 523, 229] { panic("a seek went to the wrong place") }
}

fn mix_to_one_side() {
  file = buzz_file(48_000)
  var mixer = Mixer(48_000), player = Player(Clip.open(file), position: 47_900)
  _ = mixer.start(Clip.open(file), position: -100, left: ambience.full, right: 0)
  left = played(edit player, 256)
  if left[..4] != [-189, -283, 523, 229] { panic("the player's samples have changed") }
  if mixed(edit mixer, 256) != left.flat_map(sample => [sample, 0]) {
    panic("the mix isn't the player's samples on the left alone")
  }
}

fn convert_from_any_position() {
  file = buzz_file(44_100)
  var early = Mixer(48_000), late = Mixer(48_000)
  _ = early.start(Clip.open(file), position: 0)
  _ = mixed(edit early, 160)
  _ = late.start(Clip.open(file), position: 147)
  expected = mixed(edit late, 1000)
  if expected.all(sample => sample == 0) { panic("a converted layer is silent") }
  if mixed(edit early, 1000) != expected { panic("a converted layer depends on its start") }
}

fn fade_and_stop() {
  file = buzz_file(48_000)
  var mixer = Mixer(48_000)
  layer = mixer.start(Clip.open(file), position: 47_900, left: 0, right: 0)
  mixer.fade(layer, left: 0, right: ambience.full, length: 0)
  if mixed(edit mixer, 2) != [0, -189, 0, -283] { panic("a fade didn't set the levels") }
  mixer.stop(layer, length: 2)
  _ = mixed(edit mixer, 1)
  if not mixer.has(layer) { panic("a stopped layer went early") }
  _ = mixed(edit mixer, 1)
  if mixer.has(layer) { panic("a stopped layer didn't go") }
}

fn refusal(mixer: Mixer, clip: Clip) -> Refused {
  var trial = copy mixer
  _ = trial.start(clip) catch refused { return refused }
  panic("a layer wasn't refused")
}

fn refuse_a_layer() {
  (file, slow_file) = (buzz_file(48_000), buzz_file(7999))
  var mixer = Mixer(48_000), layers = List<Handle>()
  for _ in 0..16 { layers.push(mixer.start(Clip.open(file))) }
  if not layers.all(layer => mixer.has(layer)) { panic("16 layers didn't fit") }

  crowded = refusal(mixer, Clip.open(file))
  if crowded is not :no_room or "{crowded}" != "the mixer already has 16 layers" {
    panic("a seventeenth layer was refused because {crowded}")
  }

  slow = refusal(mixer, Clip.open(slow_file))
  if slow is not :rate_out_of_range(7999)
      or "{slow}" != "the clip's rate of 7999 isn't from 8000 to 192000" {
    panic("a clip at 7,999 Hz was refused because {slow}")
  }
}
