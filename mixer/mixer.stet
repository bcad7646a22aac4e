// Mixes several loops into one stereo output.

import /codec/clip { Clip }
import /codec/fixed
import /codec/sound { SampleRate }
import ./converter { max_count }
import ./fade { FadeLength, Level, full, level_bits }
import ./filter { Rate, max_rate, min_rate }
import ./layer { Layer, Time }

pub const max_layers = 16

pub type Refused = no_room | rate_out_of_range(SampleRate)

Refused is Shown {
  fn text(self) -> Text {
    match self {
      :no_room => "the mixer already has {max_layers} layers"
      :rate_out_of_range(rate) => "the clip's rate of {rate} isn't from {min_rate} to {max_rate}"
    }
  }
}

// Stands for one layer, in the mixer that started it. The turn says which of the layers that a room
// has held it is.
pub type Handle { room: Int where 0 <= it < max_layers, turn: Int }

Handle is Equal

// A layer that has gone stays in its room, and is silent, until another takes its place.
type Room { turn: Int = 0, layer: Layer? = none }

fn Room.is_taken(self, now: Time) -> Bool { @layer is some(held) and held.is_there(now) }

// Plays up to 16 loops at once. It borrows the file of each clip that it's given.
pub type Mixer { pub readonly sample_rate: Rate, now: Time, rooms: List<Room> }
  where rooms.size == max_layers

pub fn Mixer.new(sample_rate: Rate) -> Mixer {
  Mixer { sample_rate, now: 0, rooms: List.filled_by(max_layers, _ => Room {}) }
}

// Starts a layer at any position, which wraps around the loop. A mono clip feeds both sides.
pub fn Mixer.start(
  edit self,
  source: Clip,
  position: Int = 0,
  left: Level = full,
  right: Level = full,
) -> Handle fails Refused {
  from source

  claim never allocates
  claim never frees

  if Rate.of(source.sample_rate()) is none { fail :rate_out_of_range(source.sample_rate()) }
  free = @rooms.find_where(room => not room.is_taken(@now)) else fail :no_room
  @rooms[free].layer = Layer(source, position, @sample_rate, @now, left, right)
  @rooms[free].turn += 1
  Handle { room: free, turn: @rooms[free].turn }
}

// Whether a layer is still there.
pub fn Mixer.has(self, handle: Handle) -> Bool {
  claim never allocates

  @rooms[handle.room].turn == handle.turn and @rooms[handle.room].is_taken(@now)
}

// Takes a layer to new levels over some output samples. That replaces any fade or stop.
pub fn Mixer.fade(edit self, handle: Handle, left: Level, right: Level, length: FadeLength) {
  claim never allocates
  claim never frees

  if @has(handle) and edit @rooms[handle.room].layer is some(found) {
    found.fade(@now, left, right, length, is_stopping: false)
  }
}

// Fades a layer to 0, after which it's gone.
pub fn Mixer.stop(edit self, handle: Handle, length: FadeLength) {
  claim never allocates
  claim never frees

  if @has(handle) and edit @rooms[handle.room].layer is some(found) {
    found.fade(@now, 0, 0, length, is_stopping: true)
  }
}

// Fills `out` with the next samples. Left and right alternate, so its size must be even.
pub fn Mixer.mix(edit self, edit out: [i16]) {
  require out.size % 2 == 0

  claim never allocates
  claim never frees

  for at in 0..out.size by 2 * max_count {
    @mix_some(edit out[at..min(at + 2 * max_count, out.size)])
  }
}

fn Mixer.mix_some(edit self, edit out: [i16]) {
  require 0 < out.size <= 2 * max_count, out.size % 2 == 0

  count = out.size / 2
  var left = [0; max_count], right = [0; max_count]
  for edit room in @rooms {
    if edit room.layer is some(playing) {
      playing.add_to(@now, edit left[..count], edit right[..count])
    }
  }

  for at in 0..count {
    (out[2 * at], out[2 * at + 1]) = (to_sample(left[at]), to_sample(right[at]))
  }

  @now += count
}

inline fn to_sample(sum: Int) -> i16 {
  i16(fixed.round_off(sum, level_bits).clamp(-32_768, 32_767))
}
