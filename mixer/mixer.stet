// Mixes several loops into one stereo output.

import ./converter { max_count }
import ./fade { Fade, FadeLength, Level, full, level_bits }
import ./filter { Rate, max_rate, min_rate }
import ./layer { Course, Layer, Time }
import ../codec/clip { Clip }
import ../codec/fixed
import ../codec/sound { SampleRate }

pub const max_layers = 16

pub type Refused = no_room | rate_out_of_range(SampleRate)

Refused is Shown {
  fn text(self) -> Text {
    match self {
      :no_room => "the mixer already has {max_layers} layers"
      :rate_out_of_range(rate) => "the clip's rate of {rate} isn't from {min_rate} to {max_rate}"
    }
  }
}

// Stands for one layer, in the mixer that started it. The turn says which of the layers that a room
// has held it is.
pub type Handle { room: Int where 0 <= it < max_layers, turn: Int }

Handle is Equal

// A layer that has gone stays in its room, and is silent, until another takes its place.
type Room { turn: Int = 0, layer: Layer? = none }

fn Room.is_taken(self, now: Time) -> Bool { @layer is some(held) and held.is_there(now) }

spec fn Room.product(self, time: Int, side: Int) -> Int {
  if @layer is some(held) { held.product(time, side) } else { 0 }
}

spec fn Room.is_like(self, other: Room) -> Bool {
  @turn == other.turn and match (@layer, other.layer) {
    (some(mine), some(theirs)) => mine.is_like(theirs)
    (none, none) => true
    else => false
  }
}

// Plays up to 16 loops at once. It borrows the file of each clip that it's given.
pub type Mixer { pub readonly sample_rate: Rate, now: Time, rooms: List<Room> }
  where rooms.size == max_layers
  claim every room in @rooms {
    if room.layer is some(held) { held.course.began <= @now }
  }

// The output at some time from now on, if no more requests come first.
spec fn mix_at(rooms: [Room], time: Int, side: Int) -> Int {
  sum = rooms.sum(room => room.product(time, side))
  max(-32_768, min((sum + 32_768).floor_div(65_536), 32_767))
}

pub fn Mixer.new(sample_rate: Rate) -> Mixer {
  Mixer { sample_rate, now: 0, rooms: List.filled_by(max_layers, _ => Room {}) }
}

// Starts a layer at any position, which wraps around the loop. A mono clip feeds both sides.
pub fn Mixer.start(
  edit self,
  source: Clip,
  position: Int = 0,
  left: Level = full,
  right: Level = full,
) -> Handle fails Refused {
  from source

  spec is_in_range = 8000 <= source.sample_rate() <= 192_000

  claim if not is_in_range {
    fails :rate_out_of_range(_)
  } else if (old @rooms).all(room => room.is_taken(@now)) {
    fails :no_room
  } else {
    succeeds
  }

  claim if fails { identical(self, old self) }
  claim if succeeds {
    @has(result)
      and not (old @rooms)[result.room].is_taken(@now)
      and result.turn > (old @rooms)[result.room].turn
      and @differs_only_in(result.room, old self)
  }

  claim if succeeds and @rooms[result.room].layer is some(started) {
    started.converter.is_of(source, position.floor_mod(source.length), @sample_rate)
      and started.began == @now
      and started.course == Course {
        began: @now,
        left: Fade.steady(left),
        right: Fade.steady(right),
        is_stopping: false,
      }
  }

  claim never allocates
  claim never frees

  if Rate.of(source.sample_rate()) is none { fail :rate_out_of_range(source.sample_rate()) }
  free = @rooms.find_where(room => not room.is_taken(@now)) else fail :no_room
  @rooms[free].layer = Layer(source, position, @sample_rate, @now, left, right)
  @rooms[free].turn += 1
  Handle { room: free, turn: @rooms[free].turn }
}

spec fn Mixer.differs_only_in(self, room: Int, before: Mixer) -> Bool {
  @now == before.now and @sample_rate == before.sample_rate and every other in 0..max_layers {
    other == room or identical(@rooms[other], before.rooms[other])
  }
}

// Whether this is `before` with a new fade for one layer, or just `before` if that had gone.
spec fn Mixer.is_faded(
  self,
  before: Mixer,
  handle: Handle,
  left: Level,
  right: Level,
  length: FadeLength,
  is_stopping: Bool,
) -> Bool {
  if not before.has(handle) { return identical(self, before) }
  @differs_only_in(handle.room, before)
    and @rooms[handle.room].turn == handle.turn
    and @rooms[handle.room].layer is some(faded)
    and before.rooms[handle.room].layer is some(earlier)
    and faded.is_faded(earlier, @now, left, right, length, is_stopping)
}

// Whether a layer is still there.
pub fn Mixer.has(self, handle: Handle) -> Bool {
  claim never allocates

  @rooms[handle.room].turn == handle.turn and @rooms[handle.room].is_taken(@now)
}

// Takes a layer to new levels over some output samples. That replaces any fade or stop.
pub fn Mixer.fade(edit self, handle: Handle, left: Level, right: Level, length: FadeLength) {
  claim @is_faded(old self, handle, left, right, length, is_stopping: false)
  claim never allocates
  claim never frees

  if @has(handle) and edit @rooms[handle.room].layer is some(found) {
    found.fade(@now, left, right, length, is_stopping: false)
  }
}

// Fades a layer to 0, after which it's gone.
pub fn Mixer.stop(edit self, handle: Handle, length: FadeLength) {
  claim @is_faded(old self, handle, 0, 0, length, is_stopping: true)
  claim never allocates
  claim never frees

  if @has(handle) and edit @rooms[handle.room].layer is some(found) {
    found.fade(@now, 0, 0, length, is_stopping: true)
  }
}

// Fills `out` with the next samples. Left and right alternate, so its size must be even.
pub fn Mixer.mix(edit self, edit out: [i16]) {
  require out.size % 2 == 0

  // Only the time moves on, and each sample depends only on its time. So it makes no difference
  // where a buffer ends.
  claim @now == old @now + out.size / 2 and @sample_rate == old @sample_rate
  claim are_alike(@rooms, old @rooms)
  claim every at in 0..out.size { out[at] == mix_at(old @rooms, old @now + at / 2, at % 2) }

  claim never allocates
  claim never frees
  claim terminates

  var done = 0
  while done < out.size {
    // The pieces are cut like a caller's buffers, and make no difference for the same reason.
    invariant 0 <= done <= out.size and done % 2 == 0

    end = min(done + 2 * max_count, out.size)
    spec before = @rooms
    @mix_some(edit out[done..end])
    prove every at in done..end { out[at] == mix_at(old @rooms, old @now + at / 2, at % 2) } by {
      like_rooms_sound_the_same(before, old @rooms, old @now + at / 2, at % 2)
    }

    done = end
  }
}

spec fn are_alike(rooms: [Room], others: [Room]) -> Bool {
  rooms.size == others.size and every at in 0..rooms.size { rooms[at].is_like(others[at]) }
}

proof fn like_rooms_sound_the_same(rooms: [Room], others: [Room], time: Int, side: Int) {
  require are_alike(rooms, others)

  claim rooms.sum(room => room.product(time, side)) == others.sum(room => room.product(time, side))

  prove every at in 0..rooms.size {
    rooms[at].product(time, side) == others[at].product(time, side)
  }
}

fn Mixer.mix_some(edit self, edit out: [i16]) {
  require 0 < out.size <= 2 * max_count, out.size % 2 == 0

  claim @now == old @now + out.size / 2 and @sample_rate == old @sample_rate
  claim are_alike(@rooms, old @rooms)
  claim every at in 0..out.size { out[at] == mix_at(old @rooms, old @now + at / 2, at % 2) }

  count = out.size / 2
  var left = [0; max_count], right = [0; max_count]
  for index in 0..max_layers {
    invariant every later in index..max_layers { identical(@rooms[later], (old @rooms)[later]) }
    invariant every at in 0..count {
      left[at] == (old @rooms)[..index].sum(room => room.product(@now + at, 0))
        and right[at] == (old @rooms)[..index].sum(room => room.product(@now + at, 1))
    }

    if edit @rooms[index].layer is some(playing) {
      playing.add_to(@now, edit left[..count], edit right[..count])
    }
  }

  for at in 0..count {
    (out[2 * at], out[2 * at + 1]) = (to_sample(left[at]), to_sample(right[at]))
  }

  @now += count
}

inline fn to_sample(sum: Int) -> i16 {
  i16(fixed.round_off(sum, level_bits).clamp(-32_768, 32_767))
}
