# ambience

This package stores a game's looping background sounds, such as rain, wind or a market, and plays
them with no join. It's a fixed-point lossy codec, which by default makes a recording at 48 kHz a
24th of its size. It takes 16-bit mono or stereo loops of any length, and plays them straight from
the compressed bytes, without allocating. It also has a mixer, which fades up to 16 loops into one
output, whatever their sample rates.

## Encoding and playing a loop

Add the package with `stet add PATH/TO/THIS/FOLDER local/ambience`. You can use another scope in
place of `local`, if your imports do too. This program encodes a loop and plays across its join. It
prints `3971 bytes, now at 156`.

```stet
import local/ambience { Clip, Player, Sound }

fn main() {
  // When you build your assets, encode one pass of the loop. This one is a second of a buzz.
  samples = List.filled_by(48_000, at => i16(at % 200 * 50 - 5000))
  file = ambience.encode(Sound { sample_rate: 48_000, channels: 1, samples }, bit_rate: 32)

  // When a level loads, open the file. This fails with Damaged if it's truncated or changed.
  clip = Clip.open(file)
  var player = Player(clip, position: 47_900)

  // In the audio callback, fill a buffer. The loop never ends.
  var buffer = [i16(0); 256]
  player.play(edit buffer)
  Console.print("{file.size} bytes, now at {player.position}")
}
```

| Call | What it does |
|-|-|
| `encode(sound, bit_rate: 32)` | Returns a file. The rate is in kbit/s for each channel, and 12 to 64 suits 48 kHz. If it's too low, this fails with `BitRateTooLow`. |
| `with_name(file, name)` | Returns a copy of a file that has this name. |
| `Clip.open(bytes)` | Checks a whole file, and borrows it. A clip has `name`, `length`, `sample_rate()` and `channels()`. |
| `Player(clip, position: 0)` | Starts anywhere. A player is about 21 KB, and any number can share a clip. |
| `player.play(edit out)`, `player.seek(position)` | Fills a buffer, or jumps. |
| `decode(clip)` | Returns one whole pass as a list. |
| `bypass(sound)` | Runs the transform there and back, with no quantisation. |

Lengths and positions count the samples of one channel. In stereo, left and right alternate, so
samples and buffers need an even size. An odd one is a caller's mistake and panics, as does an empty
sound. A recording should already loop, since the codec keeps any click that it has at its ends.

`BitRateTooLow` has the least rate that fits, as `needed`. **Don't just try again at that rate,**
since it may give only noise. [Limits](#limits) says how much to add.

## Naming a file

A file can carry a name. This program prints `playing rain, light, from 3999 bytes`.

```stet
import local/ambience { Clip, Sound }

fn main() {
  samples = List.filled_by(48_000, at => i16(at % 200 * 50 - 5000))
  file = ambience.encode(Sound { sample_rate: 48_000, channels: 1, samples })

  // Name a new file, or one that you saved earlier. You don't need its recording.
  named = ambience.with_name(file, "rain, light")

  // A named file opens like any other. Reading its name doesn't allocate.
  clip = Clip.open(named)
  Console.print("playing {clip.name}, from {named.size} bytes")
}
```

A name is any text of up to 255 bytes in UTF-8, and comes back exactly as you gave it. A file with
no name gives the empty one. Naming a file again replaces its name, and the empty name takes it off,
which gives back the file as it was. A name doesn't change the sound. It adds its own bytes and 17
more, which don't count towards the bit rate.

`with_name` fails with the same `Damaged` as `Clip.open` if the file wouldn't open, whatever the
name. Otherwise a longer name fails with `NameTooLong`, which has its `size` in bytes.

## Mixing

A mixer plays each loop as a layer, which has a level on each side. This program crossfades from one
loop to another, and prints `indoors after 96000 samples`.

```stet
import local/ambience { Clip, Mixer, Sound, full }

fn main() {
  // Two buzzes stand in for your recordings. Their sample rates needn't be the same.
  samples = List.filled_by(48_000, at => i16(at % 200 * 50 - 5000))
  rain = ambience.encode(Sound { sample_rate: 44_100, channels: 1, samples })
  market = ambience.encode(Sound { sample_rate: 48_000, channels: 1, samples })

  // Make a mixer at your device's rate. That allocates about 1.3 MB, and using it allocates none.
  var mixer = Mixer(48_000), buffer = [i16(0); 2 * 256]
  outdoors = mixer.start(Clip.open(rain))
  mixer.mix(edit buffer)

  // Crossfade over two seconds.
  indoors = mixer.start(Clip.open(market), left: 0, right: 0)
  mixer.fade(indoors, left: full, right: full, length: 96_000)
  mixer.stop(outdoors, length: 96_000)

  // A game would send each buffer to the device.
  var count = 0
  while mixer.has(outdoors) {
    mixer.mix(edit buffer)
    count += 256
  }

  Console.print("indoors after {count} samples")
}
```

| Call | What it does |
|-|-|
| `Mixer(sample_rate)` | Makes an empty mixer, at a rate from 8,000 to 192,000. |
| `mixer.start(clip, position: 0, left: full, right: full)` | Starts a layer, and returns its `Handle`. It fails with `Refused.rate_out_of_range` if the clip's rate isn't from 8,000 to 192,000, or else with `Refused.no_room` if there are 16 layers. The clip's file has to last as long as the mixer is used. |
| `mixer.fade(handle, left, right, length)` | Goes from the levels that the layer has reached to new ones, over 0 to 100,000,000 output samples. It replaces any fade or stop. |
| `mixer.stop(handle, length)` | Fades to 0, after which the layer is gone and its handle does nothing. |
| `mixer.has(handle)` | Says whether the layer is still there. |
| `mixer.mix(edit out)` | Fills a buffer with 16-bit stereo. |

A level is from 0 to `full`, which is 65,536 and as loud as the recording. A mono clip feeds both
sides. A fade moves a level's square in a straight line, so a crossfade doesn't dip. Every request
takes effect at the next output sample. A level, a length or a mixer's rate that's out of range is a
caller's mistake and panics, as does a buffer of an odd size. Use a handle only with the mixer that
gave it, since in another it could name some other layer.

A clip at another rate is converted. Sound below 0.45 of the lower rate is kept, and sound above
0.55 of it is removed.

## The demo

    stet build examples/demo.stet -o tmp/demo && tmp/demo

That synthesises the three scenes, and writes each to demo/ as an original WAV, a compressed file,
and a WAV of two passes, with the join in the middle. It also writes walk.wav, which goes from a
windy hill through rain into the market, as examples/walk.stet mixes it.

## What's proved

No bytes can make `Clip.open` panic. No other call is proved never to panic, so the rest of these
rules are about calls that return.

### Encoding and playing

- An encoded file is never refused as truncated or for its checksum. That it opens is only tested.
  If it does, its clip has no name, and has the sound's length, sample rate and channels. `decode`
  returns as many samples as the sound had.
- `BitRateTooLow` always asks for a higher rate than it was given. That this rate is enough is only
  tested.
- A file that opens, named or not, is refused once it's cut short anywhere, or any one byte is
  changed.
- Once a file has opened, a player finds each of its frames, and never refuses one.
- Every pass through a loop has exactly the clip's length. Each sample that `play` or `decode` gives
  depends only on the clip and its place in the loop, whatever the pass, the starting point, the
  seeks and the buffers' sizes were. That it sounds like the original is only tested.

### Names

- A file that opens can be given any name of up to 255 bytes. The result opens with exactly that
  name, and has grown by at most the name's bytes and 32. Its clip is the same in every other way,
  down to its frames' bytes. That it then plays the same samples is only tested.
- Naming a file twice gives the same bytes as giving it only the second name. Naming an unnamed file
  and taking the name off gives back its bytes.
- `with_name` refuses a file that wouldn't open for the same reason as `Clip.open`, whatever the
  name. Otherwise it only refuses a name of over 255 bytes, and says how many that has.

### Mixing

- Each sample of a mix is the sum of every layer's sample times its level, rounded and then clipped.
  It depends only on the requests so far and their times, and not on where buffers ended.
- Fading or stopping a layer that the mixer `has` gives exactly the levels in NOTES.md. They start
  from those that the layer had reached, and never overshoot. Any other handle changes nothing.
- Starting, fading or stopping one layer leaves the others as they were. A layer that has gone is
  silent.
- A layer is refused only for its clip's rate or for want of room, and that changes nothing.
- A layer at the mixer's rate has a player's samples. A converted layer never drifts, and has the
  same value at the same place on every pass. That this is close to an ideal conversion is only
  tested.

Those rules rely on the mixer knowing which layers it has, and that's only tested: that there's room
for 16, that `has` stays true until a layer's stop has ended, and that its room is then free.

### Memory and time

- Opening, starting, seeking and playing never allocate. Nor do a mixer's `start`, `fade`, `stop`,
  `has` and `mix`. Reading a clip's name can't, since it's just a field that borrows from the file.
- `play`, `decode` and `mix` always end. So does the encoder's pulse search, but that all of
  `encode` does is only tested.

## What's checked at run time

- That an encoded file fits its bit rate is checked on every call of `encode`, which would panic
  rather than return a larger one. The limit that it checks is proved to be the rate times the
  loop's duration, or a tenth of a second. That the check never fails is only tested.
- About 330 indexes, sums and conversions aren't proved safe, and keep a guard that would panic.
  `stet check ambience.stet -v` lists them.

## What's only tested

- With quantisation bypassed, each sample comes back to within one step, across window switches and
  the join. test/every_length.sh tries full-scale sounds of every length up to five frames, and so
  every size of block. The transform is also compared with a floating-point MDCT.
- An encoded file's index and frames are accepted when it's opened.
- A file that opens plays without a panic or an overflow, even if it was forged. The transforms'
  inner loops have no overflow guards, and rely on a limit that `open` checks. tests/forged.tests
  checks that the loudest files keep each block's norm under 2^29, and codec/lapped.tests compares
  tones and clicks of that norm with floating point.
- Every byte of a file and every sample is the same as from the plain codec in tests/plain, and the
  same forged frames are refused. test/full_size.sh compares builds with and without AVX-512, and
  test/cores.sh compares runs that are allowed 1, 2, 3 and 7 cores.
- The files in tests/saved, of all three formats, still give the same samples, with or without a
  name.
- The sound is close to the original, has no click at the join, and has no noise ahead of a drip.
  Wind and steady tones have at most 3 dB more error at the join than elsewhere, within the limits
  below. test/many_tones.sh draws 12,000 tones, and lets four known ones be rough for want of bits.
  These are measurements, and nobody has judged it by ear.
- The join's extra bits add at most 3 dB to a channel's error. The encoder measures that in each
  file that gets them, and codec/encoder.tests measures it again on drawn hums with a sound near the
  join.
- Each side of a steady stereo sound keeps its power, and a panned hiss isn't spread out.
  tests/sides.tests draws hisses and tones in any place.
- Drips and thumps get short windows, and steady noise seldom does. A channel stays silent away from
  its own sounds.
- A sawtooth or a square wave of 50 to 240 Hz, in a loop of 16,384 samples or more at 48 kHz, is
  accepted at 16 kbit/s. At 32, its error is at least 12 dB below it.
- A converted tone has an error at least 60 dB below it in every 1,024 samples, across the join too,
  and typically 80. One that's too high for the mixer comes out at least 60 dB down.
  test/many_conversions.sh draws 300 tones and pairs of rates. Where the codec has left more noise
  than that near half of the lower rate, it only asks for less error than that noise.
- The mixer agrees with a plain model under drawn requests. test/full_mix.sh runs it for an hour,
  and through the longest fade.
- A new game can add the package and use it, with no edits or grants. test/game.sh makes one outside
  this project, adds the package by the command above, and builds and runs this page's examples
  there, and tests/programs/every_call.stet. test/game_renamed.sh does the same under another name.
- Damage to several bytes is left to a CRC-32, which misses about one case in four billion.

## Limits

The figures here are measurements, and are at 48 kHz unless they say otherwise.

### Bit rates

Dense crackle can need 24 kbit/s, and a buzz can need 16. If a refusal asks for over 65,535, no rate
will do.

The rate that a refusal asks for is the least that fits, and the sound may be only noise without
more. Add at least 4 kbit/s for a pure tone, or 12 for one with overtones, and then listen. Those
margins come from drawn tones:

| Tones | Little but noise at `needed` | Add | The error is then |
|-|-|-|-|
| 7,000 pure ones, up to 12 kHz | 3 in 10 | 4 kbit/s | at least 14 dB below all of them |
| 4,800 with overtones, up to 2 kHz | 4 in 10 | 12 kbit/s | at least 10 dB below 99 in 100 |

Higher tones can need far more, and one above about 16 kHz may be noise at any ordinary rate. No
rate makes a high whistle clean. A 10 kHz tone's error stays about 21 dB below it.

### The join

A steady hum or whistle of 6,144 samples or more has at most 3 dB more error near the join than
elsewhere. A join can be rougher than that in these cases:

- The loop has under 6,144 samples, so its join gets no extra bits.
- The join is already coded as finely as the codec can, so that a higher rate gains nothing there
  but the chance of other noise. About 1 in 500 drawn tones is like that, or 1 in 70 under 16,384
  samples, and the worst had 15 dB more error.
- The rest of the loop can't spare the bits. A join's extra bits never add more than 3 dB to either
  channel's error over the whole loop, compared with giving it none. A loop of over 65,536 samples
  is judged on about that many, spread evenly over it. This limit holds back about 1 in 1,000 drawn
  tones of under 16,384 samples, and fewer longer ones. A higher rate helps.
- The search for a good join is local, so it can leave one rough that the limit would have let it
  mend.
- The sound is louder at the join. A rumble that swells there gets no more bits there, and can be
  over 3 dB rougher.

### Sudden sounds

Drips, thumps and clatter get short windows, so that no noise comes ahead of them. But a drip over a
loud whistle may get none.

A buzz gets none either, and fast clicks count as a buzz. The rule is that a click isn't sudden if
each of the three spans of 1,024 samples before it had a moment with a third of its power. That
takes about 47 clicks a second or more, and the first 40 ms of them can still get short windows.

### Stereo

At 12 kbit/s or more, each side of a steady hiss, with or without a tone, comes back within 1 dB of
its recorded power, and equal sides stay equal. It can miss that if it's so loud that it clips much
of the time, or fainter than one step of a sample. By chance, 1 in 10,000 drawn loops of under 500
samples missed it too.

Keeping a sound in its place takes a few bits, and a sound is refused rather than lose its place.
So a short stereo loop may need up to about 3 kbit/s more for that.

### Conversion

The mixer converts what a clip decodes to, the codec's noise included. So a tone that the codec has
smeared can have an error less than 60 dB below it. That happens to many tones above about 19 kHz,
and at 32 kbit/s or less to some in a clip whose rate is over 15 times the mixer's.

### Older versions

A version of this package from before a format can't open a file in that format, and one from before
names can't open a named file.

## How it works

A loop is a ring of frames of 1,024 samples. The last two share what's left over, so nothing is
padded, and the last overlaps the first like any other pair. Each frame is one MDCT block, or eight
around a sudden sound. Each band is an energy and a pyramid-quantised shape, and what gets too few
bits is filled with noise of the right energy. The masking model runs on the stored energies, in
the player too, so a file needn't say where its bits went. FORMAT.md has the bytes.

The encoder plays the join of what it has written. If that has more error than the rest, it gives
the frames there more bits and tries again, until the whole loop would suffer.

Alike channels are coded as their sum and difference. Each band has a pan that weights those, so
that its noise is on the same side as its sound. The encoder also plays a stereo file, and if a side
is still too loud or too quiet, the file gets a trim that corrects it.

A file with more bits at its join is in the second format, and one with pans or trims is in the
third, as most stereo files are. The encoder chooses the format, and they all open with the same
call. A named file holds its name and then the whole of one of those, unchanged.

Full frames are transformed and coded in vectors, 16 values or bands at a time. A loop's last two
frames take a slower path, so a player decodes the samples around them once and keeps those. That
one call of `play` takes up to about 0.3 ms. Encoding uses every core, and gives the same file on
any number of them. Playing stays on the caller's thread.

The mixer works out each layer's place and level from the number of the output sample, so nothing
drifts, and a layer at level 0 is just skipped. It converts with a windowed sinc that spans 64
samples of the lower rate, and reads across the join as it does anywhere else.

## Speed

    stet build examples/benchmark.stet -o tmp/benchmark && tmp/benchmark

That encodes a game's set of 24 loops, about 20 minutes of sound, and plays two hours of them. These
are its times on a busy Xeon server with four cores:

| | Encoding | Opening | Playing |
|-|-|-|-|
| With AVX-512 | 0.33 s, or 1 s on one core | 40 ms | 2.3 s |
| With only AVX2 | 0.6 s | 90 ms | 4.4 s |
| The plain codec, from before tuning | 5.2 s | 130 ms | 13 s |

Playing the join and a stereo file's sides adds up to about 0.4 ms to `encode`. About 3 in 100
tones, and fewer broad sounds, need more bits at the join, which usually takes another 1 to 3 ms. A
hum with a click there usually takes about 10, and at worst about 100. A stereo file that may need a
trim is played right through, which can double the time that it takes to encode.

Encoding three minutes of stereo needs 5 MB beyond the samples, the file included.

test/full_mix.sh times a minute of 16 stereo layers at 48 kHz, on one core of that server. All of
them are fading all the time, and a buffer has 256 samples.

| The clips' rate | With AVX-512 | With only AVX2 | At level 0 |
|-|-|-|-|
| 44.1 kHz | 2.1 s | 2.3 s | 8 ms |
| 48 kHz | 0.8 s | 1.0 s | 8 ms |
| 192 kHz | 4.0 s | 4.6 s | 9 ms |

Starting a layer that has to be converted takes about 0.1 ms.

## Where things are

| Place | What's there |
|-|-|
| ambience.stet | The public calls are here. |
| codec/ | Start at encoder.stet for encoding, clip.stet for opening a file, and player.stet for playing. |
| mixer/ | Start at mixer.stet. |
| examples/ | These are the demo and the benchmark, with the scenes and the walk that they use. |
| tests/ | These test the package as a whole. A module's own tests are beside it. |
| tests/helpers/ | These are the sounds and measures that the tests share. |
| tests/plain/ | This is a slow codec that the real one is compared with, so keep the two apart. |
| test/ | These scripts build and run the programs in tests/programs/. |

NOTES.md has the rules that must always hold, and FORMAT.md has the bytes of a file. To check a
change, run `stet prove --thorough`, and then `stet test --thorough --scripts`.
