# Reviews

## 2027-01-07, of 0c599b0

### Bugs

The error is what `decode` gives, less the original. Samples are rounded to the nearest.

**1. A tick at the join turns the rest of a short loop into noise, with no refusal.**

- Input: one second of a hum that starts with a tick. That's 48,000 mono samples at 48 kHz, encoded
  at 12 kbit/s. Sample i is 8000 × sin(2π × 60 × i / 48,000), and the first ten also have
  8000 × sin(i²) added, so it begins 0, 6795, -5929, 3485.
- Right: a hum with a tick. README.md says that 12 kbit/s suits 48 kHz, and that the sound is close
  to the original. The bits are there: with the same tick at sample 24,000, the error is 35.2 dB
  below the sound, in 1,473 bytes. Where a loop was cut shouldn't decide whether it survives.
  NOTES.md lets a join have more bits, but no owner would give up the rest of the loop for them.
- Seen: `encode` returns 1,484 bytes, and the error is 1.9 dB *above* the sound. In samples 4,096
  to 20,479, far from the tick, it's 1.8 dB above the hum, where the other file's is 41.7 dB below.
- A higher rate can make it worse. The first 24,000 of those samples have an error 25.5 dB below
  the sound at 16 kbit/s, but only 7.6 dB at 20. With the tick in the middle, both are about 33.
- Of 20,000 drawn hums of 0.4 to 2 s with one click, drip or clatter near the join, at 12 to 32
  kbit/s, 132 were over 6 dB worse than with no extra bits at the join. The worst lost 36 dB, and
  the worst at the default rate 6.5 dB. The ten-second loops that I tried weren't harmed.

**2. A steady tone's join can break both the 3 dB limit and its exception.** This is rare and slight.

- Input: 16,385 mono samples at 48 kHz and 32 kbit/s. Sample i is
  244.3643 × sin(2π × (24 × i + 6,273) / 16,385).
- Right: by rule 4 in NOTES.md, the join has at most 3 dB more error than elsewhere, or else is
  within 0.1 dB of the finest that the codec can do.
- Seen: it has 3.3 dB more, and 65,535 kbit/s makes it 0.13 dB better.
- A larger case has 21,520 stereo samples at 192 kHz and 128 kbit/s. Each side is the sum of
  12,000 / h × sin(2π × h × c × i / 21,520). The left has c = 3,181 and h from 1 to 3, and the right
  has c = 5,385 and h from 1 to 4. The right's join has 8.4 dB more, and is 0.9 dB from the finest.
- 15 of 700,000 tones, drawn at eight sample rates, were like this. Only the first was at 48 kHz.

### Known gaps, for the owner to decide

- A join that's already at its finest can be rougher than README.md's worst of 9.9 dB. I saw 13.0 dB
  at 48 kHz and 128 kbit/s, and 15.4 dB at 8 kHz. About 1 tone in 280 was over 3 dB that way.
- No bit rate makes a high whistle clean. A tone of 10 kHz at 48 kHz has an error 20.8 dB below it
  at 32 kbit/s, and the same at 65,535.
- A handle that's given to the wrong mixer acts on one of that mixer's layers. With two mixers of
  one layer each, stopping the first's handle in the second silently stopped the second's layer.
- README.md says that a clip's file has to last as long as the mixer, and not just as long as its
  layer. So a game that keeps one mixer can't unload any loop that it has played. I only read this.

### Also tried, with no bug found

All of it was from a new game that had added the package.

- 60,000 drawn sounds of 1 to 36,000 samples, at sample rates up to 400,000, including full-scale
  squares, clicks, constants and opposed channels. Each file opened, `needed` was always enough,
  `bypass` was within one step, silence stayed silent, and a name changed no sample.
- 360,000 copies of those files with changed bits and a mended checksum. None panicked as it was
  opened, decoded or mixed.
- 3,000 runs of 200 mixer requests against a model of my own, with one-sample loops, named files,
  stale handles, the longest fade, and the least and greatest positions.
- 3,000 conversions, including 8,000 to 8,001 and 192,000 to 8,000. Seven loops of under 60 samples
  missed 60 dB, all within the exception in NOTES.md for the codec's own noise.
- 30,000 drips at drawn places and pitches, for noise ahead of them, and the demo.

### What's called proved

In a copy, I gave the mixer 8 layers, and had `has` forget a layer once a sample had been mixed, so
that `fade` and `stop` ignored it. The mixer's claims were still proved. The committed code is right
on both counts, and tests/mixing.tests covers them. README.md now says that they're only tested.

## 2027-01-07, of 4e937c9

This review looked where the one above didn't. The code is the same, so that one's bugs still stand.
Sounds are mono at 48 kHz, unless they say otherwise.

### Bugs

**1. At the default rate, a low buzz is turned into noise, or is refused.**

- Input: the first example in README.md, an octave lower, at 120 Hz. That's 48,000 samples of
  `at % 400 * 50 - 10_000`, encoded at 32 kbit/s.
- Right: a buzz that's close to the original. README.md says that a buzz can need 20 kbit/s, and
  NOTES.md only lets one be refused at a low rate. Lamps and machines buzz at 100 or 120 Hz. The
  example's own buzz needs 9 kbit/s, and at 32 has an error 13.7 dB below it.
- Seen: `encode` returns 3,945 bytes, and the error is 0.9 dB *above* the sound. At 20 kbit/s it's
  refused, with "this sound needs at least 32 kbit/s for each channel".
- At 150 Hz, as `at % 320 * 50 - 8000`, the default rate is refused, and 35 kbit/s is asked for.
  At 35, the error is 1.0 dB above the sound.
- Every such buzz that I tried from 100 to 170 Hz needed 28 to 35 kbit/s. At the default rate it
  was refused, or had an error under 8 dB below it. From 192 to 300 Hz, none needed over 10.
- It isn't only a short loop or a bare sawtooth. Ten seconds of the first input have an error only
  2.6 dB below the sound. The sum of 6000 / h × sin(2π × 120 × h × i / 48,000), for h from 1 to
  166, has 3.8 dB. Hiss or fewer overtones make it milder: up to h = 66, it has 12.1 dB.

### Known gaps, for the owner to decide

- The rate that a refusal asks for can give nothing but noise, and README.md doesn't warn of that.
  One second of 4,500 Hz with a peak of 8,000 asks for 8 kbit/s, and then has an error 3.9 dB above
  the sound. A tool that tries again at `needed` would ship that.
- A loop of under 16,384 samples can have a rough join, since it gets no more bits there. Of 58,083
  tones of 6,000 samples or more, 2,164 were over rule 4's 3 dB. The worst had 11.7 dB more error:
  77 cycles in 6,331 samples, with a peak of 12,000, at 16 kbit/s.
- A rumble that swells at the join gets no more bits there either. One was 5.5 dB louder there, had
  9.6 dB more error, and was 14 dB from the finest. NOTES.md allows that, but README.md says that
  wind is within 3 dB unless it's at the finest.
- A drip doesn't get short windows while a whistle is sounding. With a 1 kHz drip of 12,000 over
  4,512 Hz at 4,000, none of 40 did, and the error ahead of it rose by up to 6.5 dB.
- At a low rate, a high sound on one side spills into the other. Give both sides 1000 × sin(i²),
  and only the left 15 kHz at 4,000. The right comes back 9.9 dB louder at 12 kbit/s, and 1.1 at 32.

### Also tried, with no bug found

All of it was from a new game that had added the package, mostly built as a C library.

- `stet run`, `stet prove` and `stet release` in that game, with examples/every_call.stet.
- Builds for WebAssembly and JavaScript. For 149 drawn sounds, the files, the samples and a mix were
  the same as the native build's.
- The longest mono loop, of 2^32 - 1 samples. It fitted its rate, took 24 s to encode and play, and
  was as close at its middle and end as at its start.
- Rule 4 on about 17,000 tones of 20 to 600 Hz with up to 300 overtones, and on 20,000 rumbles. Each
  was within 3 dB or one of NOTES.md's exceptions.
- 5,866 mixtures of noise, tones and drips, each at six rates. A higher rate never lost over 3 dB.
- Every stereo length up to 6,199, for the time to open it and play the join: at worst 0.5 ms.
- A full mixer with loops of 1 to 48,000 samples and buffers of 1 to 256, from 8 to 192 kHz. A second
  took at worst 0.55 s.
- Conversion of a constant, and at 0.45 and 0.55 of the lower rate, for seven pairs of rates.
