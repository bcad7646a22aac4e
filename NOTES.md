# Notes

## Open questions
- Is rule 4 worth a new file format? It isn't fully met. The last two frames can be half the usual size, and then a hum or a whistle has up to 6 dB more error in them at 12 kbit/s, and 4 dB at 32. Broad noise, 64 kbit/s and lengths that are a multiple of 1,024 showed next to none. The cure is to give those frames more bits, or to share the remainder among more frames, and either changes the format.
- The spec doesn't say what a recording is. Here it's 16-bit samples, mono or stereo, at any sample rate.
- The spec doesn't size its "small rounding error". Here it's one step of a 16-bit sample.

## Rules that must always hold
1. With quantisation bypassed, I get my sound back to within one step, across every window switch and the join.
2. Every pass through a loop has exactly as many samples as I encoded, whatever that number is.
3. I hear the same samples at the same place in the loop, on every pass and wherever I started.
4. I can't hear the join: it's coded as well as any other place in the loop.
5. A truncated or damaged file is refused when I open it, and never crashes my game.
6. Playing never allocates.
7. A file is never larger than the bit rate that I asked for allows.

## Other rules
- A loop has from 1 to 2^32 - 1 samples in each channel, which is over a day at 48 kHz.
- The bit rate covers the whole file, header included. A loop of under a tenth of a second may use the bytes of a tenth.
- The bit rate is a ceiling. A simple sound may need less, and above about 90 kbit/s for each channel at 48 kHz, a higher rate adds little.
- A position outside the loop, even a negative one, wraps around it.
- A steady rumble isn't a sudden sound. Below about 500 Hz at 48 kHz, a sound has to jump by 15 dB to get short windows, where a higher one needs 8 dB.
- Digital silence in a channel stays silent, except within 2,047 samples of a sound in that channel.
- A sound that quantisation pushes past full scale clips.
- A saved file always gives the same samples. Changing the bands, the masking model or the quantiser needs a new format.
