# Notes

## Open questions
- May a tone with overtones be refused at a low rate, as dense crackle may? About 1 in 70 drawn tones is, nearly all at 12 kbit/s, since its bands' energies alone don't fit. Here it is refused, with the rate that it needs, which was at most about 20.

## Rules that must always hold
1. With quantisation bypassed, I get my sound back to within one step, across every window switch and the join.
2. Every pass through a loop has exactly as many samples as I encoded, whatever that number is.
3. I hear the same samples at the same place in the loop, on every pass and wherever I started.
4. I can't hear the join: it's coded as well as any other place in the loop.
5. A truncated or damaged file is refused when I open it, and never crashes my game.
6. Playing never allocates.
7. A file is never larger than the bit rate that I asked for allows.
8. A file that I saved earlier sounds exactly as it did.

## Other rules
- A recording is 16-bit samples, mono or stereo, at any sample rate.
- Rule 4 is measured on steady tones, with or without overtones, in loops of 16,384 samples or more. In each channel, the worst 1,024 samples in a row within the last 2,048 and the first 1,024 have at most 3 dB more error than the worst that leave out the first 1,024 and the last 3,072. That has to come from a better join, and not only from a worse rest. The exception is a join that's within 0.1 dB of the finest that the codec can do.
- Any sound of that length gets more bits at its join if it has over 2.8 dB more error there, unless it's also over 3 dB louder there. The encoder compares it with no more than the first 65,536 samples. A shorter loop's join never gets more bits.
- A loop has from 1 to 2^32 - 1 samples in each channel, which is over a day at 48 kHz.
- The bit rate covers the whole file, header included. A loop of under a tenth of a second may use the bytes of a tenth.
- The bit rate is a ceiling. A simple sound may need less, and above about 90 kbit/s for each channel at 48 kHz, a higher rate adds little.
- A position outside the loop, even a negative one, wraps around it.
- A steady rumble isn't a sudden sound. Below about 500 Hz at 48 kHz, a sound has to jump by 15 dB to get short windows, where a higher one needs 8 dB.
- Digital silence in a channel stays silent, except within 2,047 samples of a sound in that channel.
- A sound that quantisation pushes past full scale clips.
- Changing the bands, the masking model or the quantiser needs a new format.
