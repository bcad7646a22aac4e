# Notes

## Rules that must always hold
1. With quantisation bypassed, I get my sound back to within one step, across every window switch and the join.
2. Every pass through a loop has exactly as many samples as I encoded, and the same sample at each place, wherever I started.
3. I can't hear the join: it's coded as well as any other place in the loop, as far as rule 4 allows.
4. Making the join better never ruins the rest of the loop.
5. A steady sound stays on the side where I put it. If my bit rate is too low for that, the sound is refused.
6. Apart from what its name adds, a file is never larger than the bit rate that I asked for allows.
7. A truncated or damaged file is refused when I open it, even if the damage is in its name, and never crashes my game.
8. A file that I saved earlier sounds exactly as it did, even after I name it. So changing the bands, the masking model or the quantiser needs a new format.
9. A file gives back exactly the name that it was last given, and taking the name off gives back the unnamed file, byte for byte.
10. Playing never allocates, and nor does starting, fading, stopping or mixing a layer.
11. The same requests at the same output samples give the same mix, however I cut it into buffers.
12. A converted loop never drifts, and I can't hear its join.
13. A game that adds the package as README.md says can build with it, and README.md's examples work there as shown.

## Other rules
These are the ones that neither SPEC.md nor README.md gives.

### Encoding and playing
- A recording may have any sample rate. It has from 1 to 2^32 - 1 samples in each channel, which is over a day at 48 kHz.
- The bit rate covers the whole of an encoded file, header included. It's a ceiling: a simple sound may need less, and above about 90 kbit/s for each channel at 48 kHz, a higher rate adds little.
- A position outside the loop, even a negative one, wraps around it.
- A steady rumble isn't a sudden sound. Below about 500 Hz at 48 kHz, a sound has to jump by 15 dB to get short windows, where a higher one needs 8 dB.
- Digital silence in a channel stays silent, except within 2,047 samples of a sound in that channel.
- A sound that quantisation pushes past full scale clips.
- A stereo side that would be over 0.75 dB too loud or too quiet over the whole loop is turned down or up, by as little as brings it within that. It's never turned up by more than 1.5 dB, or down by more than 4.1.

### The join
- Rule 3 is measured on steady tones, with or without overtones. In each channel, it compares the worst 1,024 samples in a row within the last 2,048 and the first 1,024 with the worst that leave out the first 1,024 and the last 3,072. It has to be met by a better join, and not only by a worse rest.
- A join counts as the finest that the codec can do if it's within 0.1 dB of that, or misses that only by the chance of the filled-in noise.
- A join gets more bits if it has over 2.8 dB more error than the rest, of which the encoder plays no more than the first 65,536 samples. It gets none in a loop of under 6,144 samples, or if the sound is over 3 dB louder there, or 15 dB in a loop of under 16,384.
- For rule 4, a loop of over 65,536 samples is judged on its join and 16 evenly spread pieces. Where rules 3 and 4 can't both be kept, the file has the best join that the encoder found within rule 4.

### Mixing
- Each side of the mix is the sum of every layer's sample times its level, over 65,536, rounded to the nearest with halves going up. Only that is clipped. A converted sample is a whole number, and may be past full scale.
- The k-th of a fade's n samples has the square root of (a² × (n − k) + b² × k) / n, rounded down. A new fade starts from the levels of the last sample that was mixed, or from those of a later start or jump.
- A second stop replaces the first.
- A layer at level 0 stays, and keeps moving.
- A handle works in a copy of its mixer too.
- Output sample j of a layer lies at its start plus j × the clip's rate / the mixer's rate, and depends only on the clip, the mixer's rate and that place.
- Rule 12 is measured against an ideal conversion of what the clip decodes to. README.md's 60 dB apply to a loud tone that's below 0.4 of the lower rate, or above 0.6 of the mixer's rate. Noise that the codec has left below half of the lower rate isn't part of a tone that has to be removed.
