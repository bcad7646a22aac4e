# Notes

## Open questions
- Should a stereo sound be refused rather than lose its place? Keeping bands on their sides takes a few bits, so some stereo sounds need up to about 3 kbit/s more than they did. About 1 in 300 drawn hisses with tones, in loops of under 8,000 samples, is refused at its drawn rate of 12 kbit/s or a little more. Today the answer is yes.

## Rules that must always hold
1. With quantisation bypassed, I get my sound back to within one step, across every window switch and the join.
2. Every pass through a loop has exactly as many samples as I encoded, whatever that number is.
3. I hear the same samples at the same place in the loop, on every pass and wherever I started.
4. I can't hear the join: it's coded as well as any other place in the loop, as far as rule 15 allows.
5. A truncated or damaged file is refused when I open it, and never crashes my game.
6. Playing never allocates.
7. Apart from what its name adds, a file is never larger than the bit rate that I asked for allows.
8. A file that I saved earlier sounds exactly as it did, even after I name it.
9. The same requests at the same output samples give the same mix, however I cut it into buffers.
10. Starting, fading, stopping and mixing never allocate.
11. A converted loop never drifts, and I can't hear its join.
12. A game that adds the package as README.md says can build with it, and README.md's examples work there as shown.
13. A file gives back exactly the name that it was last given.
14. Taking the name off gives back the file from before it was named, byte for byte.
15. Making the join better never ruins the rest of the loop.
16. A steady sound stays on the side where I put it.

## Other rules
- A recording is 16-bit samples, mono or stereo, at any sample rate.
- Rule 4 is measured on steady tones, with or without overtones, in loops of 6,144 samples or more. In each channel, the worst 1,024 samples in a row within the last 2,048 and the first 1,024 have at most 3 dB more error than the worst that leave out the first 1,024 and the last 3,072. That has to come from a better join, and not only from a worse rest. The exception is a join that's within 0.1 dB of the finest that the codec can do, or that misses that only by the chance of the filled-in noise.
- Any sound of that length gets more bits at its join if it has over 2.8 dB more error there, unless it's also over 3 dB louder there, or 15 dB in a loop of under 16,384 samples. The encoder compares it with no more than the first 65,536 samples. The join of a loop of under 6,144 samples never gets more bits.
- Rule 15 means that extra bits at the join add at most 3 dB to either channel's error over the whole loop, compared with giving it none. A loop of over 65,536 samples is judged on its join and 16 pieces that are spread evenly over it. Where rules 4 and 15 can't both be kept, the file has the best join that the encoder found within this limit.
- Rule 16 is measured on a steady hiss, with or without a tone, at 48 kHz and 12 kbit/s or more. Each side comes back within 1 dB of its recorded power. A panned sound isn't spread out to get there, and equal sides stay equal, sample for sample.
- A stereo side that would be over 0.75 dB too loud or too quiet over the whole loop is turned down or up, by as little as brings it within that. It's never turned up by more than 1.5 dB, or down by more than 4.1.
- A loop has from 1 to 2^32 - 1 samples in each channel, which is over a day at 48 kHz.
- The bit rate covers the whole of an encoded file, header included. A name doesn't count, and may add its own bytes and at most 32 more. A loop of under a tenth of a second may use the bytes of a tenth.
- The bit rate is a ceiling. A simple sound may need less, and above about 90 kbit/s for each channel at 48 kHz, a higher rate adds little.
- Any sound may be refused at a low bit rate, and the refusal asks for the least rate that fits, with a warning that this may give only noise. But at 48 kHz, a steady sawtooth or square wave of 50 to 240 Hz, in a loop of 16,384 samples or more, is accepted at 16 kbit/s. At 32, its error is at least 12 dB below it.
- A position outside the loop, even a negative one, wraps around it.
- A steady rumble isn't a sudden sound. Below about 500 Hz at 48 kHz, a sound has to jump by 15 dB to get short windows, where a higher one needs 8 dB.
- Digital silence in a channel stays silent, except within 2,047 samples of a sound in that channel.
- A sound that quantisation pushes past full scale clips.
- Changing the bands, the masking model or the quantiser needs a new format.
- A name is any text of up to 255 bytes in UTF-8, and nothing is trimmed. A file with no name gives the empty one, and reading a name never allocates.
- Naming works on a file of any format, and returns a new one. It replaces any name as if that had never been given, and the empty name takes it off.
- Naming refuses bytes that wouldn't open, for the same reason as opening gives, whatever the name. Otherwise it refuses a longer name, with a failure of another type.
- Rule 5 covers a file's name too.
- A mixer has a rate from 8,000 to 192,000, and up to 16 layers. It refuses a seventeenth, and a clip whose rate is outside that range. If both apply, the refusal names the rate. A refusal changes nothing. Every request takes effect at the next output sample.
- Each side of the mix is the sum of every layer's sample times its level, over 65,536, rounded to the nearest with halves going up. Only that is clipped. A converted sample is a whole number, and may be past full scale.
- The k-th of a fade's n samples has the square root of (a² × (n − k) + b² × k) / n, rounded down. A new fade starts from the levels of the last sample that was mixed, or from those of a later start or jump.
- A stopped layer is gone after its fade's last sample, unless a fade calls that off. A second stop replaces the first. A layer at level 0 stays, keeps moving, and costs next to no time.
- A handle does nothing once its layer has gone. It's only for the mixer that gave it, or a copy of that.
- Output sample j of a layer lies at its start plus j × the clip's rate / the mixer's rate, and depends only on the clip, the mixer's rate and that place.
- Rule 11 is measured against an ideal conversion of what the clip decodes to, in every 1,024 output samples in a row. A loud tone below 0.4 of the lower rate has an error at least 60 dB below it, and one above 0.6 of the mixer's rate comes out at least 60 dB down.
- Those 60 dB are about conversion, and not about noise that the codec has already added. Where it has left more noise than that near half of the lower rate, the error need only be less than that noise. Noise that it has left below that limit isn't part of a tone that has to be removed.
