# The file format

Numbers are little-endian, and lengths count the samples of one channel.

There are three formats. `AMB2` lets a frame have a boost, which gives it more bits than its
neighbours, and `AMB3` adds pans and trims. A file is written in the earliest that can hold it.
Any of them can be put inside a named file, which the last section describes.

| Offset | Bytes | Field |
|-|-|-|
| 0 | 4 | `AMB1`, `AMB2` or `AMB3` |
| 4 | 4 | CRC-32 of everything after this field. In `AMB2` every bit is inverted, and in `AMB3` it's xored with 0x33333333, so that one changed byte can't turn one format into another |
| 8 | 8 | The file's size |
| 16 | 4 | The loop's length, from 1 |
| 20 | 4 | Sample rate, from 1 |
| 24 | 2 | Cutoff, signed, from -4096 to 4096. Bands of lower priority get no bits |
| 26 | 1 | Channels, 1 or 2. But `AMB3` is always stereo, and has its trims here |
| 27 | | The index |
| | | The frames, in order, with nothing between or after them |

A trim is from -11 to 4, and is stored with 11 added. The left's has the low four bits. It
multiplies all of its side's coefficients by 2^(trim / 16), once they're left and right again. In
the other formats, both are 0.

A loop has one frame for each 1,024 samples, rounded up. The last two frames share what's left
evenly, and the last one gets the odd sample.

The index has a record for each group of 32 frames: 8 bytes for the offset of the group's first
frame, and then 2 bytes for each of its frames. Their low 12 bits are the frame's size, and their
high 4 are its boost. In `AMB1`, a boost other than 0 is refused.

A frame's cutoff is the header's, less 64 for each step that its boost gives, but no lower than
-4096. A step is 3 dB.

| Boost | 0 | 1 | 2 | 3 | 4 | 5 | 6 | 7 | 8 | 9 | 10 | 11 | 12 | 13 | 14 | 15 |
|-|-|-|-|-|-|-|-|-|-|-|-|-|-|-|-|-|
| Steps | 0 | 1 | 2 | 3 | 4 | 6 | 8 | 10 | 13 | 16 | 20 | 25 | 31 | 38 | 45 | 53 |

## A frame

Bits are packed lowest first, and padded with zeros to a whole byte.

1. One bit for the window: 0 for one long block, or 1 for eight short ones.
2. In stereo, one bit that's 1 if the channels are coupled.
3. If they are, there may be seven zeros and then pans. No energy starts with so many zeros, and
   only `AMB3` allows them.
4. For each block, and within it for each channel:
   1. Each band's energy, from 0 for silence to 43, in steps of 3 dB. It's stored as a change from
      the band below, or after the first block from the same band of the latest block that had it,
      or from 0 if none did. The changes 0, 1, -1, 2… are numbered from 1, and written in Elias's
      gamma code.
   2. For each band that isn't silent: its fine energy, its share of noise, and its shape's index.

The widths of those three fields aren't stored. They follow from the energies and the frame's
cutoff, by codec/masking.stet and codec/quantiser.stet, and may all be zero. The bands are in
codec/bands.stet.

A block is refused if 2^energy, summed over its bands and channels, is more than 2^43.

### Pans

A coupled frame's channels are c × left + s × right and s × left - c × right, where c² + s² = 1.
Each band has a pan from -31 to 31, which is the same in every block, and (s / c)² is 1.25 to the
power of that. But at -31 s is 0, and at 31 c is. codec/stereo.stet has the rounding.

Every pan starts as 0, which gives (left + right) / √2 and (left - right) / √2. Then there are pairs
of numbers, each coded as a change of energy is. The first is how many bands to go up, starting from
just below the first band. The second is added to the pan of that band and all above it. A first
number of 0 ends the list. One that's negative or goes past the 42nd band is refused, and so is a
pan that's out of range.

## A named file

| Offset | Bytes | Field |
|-|-|-|
| 0 | 4 | `AMBN` |
| 4 | 4 | CRC-32 of everything after this field, xored with 0x55555555, so that one changed byte can't turn it into another format |
| 8 | 8 | The file's size |
| 16 | 1 | The name's size, from 1 |
| 17 | | The name, in UTF-8 |
| | | The whole of an `AMB1`, `AMB2` or `AMB3` file, unchanged |

The inner file's offsets count from its own start. Its checksum seeds the noise in its frames, and
the outer one doesn't, so a name never changes the sound. A file with the empty name is just the
inner file.
