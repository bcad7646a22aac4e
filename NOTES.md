# Notes

## Open questions
- The spec doesn't say what a recording is. Here it's 16-bit samples, mono or stereo, at any sample rate.
- The spec doesn't size its "small rounding error". Here it's one step of a 16-bit sample.

## Rules that must always hold
1. With quantisation bypassed, I get my sound back to within one step, across every window switch and the join.
2. Every pass through a loop has exactly as many samples as I encoded, whatever that number is.
3. I hear the same samples at the same place in the loop, on every pass and wherever I started.
4. I can't hear the join: it's coded as well as any other place in the loop.
5. A truncated or damaged file is refused when I open it, and never crashes my game.
6. Playing never allocates.
7. A file is never larger than the bit rate that I asked for allows.
