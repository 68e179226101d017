# Notes

## Open questions
- SPEC.md gives no numbers. This package carries four streams in a frame of 128 bytes, and its
  tolerance is all that one stuffing slot can absorb, which is ±2096 ppm. Are those the right sizes?
- How soon must an alarm come? Here it comes when a line's buffer runs dry or overflows, so a clock
  that is barely outside the tolerance takes a long time to raise it. Its stream is intact till then.

## Rules that must always hold
1. A stream within the tolerance comes out bit for bit, with nothing added or lost, and no alarm.
2. One flipped flag out of three never changes a stuffing decision.
3. A stream outside the tolerance raises its own alarm, and no bit is dropped without one.
4. Whatever one stream does, it never disturbs the others.
5. It makes no difference how the link is cut into chunks.
6. The rate that the receiver measures is the rate that the line ran at.
7. Nothing that arrives on the link can crash the receiver or make its buffer grow.
