# Notes

## Open questions
- SPEC.md gives no numbers. This package carries four streams in a frame of 128 bytes, and its
  tolerance is all that one stuffing slot can absorb, which is ±2096 ppm. Are those the right sizes?
- How soon must an alarm come? Here it comes when a line's buffer runs dry or overflows, so a clock
  that is barely outside the tolerance takes a long time to raise it: about 120,000 frames at
  2097 ppm, against 75 at 3000 ppm. Its stream is intact till then.
- Should the receiver notice more damage than SPEC.md asks? Frames have no number or checksum, so it
  can't tell if the link loses an exact number of whole frames, or if two copies of a flag flip.

## Rules that must always hold
1. A stream within the tolerance comes out bit for bit, with nothing added or lost, and no alarm.
2. One flipped flag out of three never changes a stuffing decision.
3. A stream outside the tolerance raises its own alarm, and no bit is dropped without one.
4. Whatever one stream does, it never disturbs the others.
5. It makes no difference how the link is cut into chunks.
6. The rate that the receiver measures is the rate that the line ran at.
7. Nothing that arrives on the link can crash the receiver or make its buffer grow.

## Other rules
- An alarm stays in a reading until the readings are reset. If a line had both, `:too_fast` is shown.
- A line that overflowed has no measured rate for that period, since its dropped bits aren't counted.
- A rate is the mean over the period. It can be off by the change in the line's buffer, which is at
  most 32 bits, and a bit or two for a steady clock that started with its reserve.
- A line that's never fed or ended counts as too slow. Feeding one that has ended starts it again.
- The receiver accepts a sync word with up to three wrong bits. With more, it counts a gap on every
  line, and hunts for two exact sync words a frame apart. So a lone frame after a gap isn't delivered.
- Joining a link partway through a frame counts as a gap.
- A frame in which the link gains or loses bits is delivered damaged, and the gap follows it.
- The end mark of a partial lane has only one copy, so damage there can change that lane's length.
