# Notes

## Open questions
None.

## Rules that must always hold
1. A stream within the tolerance comes out bit for bit, with nothing added or lost, and no alarm.
   So does a slow one, apart from its alarm. Either can end on any bit.
2. One flipped flag out of three never changes a stuffing decision.
3. A stream outside the tolerance raises its own alarm, and no bit is dropped without one.
4. Whatever one stream does, it never disturbs the others.
5. It makes no difference how the link is cut into chunks.
6. The rate that the receiver measures is the rate that the line ran at.
7. Nothing that arrives on the link can crash the receiver or make its buffer grow.
8. While the receiver is in step, one flipped bit in a frame changes at most one bit of one stream,
   and no length, alarm or rate.

## Other rules
- An alarm stays in a reading until the readings are reset. If a line had both, `:too_fast` is shown.
- A line that overflowed has no measured rate for that period, since its dropped bits aren't counted.
- A rate is the mean over the period. It can be off by the change in the line's buffer, which is at
  most 32 bits, and a bit or two for a steady clock that started with its reserve.
- A line that's never fed or ended counts as too slow. Feeding one that has ended starts it again.
- The receiver accepts a sync word with up to three wrong bits. With more, it counts a gap on every
  line, and hunts for two exact sync words a frame apart. So a lone frame after a gap isn't delivered.
- Joining a link partway through a frame counts as a gap.
- A frame in which the link gains or loses bits is delivered damaged. The gap is counted as soon as
  the 32 bits after it have arrived.
- A partial lane whose end mark can't be found counts as empty. That takes at least two flipped bits.
