# Notes

## Rules that must always hold
1. A stream within the tolerance comes out bit for bit, with nothing added or lost, and no alarm.
   So does a slow one, apart from its alarm. Either can end on any bit.
2. One flipped flag out of three never changes a stuffing decision.
3. A stream outside the tolerance raises its own alarm, and no bit is dropped without one.
4. Whatever one stream does, it never disturbs the others.
5. It makes no difference how the link is cut into chunks.
6. On one link that's heard from its start, with no harm but at most one flip in each frame, the rate
   that the receiver measures is the rate that the line ran at, as closely as rule 20 says.
7. Nothing that arrives on the link can crash the receiver or make its buffer grow.
8. While the receiver is in step, one flipped bit in a frame changes at most one bit of one stream,
   and no length, alarm or rate.
9. A receiver that's in step counts a gap as soon as it has heard a bad sync word, delivers a frame
   whose number jumps, or is finished anywhere but at the end of a frame, and only then.
10. A frame that's followed by a bad sync word gives no bits, and changes no alarm or rate.
11. On a link that's only cut short, a line that has ended and isn't too fast has come out whole, up
    to that end.
12. A good line that starts with its reserve, and jitters by up to 16 bits either way, comes out bit
    for bit, with no alarm.
13. If a frame has at most two flipped bits, or flips only within 32 bits in a row, its number is
    never misread, and each lane delivered from it has just the bits and alarm that were sent, or is
    reported as damaged.
14. Whole frames that are lost or repeated between two undamaged ones are reported, with the right
    position and count.
15. An undamaged link that's heard from its start gives no report, whatever the lines do.
16. Flags that lose their vote are never damage by themselves.
17. A lane or a number that's replaced by random bits passes its check at most once in 10,000 tries.
18. However many copies of a good line's alarm flag are flipped, in any of the frames that it
    filled, its rate is just what it would be without those flips.
19. On an undamaged link, a line that's too fast has no rate.
20. On one link that's heard from its start, with no harm but at most one flip in each frame, any
    rate that's given is within 64 bits, over its period, of what the line was fed for the frames
    counted, however often it's ended and started again.
21. A suspect lane never replaces an alarm that isn't doubtful, or makes it doubtful.
22. A suspect lane that's read with fewer than 238 bits adds nothing to a period's frames, bits or
    stuffed frames.

## Other rules
- An alarm stays in a reading until the readings are reset.
- A rate is the mean over the period. On rule 6's links, it's off by the change in the line's buffer,
  which is only a bit or two for a steady clock within the tolerance that started with its reserve.
- `stuffed_frames` has each counted frame whose slot carried no data, including those of a slow line.
- A line that's never fed or ended counts as too slow. Feeding one that has ended starts it again.
  Feeding it no bits, or feeding another line, changes neither that nor `has_sent_end`.
- The receiver accepts a sync word with up to three wrong bits. With more, it counts a gap on every
  line, and hunts for two exact sync words a frame apart. So a lone frame after a gap isn't delivered.
- Joining a link partway through a frame counts as a gap. About once in a million joins, the first
  bits pass for a sync word. The gap and the hunt then wait for as long as that place in each frame
  passes too, and each further pass delivers a false frame, which is reported as damaged. The frames'
  numbers can give about ten of those in a row, even with all four lines unused, and streams any number.
- The hunt starts at the bad sync word. So a gain costs the frame that it's in, and a loss costs the
  next one too. A sync word with four wrong bits costs the frames on both sides of it.
- A frame counts in the period of measurement in which it's delivered.
- A partial lane whose end mark can't be found counts as empty. That takes at least two flipped bits.
- A flip that changes no bit of a stream is still damage if it's in filler, an end mark, the zeros
  after one, or a check. One in a sync word that passes isn't.
- A frame whose number is damaged moves the expected number on by one. If it ends a hunt, the jump
  that shows later counts a second gap.
- Frames that the receiver drops itself, at a slip or in a hunt, count as skipped at the next jump.
