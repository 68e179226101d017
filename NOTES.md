# Notes
README.md explains the terms that are used here.

## Rules that must always hold
1. A stream within the tolerance comes out bit for bit, with nothing added or lost, and no alarm. If
   it starts with its reserve, that holds even when it jitters by up to 16 bits either way. A slow
   stream comes out bit for bit too, but with its alarm. Either can end on any bit.
2. A stream outside the tolerance raises its own alarm, and no bit is dropped without one. On an
   undamaged link, a line that's too fast has no rate.
3. Whatever one stream does, it never disturbs the others.
4. It makes no difference how the link is cut into chunks.
5. Nothing that arrives on the link can crash the receiver or make its buffer grow.
6. On one link that's heard from its start, with no harm but at most one flip in each frame, any rate
   that's given is the one that the line ran at. It's within 64 bits, over its period, of what the
   line was fed for the frames counted, however often the line is ended and started again.
7. On a link that's only cut short, a line that has ended and isn't too fast has come out whole, up
   to that end.
8. An undamaged link that's heard from its start gives no report, whatever the lines do.
9. One flipped copy of a flag out of three never changes a stuffing decision, and copies that lose
   their vote are never damage by themselves.
10. While the receiver is in step, one flipped bit in a frame changes at most one bit of one stream,
    and no length, alarm or rate.
11. If a frame has at most two flipped bits, or flips only within 32 bits in a row, its number is
    never misread, and each lane delivered from it has just the bits and alarm that were sent, or is
    reported as damaged.
12. A lane or a number that's replaced by random bits passes its check at most once in 10,000 tries.
13. However many copies of a good line's alarm flag are flipped, in any of the frames that it
    filled, its rate is just what it would be without those flips.
14. A suspect lane never replaces an alarm that isn't doubtful, or makes it doubtful. If it's read
    with fewer than 238 bits, it adds nothing to a period's frames, bits or stuffed frames.
15. A receiver that's in step counts a gap as soon as it has heard a bad sync word, delivers a frame
    whose number jumps, or is finished anywhere but at the end of a frame, and only then.
16. A frame that's followed by a bad sync word gives no bits, and changes no alarm or rate.
17. Whole frames that are lost or repeated between two undamaged ones are reported, with the right
    position and count.

## Other rules
- On rule 6's links, a rate is off by the change in the line's buffer, which is only a bit or two for
  a steady clock within the tolerance that started with its reserve.
- `stuffed_frames` has each counted frame whose slot carried no data, including those of a slow line.
- A line that's never fed or ended counts as too slow.
- Feeding a line no bits, or feeding another line, neither starts it again nor changes its
  `has_sent_end`.
- A lone frame after a bad sync word isn't delivered, since a hunt needs two sync words.
- A hunt starts at the bad sync word. So a gain of bits costs the frame that it's in, and a loss costs
  the next one too. A sync word with four wrong bits costs the frames on both sides of it.
- A frame counts in the period in which it's delivered.
- A partial lane whose end mark can't be found counts as empty. That takes at least two flipped bits.
- A flip that changes no bit of a stream is still damage if it's in filler, an end mark, the zeros
  after one, or a check. One in a sync word that passes isn't.
- A frame shows just one flipped bit if flipping one back would leave its sync word exact, its flags
  agreed and all five checks right.
- `fast_frames` and `slow_frames` include the damaged and suspect lanes that raised those alarms.
- A finish delivers the frame that's held if it's whole and has fewer than 8 bits after it. During a
  hunt, it delivers and counts nothing.
- Each report comes once, from the call that delivers its frame, with a jump before any damage.
- A jump's size is its frame's number less the expected one, modulo 2^32, from -2^31 to 2^31 - 1.
  `skipped_frames` stops at the largest `Int`.
- A jump in the frame that ends a hunt counts no second gap. If that frame's number is damaged, the
  jump that shows later does.
- Frames that the receiver drops itself, at a slip or in a hunt, count as skipped at the next jump.
