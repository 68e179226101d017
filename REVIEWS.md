# Reviews

## 2027-01-08, at ccca607
**No bug was found.**

### What was tried
All of it ran in optimized programs that import the package.
- Both ends were compared with a model in Python, written from README.md, on 6,000 random links. The
  lines were good, slow, fast, dead, ended and restarted. The links had flips, bursts, slips, repeated
  frames and bit offsets, and came in random chunks, with resets and reused receivers. Every frame,
  bit, report, count and rate agreed, including which frames "show just one flipped bit".
- The ticket's cases 1 to 5, the demo and the README's example give the stated answers, and
  slow/importer.sh passes.
- Clocks of ±2096 and ±2097 ppm ran for 672,000 frames. Stopped clocks and one of 2^31 - 1 ppm raise
  the right alarm, and don't disturb line 0.
- No hunt could be fooled by 300 links of text, idle patterns, repeated sync words or end marks, or
  another link carried as a stream.
- Time grows in line with size up to a link of 97 MB, in chunks of one byte, 147 bytes or all at once,
  whether it's clean, full of faked alarms, or noise. So it does for `push`, `extend` and printing.

### Gaps for the owner to decide
Each follows the ticket, README.md or NOTES.md, and each could hurt. "The link" is the ticket's: four
lines at 0 ppm with "Mr. Watson, come here. " 130 times. "The fast link" has line 1 at 3500 ppm, so
that it overflows once, and only frame 98 says so. Undamaged, it's too fast and has no rate. All the
readings are line 1's, unless another is named.

1. **A line that really overflowed can get a rate inside the tolerance.** In frame 98 of the fast link:
   - Flip bits 401 and 512. It reads 2054.5 ppm, with a doubtful "too fast". Bit 512 is only an
     outvoted flag of line 0, so on a link as noisy as the demo's, one data flip is enough.
   - Flip bits 261 and 517. It reads 2054.5 ppm, with no alarm and one damaged lane.
   - Flip bits 0 to 3, or lose the frame. It reads 2053.7 or 2054.1 ppm, with no alarm and one gap.
2. **Damage at or after a line's end still spoils its period's rate.** Flip bits 261 and 517 of the
   link's frame 100, which holds the end. The line is intact, but reads -6995.0 ppm, with a doubtful
   "too slow", and hasn't ended. Each such frame after the end lowers the rate again. If a faked "too
   fast" is in the same period, that's the alarm shown beside the low rate.
3. **Some doubtful "too fast" alarms still cost the rate,** though the ticket says that they shouldn't.
   Flip only bit 401 of the fast link's frame 98, which is NOTES.md's first question. It can also
   happen to a line that never overflowed, when several flips pass for one: flip bits 261, 517, 773,
   973 and 989 of the link's frame 50.
4. **Another link's frames pass with no report if their numbers fit.** Follow the link's frames 0 to
   49 with frames 50 onward of another simulation. The line has the other stream's bits, and has ended
   with no gap, damage or alarm. Four flips can pass too, such as bits 33, 49, 77 and 97 of frame 50.
5. **A short stream that's outside the tolerance raises no alarm.** With the link's text, 3300 ppm
   reads 2054.5, and -3400 ppm reads -2096.4. Nothing is lost, but the rate isn't the line's.
6. **A reset hides an earlier overflow, and keeps `has_ended`.** Reset after 100 frames of the fast
   link. At the finish the line has ended with no alarm, gap or damage, and has lost one bit.
7. **Two flips give an unused line bits and a rate.** End line 0 at the start, and flip bits 264 and
   520 of a frame. It delivers 239 bits and reads 2096.4 ppm, with no alarm and one damaged lane.
8. **Streams that spell the sync word can hold a hunt for as long as they do so.** Feed the four lines
   the bytes 7D, 3D, 58 and 9B before each of 50 frames, and drop the link's first byte. The line gets
   11,711 false bits in place of its 400, all reported as damaged.
