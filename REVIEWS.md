# Reviews

## 2027-01-08, at ccca607
**No bug was found.**

### What was tried
All of it ran in optimized programs that import the package.
- Both ends were compared with a model in Python, written from README.md, on 6,000 random links. The
  lines were good, slow, fast, dead, ended and restarted. The links had flips, bursts, slips, repeated
  frames and bit offsets, and came in random chunks, with resets and reused receivers. Every frame,
  bit, report, count and rate agreed, including which frames "show just one flipped bit".
- The ticket's cases 1 to 5, the demo and the README's example give the stated answers, and
  slow/importer.sh passes.
- Clocks of ±2096 and ±2097 ppm ran for 672,000 frames. Stopped clocks and one of 2^31 - 1 ppm raise
  the right alarm, and don't disturb line 0.
- No hunt could be fooled by 300 links of text, idle patterns, repeated sync words or end marks, or
  another link carried as a stream.
- Time grows in line with size up to a link of 97 MB, in chunks of one byte, 147 bytes or all at once,
  whether it's clean, full of faked alarms, or noise. So it does for `push`, `extend` and printing.

### Gaps for the owner to decide
Each follows the ticket, README.md or NOTES.md, and each could hurt. "The link" is the ticket's: four
lines at 0 ppm with "Mr. Watson, come here. " 130 times. "The fast link" has line 1 at 3500 ppm, so
that it overflows once, and only frame 98 says so. Undamaged, it's too fast and has no rate. All the
readings are line 1's, unless another is named.

1. **A line that really overflowed can get a rate inside the tolerance.** In frame 98 of the fast link:
   - Flip bits 401 and 512. It reads 2054.5 ppm, with a doubtful "too fast". Bit 512 is only an
     outvoted flag of line 0, so on a link as noisy as the demo's, one data flip is enough.
   - Flip bits 261 and 517. It reads 2054.5 ppm, with no alarm and one damaged lane.
   - Flip bits 0 to 3, or lose the frame. It reads 2053.7 or 2054.1 ppm, with no alarm and one gap.
2. **Damage at or after a line's end still spoils its period's rate.** Flip bits 261 and 517 of the
   link's frame 100, which holds the end. The line is intact, but reads -6995.0 ppm, with a doubtful
   "too slow", and hasn't ended. Each such frame after the end lowers the rate again. If a faked "too
   fast" is in the same period, that's the alarm shown beside the low rate.
3. **Some doubtful "too fast" alarms still cost the rate,** though the ticket says that they shouldn't.
   Flip only bit 401 of the fast link's frame 98, which is NOTES.md's first question. It can also
   happen to a line that never overflowed, when several flips pass for one: flip bits 261, 517, 773,
   973 and 989 of the link's frame 50.
4. **Another link's frames pass with no report if their numbers fit.** Follow the link's frames 0 to
   49 with frames 50 onward of another simulation. The line has the other stream's bits, and has ended
   with no gap, damage or alarm. Four flips can pass too, such as bits 33, 49, 77 and 97 of frame 50.
5. **A short stream that's outside the tolerance raises no alarm.** With the link's text, 3300 ppm
   reads 2054.5, and -3400 ppm reads -2096.4. Nothing is lost, but the rate isn't the line's.
6. **A reset hides an earlier overflow, and keeps `has_ended`.** Reset after 100 frames of the fast
   link. At the finish the line has ended with no alarm, gap or damage, and has lost one bit.
7. **Two flips give an unused line bits and a rate.** End line 0 at the start, and flip bits 264 and
   520 of a frame. It delivers 239 bits and reads 2096.4 ppm, with no alarm and one damaged lane.
8. **Streams that spell the sync word can hold a hunt for as long as they do so.** Feed the four lines
   the bytes 7D, 3D, 58 and 9B before each of 50 frames, and drop the link's first byte. The line gets
   11,711 false bits in place of its 400, all reported as damaged.

## 2027-01-08, at 850baa7
**One bug was found.** The review above checked the program against a model of README.md. This one
checked it against the bits that were fed and the clocks that fed them.

### Bug: a line that's ended and started again reads a wrong rate, however long the period
**Input.** Use one multiplexer and one receiver, on an undamaged link with no reset. End lines 0, 2
and 3. Line 1 has a steady clock of +2000 ppm, so that floor(238.977 (f + 1)) - floor(238.977 f) bits
are due before frame f. That's always 238 or 239. It sends a message of 7,360 bits, which is
"Mr. Watson, come here. " 40 times:
1. Before each frame, feed it the bits that are due, with no reserve.
2. Call `end(1)` as its last bits are fed, and send frames until `has_sent_end(1)`.

Do that 100 times, which takes 3,100 frames, and finish.

**The right answer** is +2000 ppm, to within 90. NOTES.md lets an ended line start again, and its rule
6 says that the measured rate is the one that the line ran at. It allows a period to be off by "at most
64 bits", with or without a reserve. The line was fed 716,929 bits in the 3,000 frames that count.

**The program reads -2096.4 ppm,** from 714,000 bits, which is 2,929 too few. Nothing warns of it: the
stream is intact and has ended, with no alarm, gap or damage. Other lines that start again do this too:

| Clock, in ppm | Messages | Bits in each | Reserve fed before each | Reads | 64 bits would allow |
|-|-|-|-|-|-|
| 0 | 3 | 23,920 | no | -1341.7 | ±894.5 |
| 0 | 1,000 | 23,920 | no | -1341.7 | ±2.7 |
| 2000 | 1,000 | 23,920 | no | 658.3 | ±2.7 |
| 2000 | 1,000 | 23,920 | its first 32 bits | 1959.0 | ±2.7 |

### What else was tried
- One link ran for over 2^32 frames, past the wrap of the number, at -2096, -35, 0 and 2096 ppm. The
  streams and rates were right, with no jump, and a flip after the wrap was reported.
- Runs of 1 to 1,300 bits, from every bit of a frame, were lost, repeated, inverted, or replaced by
  zeros, ones or 0101. That's 18 million links. By following the reports, each unreported bit was
  matched with the one that was fed. Only 16 links failed, as gap 16 says, and every hunt ended.
- With unused, dead, idle and text lines in every mix, no join at any bit of a link's first 98 frames
  met two false sync words in a row, even allowing three wrong bits.
- Each steady clock from -2096 to 2096 ppm, with random resets, was counted to within a bit a period.
- Copying a receiver partway through a frame, and extending a `Bits` with itself, both work. A `--dev`
  build gives the same answers to the short cases here, and `stet release` passes.

### More gaps for the owner to decide
"The link" is as above, and the readings are line 1's unless another is named.

9. **A good line that's fed in blocks loses bits.** Feed the link's text at 0 ppm, after its reserve,
   whenever 256 bits are due, which is one E1 frame. It loses 1,140 bits and is too fast. Blocks of
   128 lose 580, and blocks of 64 are too slow. With no reserve, even single bytes are too slow.
10. **A reused receiver takes an empty recording for a whole one.** Hear and finish the link, and then
    do so with no bytes. The line gives no bits, and has ended at 0.0 ppm with no gap, alarm or damage.
11. **One flip can hide the loss of half a link.** Remove frames 50 to 99, and flip bit 1024 of frame
    100. The line has ended with no gap and 11,925 bits missing, and only its last 70 are reported. Two
    flips hide a cut in the same way: flip bits 265 and 521 of frame 49, and drop the frames after it.
12. **Flips that are harmless in step can stop a hunt from ever ending.** Flip bit 0 of each even
    frame, and all 23,920 bits come. Remove byte 1,450 too, and only 2,385 do, with one gap.
13. **A frame's number can pass for the sync word.** End all four lines, and join at byte 128 of frame
    503,107,350, which is 16 hours in. The unused line gets 2,151 false bits in nine damaged lanes, and
    reads 2096.4 ppm. The gap comes only after those. NOTES.md says that such a hunt starts "a frame
    later", and README.md names only the streams as a cause.
14. **Lost frames and bursts still skew a rate.** Lose frames 5, 15 and so on to 95, and 0 ppm reads
    -232.9. Have the line carry zeros and flip bits 260 to 523 of frame 50, and it reads -5283.0, with a
    doubtful "too slow".
15. **Two flips make a dead line's alarm doubtful.** Stop its clock, send 200 frames, and flip bits 265
    and 521 of frame 50. It shows a doubtful "too fast", though 199 undamaged lanes said "too slow".
16. **A run of ones can raise an alarm that isn't doubtful.** Have line 0 carry zeros at 0 ppm, and set
    bits 181 to 824 of frame 2. Line 0 has wrong bits and an alarm, with no report. That's well within
    README.md's odds: 16 lanes passed their check, and 19 million were caught.
