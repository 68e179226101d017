# clockmux
Carries four bit streams with slightly different clocks on one link, by bit stuffing, as telephone
multiplexers do. Each clock may be up to 2096 ppm from nominal. The receiver takes the link in chunks
of any size, finds the frames at any bit, and returns each stream with its measured rate and alarm. It also says where the link damaged a stream.

Add it to a project with `stet add PATH/TO/THIS/FOLDER telecom/clockmux`.

```stet
import telecom/clockmux { Bits, Receiver, Report, Simulation, Source }

fn main() {
  message = Bits.from_bytes("Mr. Watson, come here. ".repeat(100_000))
  var simulation = Simulation([
    Source { bits: message, offset_ppm: -2000 },
    Source { bits: message, offset_ppm: 30 },
    Source { bits: message, offset_ppm: 1200 },
    Source { bits: message, offset_ppm: 5000 },
  ])

  var link = List<u8>(), receiver = Receiver()
  while not simulation.is_finished() { link.extend(simulation.next_frame()) }
  link[7250] ^= 0x40  // The link flips one bit.

  var streams = [Bits(); 4], reports = [List<Report>(); 4]
  receiver.receive_and_report(link, edit streams, edit reports)
  receiver.finish_and_report(edit streams, edit reports)  // The last frame needs this.

  for line, stream in streams {
    for report in reports[line] {
      Console.print(match report {
        :jump(jump) => "line {line}: a jump of {jump.frames} frames at bit {jump.position}"
        :damage(damage) => "line {line}: don't trust {damage.bits} bits from bit {damage.position}"
      })
    }

    reading = receiver.reading(line)
    if reading.gaps > 0 {
      Console.print("line {line}: the link lost or repeated frames")
    } else if reading.alarm() is some(alarm) {
      Console.print("line {line}: {alarm.name}, doubtful: {reading.is_alarm_doubtful()}")
    } else if reading.damaged_lanes > 0 {
      Console.print("line {line}: the link damaged it")
    } else if not reading.has_ended {
      Console.print("line {line}: the link was cut short")
    } else if reading.offset_ppm() is some(ppm) {
      Console.print("line {line}: {ppm.round()} ppm, intact: {stream == message}")
    }
  }
}
```
```text
line 0: -2000 ppm, intact: true
line 1: don't trust 238 bits from bit 11925
line 1: the link damaged it
line 2: 1200 ppm, intact: true
line 3: too_fast, doubtful: false
```
**The last frame needs `finish`.** The receiver holds each frame until the sync word after it has
passed, and none comes after the last.

The demo adds outvoted flags, small chunks, and a line that keeps its rate through a doubtful alarm:
`stet build demo/main.stet -o tmp/demo && tmp/demo`.

## Calls
| Call | What it does |
|-|-|
| `Simulation(sources)` | Runs four clocks and a multiplexer. It has `next_frame()`, `set_offset(line, ppm)` and `is_finished()`, which is true once every line's end has been sent. |
| `Multiplexer()` | For clocks of your own. `feed(line, bits)` or `feed_range(line, bits, from, to)` gives it what has arrived, and `next_frame()` is one tick of the link. |
| `mux.end(line)` | Says that a line is finished or unused, so that it raises no alarm. Go on sending until `has_sent_end(line)`, which can take a frame longer than its `level(line)` takes to reach 0. |
| `receiver.receive(chunk)` | Returns each line's new `bits`, the `reports` that came with them, and its `reading` so far. |
| `receiver.receive_into(chunk, edit streams)` | Appends to your own four `Bits`, which is faster, and gives no reports. `reading(line)` has the rest. |
| `receiver.receive_and_report(chunk, edit streams, edit reports)` | The same, and also appends to your own four `List<Report>`. |
| `receiver.finish()` | Says that no more is coming, and returns the last frame's bits and reports. `finish_into(edit streams)` and `finish_and_report(edit streams, edit reports)` append instead. The receiver then listens as a new one does, but keeps its readings. |
| `receiver.reset_readings()` | Starts a new period of measurement, and clears the alarms and counts. It leaves `has_ended`, positions and the expected number as they are. |
| `Reading` | Has `alarm()`, `is_alarm_doubtful()`, `offset_ppm()`, `bits_per_frame()`, `bits_per_second(link_rate)`, `has_ended`, `has_restarted`, and counts such as `gaps`, `skipped_frames`, `damaged_lanes` and `outvoted_flags`. |
| `Report` | Is `:jump(Jump { position, frames })` or `:damage(Damage { position, bits })`. |
| `Bits` | A string of bits, with `from_bytes`, `to_bytes`, `get`, `push`, `extend`, `clear` and `size`. |

## The frame
A frame is 144 bytes, each sent most significant bit first:

| Bytes | What they hold |
|-|-|
| 0 to 127 | The four lanes. |
| 128 to 131 | The frame's number, **low byte first**. A multiplexer counts from 0, modulo 2^32. |
| 132 to 135 | The number's check, high byte first. |
| 136 to 143 | The checks of lanes 0 to 3, two bytes each, high byte first. |

The first 128 bytes take one bit from each lane in turn, and a lane is four rows of 64 bits:

    row 0:  8 sync bits, 56 data bits
    row 1:  S A P, 61 data bits
    row 2:  S A P, 61 data bits
    row 3:  S A P, 60 data bits, the stuffing slot

Together the sync bits spell `1ACFFC1D`. Each flag has three copies, 256 bits apart on the link, and
the receiver takes a vote. S says that the slot is filler, so a lane carries 238 or 239 bits, and the
nominal rate is 238.5. For lines of 2.048 Mbit/s, that makes a link of 9.892 Mbit/s. A is the line's
alarm. P says that the line ran dry or ended, so that the lane is partial: it carries 0 to 237 bits.

The data of a partial lane is followed by the end mark `10111`, and then by zeros. Such a lane has no
stuffing to announce, so a mark that runs past the slot goes on in the three places of S. The receiver
looks for the last five bits that spell the mark with at most one of them wrong. Any five that start
later differ from it in three places or more, so one flipped bit can't move it.

The number's check is the CRC-32/MPEG-2 of bytes 128 to 131, with the polynomial `04C11DB7`. A lane's
is the CRC-16/IBM-3740, with the polynomial `1021`, of these 256 bits:

    the 238 data places and the slot, whatever they hold; S of rows 1, 2 and 3; A; P; 12 zeros

For those five flag bits, the receiver uses what a sender would set for the size and alarm that it
has read. Both CRCs take the most significant bit first, start from all ones, and aren't inverted at
the end. So bytes 128 to 135 of frame 1 are `01000000 1B6947CC`.

Each line has a buffer of 303 bits, and its slot carries data if that leaves at least 32 there. Feed a
line those `reserve_bits` before the link starts, and it can be up to 16 bits ahead of or behind a
steady clock within the tolerance, at any frame. More generally, any n frames in a row may bring from
238n - 32 to 239n + 32 bits. The receiver's buffer is 298 bytes.

A line that's too slow raises `:too_slow`, and still loses nothing. One that's too fast raises
`:too_fast`, and loses what its buffer can't hold. Neither comes until the buffer runs dry or
overflows, which can take many frames for a clock that's only just outside the tolerance.

## Damage on the link
While the receiver is in step, one flipped bit in a frame, even in every frame, changes no stream's
length, alarm or rate. Nothing is repaired, so a flipped data bit comes out flipped, with a report.

**Damage.** A lane that fails its check is damaged, and so are all four if the frame's number fails
its own. An outvoted flag isn't damage. A damaged lane is delivered like any other, counted in
`damaged_lanes`, and reported with how many bits it gave, even if none. An alarm is doubtful if
only damaged lanes raised it in this period.

A lane is **suspect** if it's damaged and its frame shows more than one flipped bit, which is what it
takes to fake an alarm or an end. A frame shows just one if flipping one bit back would leave its sync
word exact, its flags agreed and all five checks right. A suspect lane that's read with fewer than 238
bits adds nothing to `frames`, `bits` or `stuffed_frames`, though its alarm counts in `slow_frames` and
`suspect_slow_frames`. Any other damaged lane is measured as an undamaged one is.

A line that had both alarms in a period shows `:too_fast`, unless only suspect lanes said so and a
lane that isn't suspect said `:too_slow`. Then it shows `:too_slow`.

**Jumps.** A receiver expects frame 0 when it's new or has been finished, and otherwise one more
than the last frame delivered. A frame whose number is damaged is taken to have that number. Any
other number is a jump, of that number less the expected one, modulo 2^32, from -2^31 to 2^31 - 1.
No frame is dropped or moved for it. A jump counts a gap on every line, unless its frame ends a
hunt, which already counted one. `skipped_frames` adds up the forward jumps, and stops at the
largest `Int`.

**Reports.** Each comes once, from the call that delivers its frame, with a jump before any damage.
Its position is how many bits the line had delivered before that frame, since the receiver was new
or last finished.

**Slips and cuts.** A frame that's followed by a bad sync word, as when it lost or gained bits, is dropped and counted in
`gaps`. It gives no bits, and changes no alarm or rate.

`finish` delivers the frame that's held if it's whole and has fewer than 8 bits after it. If anything
else is held, that's dropped and counted as a gap. During a hunt, it delivers and counts nothing.

A link that's cut just between frames has no gap, so check `has_ended` too, as the example does. It
says that the latest frame delivered carried fewer than 238 of the line's bits, with no alarm. On a
link that's only cut short, a line that has ended and isn't too fast has come out whole, up to that
end. A reset clears the alarm and keeps `has_ended`, so check before you reset. And a receiver that's
reused keeps `has_ended` from its last link until the next one delivers a frame.

## When a line has no rate
`offset_ppm()`, `bits_per_frame()` and `bits_per_second()` are all none in just these cases:
- None of the line's frames has been counted in this period. A frame counts if the line filled it, or
  if it says "too slow" in a lane that isn't suspect. So an unused line has no rate.
- The line has started again, which `has_restarted` says: this period has counted one of its frames,
  then delivered its end, and then counted another, even with a finish in between. An end in a suspect
  lane doesn't count for this. Each end empties the buffer in a frame that isn't counted, so very
  different clocks can send the same link. The counts go on as usual. **To measure each message or
  each link, call `reset_readings` between them,** once `has_ended` shows and you've taken the reading.
- An undamaged lane has said in this period that the line is too fast. Nobody counts the bits that
  it dropped.
- A damaged lane has said so in this period, in a frame that shows just one flipped bit. The alarm is
  doubtful if only damaged lanes raised it, but one flip can't fake it, and mustn't give the line a rate.

Any other doubtful `:too_fast` leaves the line its rate, and so does `:too_slow`, doubtful or not.
The rate is the period's `bits` over its `frames`, where a damaged lane that counts has the size that
was read. `suspect_fast_frames` counts the suspect lanes that said "too fast", so the last two cases
come to `fast_frames > suspect_fast_frames`.

## Limits
These can still go unnoticed:
- Damage that's worse than two flips or a burst of 32 bits. A lane of random bits passes its check
  about once in 65,536 tries, and as few as four flips can. Its line's bits, alarm, rate and end can
  then be wrong. A random number and check pass once in 2^32 tries.
- A jump whose frame has a damaged number. **It shows late,** at the next frame with a good number,
  and has that frame's position. It never shows if there's no such frame, or if another jump cancels
  it first. The lanes in between are reported as damaged.
- Frames that are lost at the very end of a link, which only `has_ended` shows.
- A loss of 2^32 frames, or any multiple of that. One of 2^31 or more has the wrong size.
- A whole frame from another link, if it has the expected number.

A damaged lane can hide a real alarm, or fake or hide an end, and only the damage is reported. **A
doubtful `:too_fast` can be a real overflow.** If each lane that said so was suspect, the line has a
rate, which is too low, since it leaves out the bits that were dropped. If it also ran dry, it can
show `:too_slow`, with no doubt, though it lost bits. `fast_frames` still counts those lanes.

A slow line's partial lanes are left out of its rate if they're suspect. So if many are, its rate can
be too high, or even inside the tolerance, beside its `:too_slow`.

A line that starts again still has a rate if every end in between was lost or in a suspect lane, and
that rate can be wrong. The other way round, a suspect lane that's read as filled counts as a frame, so
one that comes after a line's real end takes its rate away.

A last frame that lost a few bits and was padded to its full size, or gained fewer than 8, has no
sync word after it to show that. So `finish` delivers it with no gap, and only its checks can tell.

A receiver that's hunting for the frames needs two exact sync words, so a flip in one delays it. If
several streams together spell the sync word at the same place in two frames in a row, a hunt can end
there, and the receiver delivers wrong bits for as long as they keep doing so. Those frames are
reported as damaged, unless the streams spell their checks too.

**A join can give false frames before any gap.** A receiver that's new or has been finished doesn't
hunt if its first 32 bits are within three of the sync word. It delivers false frames, and counts no
gap, for as long as that place in each frame stays so close. The streams can cause that, and so can the
frames' numbers, for about ten frames, even if every line is unused. Join such a link at byte 128 of
frame 503,107,350, and line 1 gets 2,151 false bits in nine lanes. A join one bit before byte 128 of
frame 989,372,207 gives ten false frames. Their lanes are reported as damaged, but can give a line an
alarm or a rate.

Until it overflows, a line that's too fast reads as at most 2096 ppm, with no alarm. So a short stream
can pass for a good one, though it loses nothing.

## What's proved
src/plain.stet describes the format and both ends one bit at a time, and shares no code with them.
`Multiplexer`, `Simulation` and `Receiver` are proved to do just what it says, and `Bits` to hold just
the bits that it was given. The laws in src/laws/ then run the real calls from end to end.

**On any bytes at all:**
- How the link is cut into chunks changes no bit, reading or report, before the finish or after it.
  Doing without the reports changes nothing else.
- A line's position counts the bits that it has delivered.
- The receiver always returns, and can't panic short of overflowing a 63-bit count.
- A receiver that's in step counts a gap as soon as it has heard a sync word with over three wrong
  bits, delivers a jump, or is finished with something held that isn't a last frame, and only then.
- A frame that's followed by a bad sync word gives no bits, and changes nothing in a reading but
  `gaps`. So any alarm that it carried is lost with it.
- A suspect lane never replaces an alarm that isn't doubtful, or makes it doubtful. Only a reset, or a
  "too fast" in a lane that isn't suspect, can change such an alarm.
- A period's counted frames have 238 to 239 bits on average, which is inside the tolerance, unless a
  lane that isn't suspect has said "too slow".
- A finish leaves the receiver as a new one, apart from its readings, and a second changes nothing.

**On an undamaged link that's heard from its start, and then finished.** These rules take the whole
link as one period. `reset_readings` clears the alarm, so check the alarm before each reset.
- No line gets a report or a doubtful alarm, whatever the lines do, even if the link is cut short.
- A line has no rate if it's too fast, has started again or had no frame counted. Otherwise it has one.
- Two frames after a line ends, its end has been sent. Once that's so, the line has ended at the
  receiver, which has delivered exactly the bits that it was fed, or else its alarm is `:too_fast`.
  That holds after any calls of `feed`, `end` and `next_frame`.
- If such a link is cut short at any byte, a line that has ended and isn't too fast has come out whole,
  up to an end that its sender really gave it. The cut counts as a gap unless it's between frames.
- A line's bits and its reading are the same whatever is done to the other lines.
- A line that starts with its reserve, and stays within 16 bits either way of a steady clock inside
  the tolerance, comes out bit for bit with no alarm, if it's ended as its last bits are fed.
- A line that delivers 238 or 239 bits in every frame, in any pattern, never raises an alarm, if it
  starts with at most 64 in its buffer. Nor does one that starts with its reserve and brings from
  238n - 32 to 239n + 32 bits in any n frames.
- Take a line that hasn't ended, and starts with at most 64 bits in its buffer. All its frames are
  counted, and so are its bits to within 64, unless it's too fast. Once it's over 64 bits ahead of 239
  a frame, it has a fast frame. Once it's over 64 behind 238 a frame, it has a slow one.
- A simulated clock that stays within 2096 ppm, however it wanders, delivers its whole stream at 238
  bits a frame or more, and then its end, with no alarm. A slower one loses nothing either.
- While its stream lasts, a steady simulated clock is counted to within one bit if it's inside the
  tolerance. At 2097 ppm or more either way, it raises the right alarm within 246,000 frames.

**On one link that's heard from its start, with no harm but at most one flip in each frame.** These
rules hold after any calls of `feed`, `end` and `next_frame`, with resets between any frames, and with
or without a finish at the end.
- Any rate that's given is within 64 bits, over its period, of what the line was fed for the frames
  counted, however often it's ended and started again. The bits for a frame are those fed since the
  frame before it.
- `has_restarted` is true just when a frame that wasn't counted lies between two that the period counted.

**For a frame that's delivered while the receiver is in step.** It can start at any bit, have lanes of
any size, and be the link's last. These rules don't cover a frame that's dropped, as it is if its sync
word or the next has over three wrong bits. A short burst can do that.
- One flipped copy of each of the frame's twelve flags changes nothing but `outvoted_flags`, and isn't
  damage.
- One flipped bit anywhere in the frame, even in its sync word, keeps the receiver in step, and changes
  no length, alarm, rate or end. The only bit of any stream that can be wrong is the flipped one. It
  can still make a real alarm doubtful. If it hits the number or its check, it can also hide a jump.
- After at most two flips, or flips only within 32 bits in a row, the frame's number is right or fails
  its check. Each lane has just the bits and alarm that were sent, or is reported as damaged.
- A lane isn't damaged if it, its check, the number and the number's check are intact, whatever
  happens to the other lanes.

The last two also hold for a frame that ends a hunt.

**On a link of whole frames, whose sync words are all intact:**
- Up to 2^31 - 1 frames that are lost or repeated between two undamaged ones are reported as one jump,
  with the right position and count, and one gap.
- Flipping any copies of a line's alarm flag, in any frames that it sent with no alarm, doesn't
  change its rate over the finished link. That needs the rest of its lanes, their checks, and the
  frames' numbers and their checks to be intact. The other lines' data and flags can be anything. For a
  line that starts again, it only covers the frames that it filled, since such flips can hide an end.

It's also proved that a reading's alarm, doubt and rates follow from its counts, and that
`feed_range` and the multiplexer's `next_frame` never allocate.

**Only tested:**
- A receiver that joins late or loses step recovers: lost or gained bits spoil the next sync word, and
  a hunt ends at the real frames. The proof just says that a hunt stops at the first two exact sync
  words a frame apart.
- One stream among three idle ones can't fake a sync word for long enough to end a hunt.
- A line keeps its rate when other damage fakes a "too fast", such as a long burst. Rarely it doesn't,
  since five flips can look like one.
- A join where the frames' numbers pass for the sync word gives the false frames that Limits says.
- Random bits seldom pass a check, and the two CRCs are the standard ones.
- A `Bits` prints as its bits.

The tests also compare both ends with a second pair of plain versions, and flip each bit and pair of
bits of frames.

**Checked at run time:** `feed_range` panics if its range is outside the stream.

After changing a proof, run slow/importer.sh. It checks that a program which imports the package can
still be released, which `stet prove` doesn't show.

## Speed
`stet build bench/main.stet -o tmp/bench && tmp/bench` times a million frames. On one core of an
Intel Xeon with AVX2, in Gbit/s of link:

| Simulate and send | Receive 1500-byte chunks | Receive single bytes | Hunt through noise |
|-|-|-|-|
| 9.6 | 13 | 2.4 | 0.9 |

A link whose lanes are all partial is received at about three quarters of that speed. A frame with
four damaged lanes that are partial or carry alarms can take twice as long as an undamaged one, and
more if their end marks are hard to find.
