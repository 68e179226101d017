# clockmux
This package carries four slow bit streams on one fast link, though no two of their clocks run at
quite the same rate. Each stream comes in on a **line**. The multiplexer sends the link as
**frames** of 144 bytes, and each line's share of a frame is its **lane**. A lane carries 238 bits
and has a slot that holds either one more or filler, which is called stuffing. So the nominal rate
is 238.5 bits a frame, and a clock can be off by up to 2096 parts per million (ppm), which is the
**tolerance**. A line whose clock stays inside it is **good**.

The receiver takes the link in chunks of any size, and gives back each stream with its measured
rate. It shows an **alarm** for a line that's too slow or too fast, and reports any damage.

## An example
Add the package to a project with `stet add PATH/TO/THIS/FOLDER telecom/clockmux`. Then save this as
src/main.stet, and run it with `stet run`.

```stet
import telecom/clockmux { Bits, Receiver, Simulation, Source }

fn main() {
  message = Bits.from_bytes("Mr. Watson, come here. ".repeat(100_000))
  var simulation = Simulation([
    Source { bits: message, offset_ppm: -2000 },
    Source { bits: message, offset_ppm: 30 },
    Source { bits: message, offset_ppm: 1200 },
    Source { bits: message, offset_ppm: 5000 },
  ])

  var link = List<u8>()
  while not simulation.is_finished() { link.extend(simulation.next_frame()) }
  link[7250] ^= 0x40  // The link flips one bit.

  var receiver = Receiver(), streams = [Bits(); 4]
  receiver.receive_into(link, edit streams)
  receiver.finish_into(edit streams)  // The last frame isn't delivered without this.

  for line, stream in streams {
    reading = receiver.reading(line)
    if reading.gaps > 0 {
      Console.print("line {line}: the link lost or repeated frames")
    } else if reading.alarm() is some(alarm) {
      Console.print("line {line}: {alarm.name}, doubtful: {reading.is_alarm_doubtful()}")
    } else if reading.damaged_lanes > 0 {
      Console.print("line {line}: the link damaged it")
    } else if not reading.has_ended {
      Console.print("line {line}: the link was cut short")
    } else if reading.offset_ppm() is some(ppm) {
      Console.print("line {line}: {ppm.round()} ppm, intact: {stream == message}")
    }
  }
}
```
```text
line 0: -2000 ppm, intact: true
line 1: the link damaged it
line 2: 1200 ppm, intact: true
line 3: too_fast, doubtful: false
```
Make those checks before you trust a stream. [Receiving](#receiving) explains each of them. A `Bits`
is a string of bits, with `from_bytes`, `to_bytes`, `get`, `push`, `extend`, `clear` and `size`. For
a noisier link, run `stet build demo/main.stet -o tmp/demo && tmp/demo` in this folder.

## Sending
A `Simulation` runs four clocks and a multiplexer for you. `set_offset(line, ppm)` changes a clock,
and `is_finished()` is true once every line's end has been sent. For clocks of your own, make a
`Multiplexer()` and follow these steps:

1. Before the link starts, feed each line the first 32 bits of its stream (`reserve_bits`). That's
   its **reserve**, without which even a good line can run dry.
2. Before each frame, pass what has arrived on each line to `feed(line, bits)` or
   `feed_range(line, bits, from, to)`. Then call `next_frame()`, which is one tick of the link.
3. Call `end(line)` as you feed a line's last bits, or at the start if it's unused. Feeding it more
   bits starts it again.
4. Go on sending until `has_sent_end(line)`, which can take a frame longer than `level(line)`, the
   number of bits in its buffer, takes to reach 0.

Each line's buffer holds 303 bits, and its slot carries data if that leaves at least 32 there. A
line that runs dry before it's ended raises `:too_slow`, and loses nothing. One that overflows
raises `:too_fast`, and loses what its buffer can't hold.

**Feed bits as they arrive, or in blocks of at most 32.** A good line that's fed in blocks of 64
bits or more can raise alarms or lose bits, even with its reserve. At 0 ppm, blocks of 64 make it
too slow, and blocks of 128 or 256 make it too fast.

## Receiving
The receiver has a buffer of 298 bytes, where it holds each frame until the next one has begun. So
**the last frame needs a finish**, which says that no more is coming. The receiver then listens as a
new one does, but keeps each line's `Reading`, which is what it has measured about that line.
`reading(line)` returns that at any time.

| To pass on a chunk | To finish | What you get for each line |
|-|-|-|
| `receive(chunk)` | `finish()` | They return its new `bits` and `reports`, and its `reading`. |
| `receive_into(chunk, edit streams)` | `finish_into(edit streams)` | They append to your own `Bits`, which is faster, and give no reports. |
| `receive_and_report(chunk, edit streams, edit reports)` | `finish_and_report(edit streams, edit reports)` | They also append to your own `List<Report>`. |

A reading covers one **period**, which lasts until you call `reset_readings()`. That clears the
alarms and counts, and leaves `has_ended` and the receiver's place in the link as they are. So check
the alarm before you reset, or a line that lost bits will look whole.

### Lost frames
Each frame starts with a fixed **sync word** of 32 bits, which is bad if over three of them are
wrong. The receiver is **in step** until it meets a bad one, as it does when the link loses or gains
bits or is joined partway through a frame. It then drops the frame before that word, with any alarm
in it, and **hunts** bit by bit for two exact sync words a frame apart.

Frames are numbered. A receiver expects frame 0 when it's new or has been finished, and otherwise
one more than the last frame delivered. Any other number is a **jump**, forward or back, and its
frame is still delivered. `skipped_frames` adds up the forward jumps.

A **gap** is a place where every line missed or repeated bits. A receiver that's in step adds one to
`gaps` as soon as it hears a bad sync word, delivers a jump, or is finished partway through a frame,
and only then. In that last case it drops what it holds.

A link that's cut just between frames has no gap, so check `has_ended` too. It says that the latest
frame delivered was the line's **end**, a lane of fewer than 238 bits with no alarm. A receiver
that's reused keeps `has_ended` from its last link until the next one delivers a frame.

### Damage
Each lane has a check, and so has the frame's number. A lane that fails its check is **damaged**. So
are all four if the number fails, and the frame is then taken to have the expected number. Nothing
is repaired: a damaged lane is delivered as it's read, and counted in `damaged_lanes`. It's also
**suspect** if its frame shows more than one flipped bit, which it takes to fake an alarm or an end.

A `Report` is `:jump(Jump { position, frames })` or `:damage(Damage { position, bits })`, where
`bits` is how many the lane gave, even if none. Its position is how many bits the line had delivered
before that frame, since the receiver was new or last finished.

### Alarms and rates
`alarm()` gives the alarm that a line raised in this period. If it raised both, that's `:too_fast`,
unless only suspect lanes said so and a lane that isn't suspect said `:too_slow`. The alarm is
**doubtful** if only damaged lanes raised it, which `is_alarm_doubtful()` tells you.

A frame is **counted** if the line filled its lane, with 238 or 239 bits, or if it says "too slow"
in a lane that isn't suspect. A reading has the number of those in `frames`, and what they carried
in `bits`. The rate is `bits` over `frames`. `bits_per_frame()`, `offset_ppm()` and
`bits_per_second(link_rate)` give it, except in just these cases:
- No frame has been counted in this period, as with an unused line.
- A lane that isn't suspect has said "too fast" in this period, even if that's doubtful, since
  nobody counts the bits that were dropped.
- The line has started again, which `has_restarted` says. That is, this period has counted a frame,
  then delivered an end that isn't suspect, and then counted another, even with a finish in between.
  **To measure each message or each link, reset between them,** once `has_ended` shows and you've
  taken the reading. `has_stopped` only says that such an end has come, and isn't about a stopped
  clock.

## Limits
**A bad clock can go unnoticed.** Its alarm waits until its buffer runs dry or overflows, which
takes many frames if it's only just outside the tolerance. Until then its rate reads no further out
than the edge of the tolerance, so a short stream can pass for a good one, though it loses nothing.

**Some harm to the link can go unnoticed too.**
- Damage that's worse than two flipped bits, or than a **burst** of flips within 32 bits in a row,
  can pass. A lane of random bits passes its check about once in 65,536 tries, and as few as four
  flips can. Its line's bits, alarm, rate and end can then be wrong. A random number and check pass
  once in 2^32 tries.
- A jump whose frame has a damaged number shows late, at the next frame with a good number, and has
  that frame's position. It never shows if there's no such frame, or if another jump cancels it
  first.
- Only `has_ended` shows that frames were lost at the very end of a link.
- A loss of 2^32 frames, or any multiple of that, doesn't show. One of 2^31 or more has the wrong
  size.
- A whole frame from another link passes if it has the expected number.
- A last frame that lost a few bits and was padded to its full size, or gained fewer than 8, has no
  sync word after it. So a finish delivers it with no gap, and only its checks can tell.

**A reading with damage or gaps can mislead.**
- A damaged lane can hide a real alarm, or fake or hide an end, and only the damage is reported.
- Two flips can give an unused line bits and a rate, such as 239 bits at 2096.4 ppm, with no alarm.
- Lost frames can skew a rate. A line at 0 ppm that loses every tenth frame can read -232.9 ppm.
- A doubtful `:too_fast` can be a real overflow. If each lane that said so was suspect, the line has
  a rate, which is too low. If it also ran dry, it can show `:too_slow` with no doubt, though it
  lost bits.
- Five flips can pass for one, and so fake a "too fast" that takes a good line's rate away.
- A slow line with many suspect lanes can read too high, or even inside the tolerance, beside its
  alarm.
- A line that starts again still has a rate, which can be wrong, if every end in between was lost or
  suspect. And a suspect lane that's read as filled, after a line's real end, takes its rate away.

**The receiver can fail to find the frames.**
- A flip in a sync word delays a hunt. So flips that are harmless in step can keep a hunt from ever
  ending, as one in every other sync word does, and then nothing more is delivered.
- If several streams together spell the sync word at the same place in two frames in a row, a hunt
  can end there, and the receiver delivers wrong bits for as long as they keep doing so. Those
  frames are reported as damaged, unless the streams spell their checks too.
- A receiver that's new or has been finished doesn't hunt if its first 32 bits pass for the sync
  word, as they do about once in a million joins. It delivers false frames, and counts no gap, for
  as long as that place in each frame passes. Their lanes are reported as damaged, but can give a
  line an alarm or a rate. Streams can keep that up for any time, and the frames' numbers can for
  about ten frames, even if every line is unused. Joining such a link at byte 128 of frame
  503,107,350 gives nine false frames, with 2,151 bits for line 1, and joining one bit before byte
  128 of frame 989,372,207 gives ten.

## The frame
Lines of 2.048 Mbit/s make a link of 9.892 Mbit/s. Each byte is sent most significant bit first.

| Bytes | What they hold |
|-|-|
| 0 to 127 | The four lanes. |
| 128 to 131 | The frame's number, **low byte first**. A multiplexer counts from 0, modulo 2^32. |
| 132 to 135 | The number's check, high byte first. |
| 136 to 143 | The checks of lanes 0 to 3, two bytes each, high byte first. |

The first 128 bytes take one bit from each lane in turn, and a lane is four rows of 64 bits:

    row 0:  8 sync bits, 56 data bits
    row 1:  S A P, 61 data bits
    row 2:  S A P, 61 data bits
    row 3:  S A P, 60 data bits, the stuffing slot

Together the sync bits spell `1ACFFC1D`. S, A and P are **flags**. Each has three copies, 256 bits
apart on the link, and the receiver takes a vote and counts the losers in `outvoted_flags`. S says
that the slot is filler. P says that the line ran dry or ended, so that the lane is **partial** and
carries 0 to 237 bits. A is the alarm, which means "too slow" in a partial lane and "too fast" in
any other.

The data of a partial lane is followed by the end mark `10111`, and then by zeros. Such a lane has
no stuffing to announce, so a mark that runs past the slot goes on in the three places of S. The
receiver looks for the last five bits that spell the mark with at most one of them wrong. Any five
that start later differ from it in three places or more, so one flipped bit can't move it.

The number's check is the CRC-32/MPEG-2 of bytes 128 to 131, with the polynomial `04C11DB7`. A
lane's is the CRC-16/IBM-3740, with the polynomial `1021`, of these 256 bits:

    the 238 data places and the slot, whatever they hold; S of rows 1, 2 and 3; A; P; 12 zeros

For those five flag bits, the receiver uses what a sender would set for the size and alarm that it
has read. Both CRCs take the most significant bit first, start from all ones, and aren't inverted at
the end. So bytes 128 to 135 of frame 1 are `01000000 1B6947CC`.

## What's proved
src/plain.stet describes the format and both ends one bit at a time, and shares no code with them.
`Multiplexer`, `Simulation` and `Receiver` are proved to do just what it says, `Bits` to hold just
the bits that it was given, and a reading's alarm, doubt and rates to follow from its counts.
`feed_range` and the multiplexer's `next_frame` never allocate. The laws in src/laws/ prove the rest
from end to end.

**These hold for any bytes at all.**
- The receiver always returns, and can't panic short of overflowing a 63-bit count.
- How the link is cut into chunks changes no bit, reading or report. Doing without the reports
  changes nothing else, and a second finish changes nothing.
- Gaps, dropped frames, positions and finishes follow the rules under Receiving.
- Only a reset, or a "too fast" in a lane that isn't suspect, can replace an alarm that isn't
  doubtful, or make it doubtful.
- A rate is from 238 to 239 bits a frame, unless a lane that isn't suspect has said "too slow".

**These hold for an undamaged link that's heard from its start, in one period, and then finished.**
- No line gets a report, a suspect "too fast" or a doubtful alarm, even if the link is cut short.
- Two frames after a line is ended, its end has been sent. Once that's so, the line has ended at the
  receiver, which has delivered exactly the bits that it was fed, or else shows `:too_fast`.
- If the link is cut short at any byte, a line that has ended and isn't too fast has come out whole,
  up to an end that its sender really gave it.
- A line's bits and its reading are the same whatever is done to the other lines.
- A line that starts with its reserve, and stays within 16 bits either way of a steady clock inside
  the tolerance, comes out bit for bit with no alarm, if it's ended as its last bits are fed.
- A line raises no alarm if it starts with its reserve and brings from 238n - 32 to 239n + 32 bits
  in any n frames in a row, or if it starts with at most 64 bits and brings 238 or 239 in every
  frame.
- If a line hasn't ended, and starts with at most 64 bits, all its frames are counted, and so are
  its bits to within 64, unless it's too fast. A lane says "too fast" once it's over 64 bits ahead
  of 239 a frame, and "too slow" once it's over 64 behind 238 a frame.
- A simulated clock that stays inside the tolerance, however it wanders, delivers its whole stream
  at 238 bits a frame or more, and then its end, with no alarm. A slower one loses nothing either.
- While its stream lasts, a steady simulated clock is counted to within one bit if it's inside the
  tolerance. At 2097 ppm or more either way, it raises the right alarm within 246,000 frames.

**These hold for one link that's heard from its start, with no harm but at most one flip in each
frame,** even with resets between frames.
- Any rate that's given is within 64 bits, over its period, of what the line was fed for the frames
  counted, however often it starts again. The bits for a frame are those fed since the frame before.
- `has_restarted` is true just when a frame that wasn't counted lies between two that the period
  counted.

**These hold for a frame that's delivered in step,** and the last two also for one that ends a hunt.
They don't cover a frame that's dropped, which a short burst in a sync word can cause.
- One flipped copy of each of its twelve flags changes nothing but `outvoted_flags`.
- One flipped bit anywhere in it keeps the receiver in step, and changes no length, alarm, rate or
  end, and no other bit of any stream. It can still make a real alarm doubtful. If it hits the
  number or its check, it can also hide a jump.
- After at most two flips, or flips only within 32 bits in a row, its number is right or fails its
  check, and each lane has just the bits and alarm that were sent, or is reported as damaged.
- A lane isn't damaged if it, the number and their checks are intact, whatever happens to the
  others.

**These hold for a link of whole frames whose sync words are all intact.**
- Up to 2^31 - 1 frames that are lost or repeated between two undamaged ones are reported as one
  jump, with the right position and count, and one gap.
- Flipping any copies of a line's alarm flag, in any frames that it sent with no alarm, doesn't
  change its rate over the finished link, if the rest of its lanes, the numbers and their checks are
  intact. For a line that starts again, this only covers the frames that it filled.

## What's only tested
- A receiver that joins late or loses step recovers: lost or gained bits spoil the next sync word,
  and a hunt ends at the real frames. The proof just says that it stops at the first two exact sync
  words a frame apart.
- One stream among three idle ones can't fake a sync word for long enough to end a hunt.
- A line keeps its rate when other damage, such as a long burst, fakes a "too fast".
- The examples of blocks under Sending, and of flips, losses and joins under Limits, go as they say.
- Random bits seldom pass a check, the two CRCs are the standard ones, and a `Bits` prints as its
  bits.

The tests also compare both ends with a second pair of plain versions, and flip each bit and pair of
bits of frames. `feed_range` checks on every call that its range is inside the stream, or panics.

To run all of that, use `stet prove --thorough` and `stet test --thorough --scripts`. After changing
a proof, also run slow/importer.sh, which checks that a program that imports the package can be
released.

## Speed
`stet build bench/main.stet -o tmp/bench && tmp/bench` times a million frames. These figures are in
Gbit/s of link, on one core of an Intel Xeon with AVX2.

| Simulate and send | Receive 1500-byte chunks | Receive single bytes | Hunt through noise |
|-|-|-|-|
| 9.6 | 13 | 2.4 | 0.9 |

A link whose lanes are all partial is received at about three quarters of that speed. A frame with
four damaged lanes that are partial or carry alarms can take twice as long as an undamaged one, and
more if their end marks are hard to find.
