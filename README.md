# clockmux
Carries four bit streams with slightly different clocks on one link, by bit stuffing, as telephone
multiplexers do. Each clock may be up to 2096 ppm from nominal. The receiver takes the link in chunks
of any size, finds the frames at any bit, and returns each stream with its measured rate and alarm.

Add it to a project with `stet add PATH/TO/THIS/FOLDER telecom/clockmux`.

```stet
import telecom/clockmux { Bits, Receiver, Simulation, Source }

fn main() {
  message = Bits.from_bytes("Mr. Watson, come here. ".repeat(100_000))
  var simulation = Simulation([
    Source { bits: message, offset_ppm: -2000 },
    Source { bits: message, offset_ppm: 30 },
    Source { bits: message, offset_ppm: 1200 },
    Source { bits: message, offset_ppm: 5000 },
  ])

  var link = List<u8>(), receiver = Receiver()
  while not simulation.is_finished() { link.extend(simulation.next_frame()) }

  for line, stream in receiver.receive(link) {
    if stream.reading.gaps > 0 {
      Console.print("line {line}: the link lost frames")
    } else if stream.reading.alarm() is some(alarm) {
      Console.print("line {line}: {alarm.name}")
    } else if stream.reading.offset_ppm() is some(ppm) {
      Console.print("line {line}: {ppm.round()} ppm, intact: {stream.bits == message}")
    }
  }
}
```
```text
line 0: -2000 ppm, intact: true
line 1: 30 ppm, intact: true
line 2: 1200 ppm, intact: true
line 3: too_fast
```
The demo adds noise and small chunks: `stet build demo/main.stet -o tmp/demo && tmp/demo`.

## Calls
| Call | What it does |
|-|-|
| `Simulation(sources)` | Runs four clocks and a multiplexer. It has `next_frame()`, `set_offset(line, ppm)` and `is_finished()`. |
| `Multiplexer()` | For clocks of your own. `feed(line, bits)` or `feed_range(line, bits, from, to)` gives it what has arrived, and `next_frame()` is one tick of the link. |
| `mux.end(line)` | Says that a line is finished or unused, so that it raises no alarm. Go on sending until its `level(line)` is 0. |
| `receiver.receive(chunk)` | Returns each line's new bits, and its reading so far. |
| `receiver.receive_into(chunk, edit streams)` | Appends to your own four `Bits`, which is faster. `reading(line)` has the rest. |
| `receiver.reset_readings()` | Starts a new period of measurement, and clears the alarms. |
| `Reading` | Has `alarm()`, `offset_ppm()`, `bits_per_second(link_rate)`, and counts such as `gaps` and `outvoted_flags`. |
| `Bits` | A string of bits, with `from_bytes`, `to_bytes`, `get`, `push`, `extend`, `clear` and `size`. |

## The frame
A frame is 128 bytes, sent most significant bit first. It takes one bit from each of four lanes in
turn, and a lane is four rows of 64 bits:

    row 0:  8 sync bits, 56 data bits
    row 1:  S A P, 61 data bits
    row 2:  S A P, 61 data bits
    row 3:  S A P, 60 data bits, the stuffing slot

Together the sync bits spell `1ACFFC1D`. Each flag has three copies, 256 bits apart on the link, and
the receiver takes a vote. S says that the slot is filler, so a lane carries 238 or 239 bits, and the
nominal rate is 238.5. For lines of 2.048 Mbit/s, that makes a link of 8.793 Mbit/s. A is the line's
alarm. P says that the line ran dry or ended, so that the lane is partial: it carries 0 to 237 bits.

The data of a partial lane is followed by the end mark `10111`, and then by zeros. Such a lane has no
stuffing to announce, so a mark that runs past the slot goes on in the three places of S. The receiver
looks for the last five bits that spell the mark with at most one of them wrong. Any five that start
later differ from it in three places or more, so one flipped bit can't move it.

Each line has a buffer of 271 bits, and its slot carries data if that leaves at least 16 there. Feed a
line those `reserve_bits` before the link starts, and it can jitter by as many from peak to peak: any
n frames in a row may bring from 238n - 16 to 239n + 16 bits. The receiver's buffer is 266 bytes.

A line that's too slow raises `:too_slow`, and still loses nothing. One that's too fast raises
`:too_fast`, and loses what its buffer can't hold.

## Damage on the link
While the receiver is in step, one flipped bit in a frame, even in every frame, changes no stream's
length, alarm or rate. Data has no checksum, so a flipped data bit comes out flipped.

Frames have no number or checksum either, so these can go unnoticed:
- The loss of an exact number of whole frames. Every stream misses their bits, and no gap is counted.
- Two or more flipped bits in one lane of a frame. If they hit two copies of a flag, or hide or fake an
  end mark, that line can gain or lose bits, and its alarm and rate can be wrong.

A receiver that's hunting for the frames needs two exact sync words, so a flip in one delays it.

## What's proved
- One flipped copy of each of a lane's flags never changes its stuffing decision or its alarm.
- One flipped bit anywhere in a lane never changes how many bits it carries, its alarm, or any other
  bit of its data.
- The rule that manages a buffer's level never drops a bit, runs dry or raises the alarm for a line
  that delivers 238 or 239 bits in every frame, in any pattern and for any length of time.
- That rule raises the alarm by the time a running line is over 32 bits outside those rates, and in
  the next frame whenever it drops a bit.
- Feeding one line leaves the others' buffers as they were, and sending never allocates.
- No bytes on the link can make the receiver panic, short of overflowing a 63-bit count.

The rest is only tested: moving the bits through the buffers and into the streams, interleaving the
lanes, that a faulty line leaves the others' output alone, the jitter allowance, finding the frames and
keeping step through flipped sync bits, cutting the link into chunks, and the measured rates. The tests
compare the fast code with plain versions that move one bit at a time, and flip each bit of whole
frames. `feed_range` checks its range at run time, and panics if it's outside the stream.

## Speed
`stet build bench/main.stet -o tmp/bench && tmp/bench` times a million frames. On one core of an AMD
EPYC with AVX2, in Gbit/s of link:

| Simulate and send | Receive 1500-byte chunks | Receive single bytes | Hunt through noise |
|-|-|-|-|
| 11 | 24 | 3.7 | 1.2 |

A link whose lanes are all partial is received at about three quarters of that speed.
