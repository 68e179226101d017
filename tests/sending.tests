// The frames that the multiplexer builds.

import clockmux { Bits, Multiplexer }
import random
import ./helpers { bools_of, message }
import ./plain_multiplexer { PlainLine, plain_frame }

test "a frame starts with the sync word, and then takes a bit from each line in turn" {
  var mux = Multiplexer()
  for line, byte in [u8(0xff), 0x00, 0xf0, 0xaa] { mux.feed(line, Bits.from_bytes([byte; 30])) }
  expect mux.next_frame()[..8] == [0x1a, 0xcf, 0xfc, 0x1d, 0xba, 0xba, 0x98, 0x98]
  expect mux.level(0) == 2
}

test "a frame's number and its check follow the lanes, as README.md shows" {
  var mux = Multiplexer()
  _ = mux.next_frame()
  expect mux.next_frame().be64(128) == 0x0100_0000_1b69_47cc
}

test "the frames are those of the plain multiplexer, however the bits arrive" (seed: u32) {
  var rng = random.new(seed), mux = Multiplexer(), lines = List.filled(4, PlainLine {})
  bytes = rng.bytes(128)
  stream = Bits.from_bytes(bytes)
  bools = bools_of(bytes)
  for number in 0..12 {
    for line in 0..4 {
      from = rng.below(200)
      to = from + if rng.chance(0.7) { 230 + rng.below(42) } else { rng.below(600) }
      middle = from + rng.below(to - from + 1)
      if rng.chance(0.9) {
        mux.feed_range(line, stream, from, middle)
        mux.feed_range(line, stream, middle, to)
        lines[line].feed(bools[from..to])
      }

      if rng.chance(0.2) {
        mux.end(line)
        lines[line].has_ended = true
      }

      expect mux.level(line) == lines[line].queue.size
      expect mux.has_sent_end(line) == lines[line].has_sent_end
    }

    expect mux.next_frame()[..] == plain_frame(edit lines, number)
  }
}

test "a line's end is sent in its first short frame after `end`, and only new bits undo that" {
  var mux = Multiplexer()
  _ = mux.next_frame()
  expect not mux.has_sent_end(0)

  mux.feed_range(0, message(), 0, 238)
  mux.end(0)
  _ = mux.next_frame()
  expect mux.level(0) == 0 and not mux.has_sent_end(0)
  _ = mux.next_frame()
  expect mux.has_sent_end(0)

  mux.feed(0, Bits())
  mux.feed(1, message())
  expect mux.has_sent_end(0)
  mux.feed_range(0, message(), 0, 1)
  expect not mux.has_sent_end(0)
}
