// The sending end, which buffers each line's bits and builds frames from them.

import ./bits { Bits, block_bits, block_span, load_block, store_block }
import ./frame { Frame, Line, join, line_count }
import ./gauge { Gauge, Level, buffer_bits }
import ./lane { Lane, pack }

const buffer_words = buffer_bits / 64 + block_span

// The bits that a line has delivered and no frame has carried yet, followed by zeros.
type Buffer { gauge: Gauge = Gauge(), words: [u64; buffer_words] = [0; buffer_words] }

// Each line has a buffer of its own, and the lines share nothing else.
pub type Multiplexer { buffers: [Buffer; line_count] }

pub fn Multiplexer.new() -> Multiplexer { Multiplexer { buffers: [Buffer {}; line_count] } }

// Takes the bits that have arrived on a line since the last call. Those that don't fit its buffer
// are dropped, and the next frame carries the line's alarm.
pub fn Multiplexer.feed(edit self, line: Line, arrived: Bits) {
  @feed_range(line, arrived, 0, arrived.size)
}

// Like `feed`, for the bits of a stream from `from` up to but not including `to`.
pub simd fn Multiplexer.feed_range(edit self, line: Line, stream: Bits, from: Size, to: Size) {
  require from <= to <= stream.size

  claim never allocates
  claim every other in 0..line_count {
    other == line or identical(@buffers[other], (old @buffers)[other])
  }

  @buffers[line].fill(stream, from, to)
}

// Says that a line's stream is over, or that the line isn't in use. What's in its buffer is still
// sent, and running dry then raises no alarm. Feeding it more bits starts it again.
pub fn Multiplexer.end(edit self, line: Line) { @buffers[line].gauge.end() }

// The number of bits that are waiting in a line's buffer.
pub fn Multiplexer.level(self, line: Line) -> Level { @buffers[line].gauge.level }

// Builds the next frame. Each call is one tick of the link's frame clock.
pub simd fn Multiplexer.next_frame(edit self) -> Frame {
  claim never allocates

  var lanes = [[u64(0); 4]; line_count]
  for line in 0..line_count { lanes[line] = @buffers[line].next_lane() }
  join(lanes)
}

inline fn Buffer.fill(edit self, stream: Bits, from: Size, to: Size) {
  require from <= to <= stream.size

  level = @gauge.level
  admitted = @gauge.admit(to - from)
  for done in 0..admitted by block_bits {
    block = stream.block_at(from + done, min(admitted - done, block_bits))
    store_block(edit @words, level + done, block)
  }
}

inline fn Buffer.next_lane(edit self) -> Lane {
  load = @gauge.release()
  packed = pack(load, load_block(@words, 0))

  // What's left fits in one word, as `release` claims.
  rest = load_block(@words, load.size)[0]
  @words = [0; buffer_words]
  @words[0] = rest
  packed
}
