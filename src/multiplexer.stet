// The sending end, which buffers each line's bits and builds frames from them.

import ./bits {
  Bits, Block, bit_of, bits_in, bits_of, block_bits, block_span, is_zero_from, load_block,
  store_block,
}
import ./checks { crc16_of_each }
import ./frame { Frame, Line, join, line_count }
import ./gauge { Gauge, Level, buffer_bits }
import ./lane { Lane, carries, checked_block, pack }
import ./plain { Queue, checked_bits, has_trailer, lane_of, sync_bit }
import ./trailer { write_trailer }

const buffer_words = buffer_bits / 64 + block_span

// The bits that a line has delivered and no frame has carried yet, followed by zeros.
type Buffer { gauge: Gauge = Gauge(), words: [u64; buffer_words] = [0; buffer_words] }
  claim is_zero_from(@words, @gauge.level)

spec fn Buffer.queue(self) -> Queue {
  Queue {
    bits: bits_of(@words, @gauge.level),
    has_overflowed: @gauge.has_overflowed,
    has_ended: @gauge.has_ended,
    has_sent_end: @gauge.has_sent_end,
  }
}

// Each line has a buffer of its own, and the lines share nothing else.
pub type Multiplexer { buffers: [Buffer; line_count], next_number: u32 = 0 }

// A line as claims see it.
internal spec fn Multiplexer.queue(self, line: Line) -> Queue { @buffers[line].queue() }

internal spec fn Multiplexer.number(self) -> u32 { @next_number }

spec fn Multiplexer.differs_only_in(self, line: Line, earlier: Multiplexer) -> Bool {
  @next_number == earlier.next_number and every other in 0..line_count {
    other == line or identical(@buffers[other], earlier.buffers[other])
  }
}

pub fn Multiplexer.new() -> Multiplexer {
  claim every line in 0..line_count { result.queue(line) == Queue {} }
  claim result.number() == 0

  Multiplexer { buffers: [Buffer {}; line_count] }
}

// Takes the bits that have arrived on a line since the last call. Those that don't fit its buffer
// are dropped, and the next frame carries the line's alarm.
pub fn Multiplexer.feed(edit self, line: Line, arrived: Bits) {
  claim @queue(line) == (old self).queue(line).after_feeding(arrived.list())
  claim @differs_only_in(line, old self)

  @feed_range(line, arrived, 0, arrived.size)
}

// Like `feed`, for the bits of a stream from `from` up to but not including `to`.
pub simd fn Multiplexer.feed_range(edit self, line: Line, stream: Bits, from: Size, to: Size) {
  require from <= to <= stream.size

  claim never allocates
  claim never panics
  claim @queue(line) == (old self).queue(line).after_feeding(stream.list()[from..to])
  claim @differs_only_in(line, old self)

  @buffers[line].fill(stream, from, to)
}

// Says that a line's stream is over, or that the line isn't in use. What's in its buffer is still
// sent, and running dry then raises no alarm. Feeding it more bits starts it again.
pub fn Multiplexer.end(edit self, line: Line) {
  claim @queue(line) == Queue { ..(old self).queue(line), has_ended: true }
  claim @differs_only_in(line, old self)

  @buffers[line].gauge.end()
}

// Whether a frame has shown the receiver that a line has ended, since the line was last fed any
// bits. That can take one more frame than emptying its buffer does.
pub fn Multiplexer.has_sent_end(self, line: Line) -> Bool {
  claim result == @queue(line).has_sent_end

  @buffers[line].gauge.has_sent_end
}

// The number of bits that are waiting in a line's buffer.
pub fn Multiplexer.level(self, line: Line) -> Level {
  claim result == @queue(line).bits.size

  @buffers[line].gauge.level
}

// Builds the next frame. Each call is one tick of the link's frame clock.
pub simd fn Multiplexer.next_frame(edit self) -> Frame {
  claim never allocates
  claim never panics
  claim every at in 0..32 { bits_in(result)[at] == sync_bit(at) }
  claim has_trailer(bits_in(result), (old self).number())
  claim @number() == (old self).number() +% 1

  // A line's bits of the frame, and what it has left, come from that line alone.
  claim every line in 0..line_count {
    lane_of(bits_in(result), line) == (old self).queue(line).next_cargo().lane(line)
  }

  claim every line in 0..line_count { @queue(line) == (old self).queue(line).after_sending() }

  var lanes = [[u64(0); 4]; line_count], checked = [[u64(0); 4]; line_count]
  for line in 0..line_count { (lanes[line], checked[line]) = @buffers[line].next_lane() }

  prove every line in 0..line_count {
    lane_of(bits_in(join(lanes)), line) == (old self).queue(line).next_cargo().lane(line)
  } by {
    frame.joining_keeps_a_lane(lanes, line, (old self).queue(line).next_cargo())
  }

  var built = join(lanes)
  lane_checks = crc16_of_each(checked)
  write_trailer(edit built, @next_number, lane_checks)

  proof trailer.the_number_is_plain(built)
  prove every line in 0..line_count {
    lane_of(bits_in(built), line) == lane_of(bits_in(join(lanes)), line)
  }

  prove every line in 0..line_count { not plain.is_damaged(bits_in(built), line) } by {
    trailer.a_lane_check_is_plain(built, line, lane_checks[line])
  }

  @next_number +%= 1
  built
}

inline fn Buffer.fill(edit self, stream: Bits, from: Size, to: Size) {
  require from <= to <= stream.size

  claim @queue() == (old self).queue().after_feeding(stream.list()[from..to])

  level = @gauge.level
  admitted = @gauge.admit(to - from)
  for done in 0..admitted by block_bits {
    invariant every bit in 0..64 * buffer_words {
      bit_of(@words, bit)
        == if bit < level {
          bit_of(old @words, bit)
        } else {
          bit < level + min(done, admitted) and stream.list()[from + bit - level]
        }
    }

    block = stream.block_at(from + done, min(admitted - done, block_bits))
    store_block(edit @words, level + done, block)
  }
}

// Returns the lane, and what its check covers.
inline fn Buffer.next_lane(edit self) -> (Lane, Block) {
  claim every line in 0..line_count { carries(result.0, line, (old self).queue().next_cargo()) }
  claim every line in 0..line_count {
    bits_of(result.1, 256) == checked_bits((old self).queue().next_cargo().lane(line))
  }

  claim @queue() == (old self).queue().after_sending()

  load = @gauge.release()
  packed = pack(load, load_block(@words, 0))
  spec cargo = (old self).queue().next_cargo()
  prove every line in 0..line_count {
    every place in 8..256 { bit_of(packed, place) == cargo.lane_bit(line, place) }
  } by {
    lane.packing_is_plain(load, load_block(@words, 0), line, place)
  }

  prove every line in 0..line_count {
    bits_of(checked_block(packed, load), 256) == checked_bits(cargo.lane(line))
  } by {
    plain.an_undamaged_lane_reads_back(cargo, line)
    lane.checking_is_plain(packed, load, cargo.lane(line))
  }

  // What's left fits in one word, as `release` claims.
  rest = load_block(@words, load.size)[0]
  @words = [0; buffer_words]
  @words[0] = rest
  prove every bit in 0..64 * buffer_words {
    bit_of(@words, bit) == bit_of(old @words, load.size + bit)
  }

  (packed, checked_block(packed, load))
}
