// How unevenly a line's bits can arrive before its buffer runs dry or overflows.

import clockmux { Bits, Multiplexer, Receiver, Stream, reserve_bits }
import random { Rng }
import ./helpers { message, random_sources, received }

type Pattern = step_ahead | step_behind | alternating | drawn

fn jitter_at(frame: Int, pattern: Pattern, edit rng: Rng) -> Int {
  match pattern {
    :step_ahead => if frame < 50 { -16 } else { 16 }
    :step_behind => if frame < 50 { 16 } else { -16 }
    :alternating => if frame % 2 == 0 { -16 } else { 16 }
    :drawn => rng.below(33) - 16
  }
}

// Runs line 0 with this much jitter in each frame, and returns what it was fed and what came out.
fn jittered(offset_ppm: Int, jitter: [Int]) -> (Text, Stream) {
  stream = random_sources(1, 30 * jitter.size + 20, [0; 4])[0].bits
  var mux = Multiplexer(), link = List<u8>(), fed = reserve_bits
  mux.feed_range(0, stream, 0, fed)
  for frame, ahead in jitter {
    due = reserve_bits + (frame + 1) * 477 * (1_000_000 + offset_ppm) / 2_000_000 + ahead
    mux.feed_range(0, stream, fed, due)
    fed = due
    link.extend(mux.next_frame())
  }

  mux.end(0)
  while not mux.has_sent_end(0) { link.extend(mux.next_frame()) }
  ("{stream}".first_bytes(fed), received(link)[0])
}

test "a good line that jitters by 16 bits either way comes out bit for bit, with no alarm" {
  (offset_ppm, pattern) = (each(0, -2096, 2096), each(Pattern.all))
  var rng = random.new(1), jitter = List<Int>()
  for frame in 0..1000 { jitter.push(jitter_at(frame, pattern, edit rng)) }
  (fed, stream) = jittered(offset_ppm, jitter)
  expect stream.reading.alarm() is none and stream.reading.has_ended
  expect "{stream.bits}" == fed
}

test "a line at the edge of the tolerance can swing by 32 bits, but not by 33" {
  (per_frame, direction) = each((238, -1), (239, 1))
  jitter = each(32, 33)
  stream = random_sources(1, 1000, [0; 4])[0].bits
  var mux = Multiplexer(), receiver = Receiver(), sent = 0
  for frame in 1..=20 {
    due = 32 + per_frame * frame + direction * jitter * (frame % 2)
    mux.feed_range(0, stream, sent, due)
    sent = due
    _ = receiver.receive(mux.next_frame())
  }

  expect (receiver.finish()[0].reading.alarm() is none) == (jitter == 32)
}

test "a line that has just run dry still has its whole buffer" {
  stream = random_sources(1, 100, [0; 4])[0].bits
  for short in 0..238 {
    var mux = Multiplexer(), receiver = Receiver(), streams = [Bits(); 4]
    mux.feed_range(0, stream, 0, short)
    receiver.receive_into(mux.next_frame(), edit streams)
    mux.feed_range(0, stream, short, short + 303)
    for _ in 0..2 { receiver.receive_into(mux.next_frame(), edit streams) }
    receiver.finish_into(edit streams)
    expect "{streams[0]}" == "{stream}".first_bytes(short + 303)
    expect receiver.reading(0).alarm() == :too_slow
  }
}

test "a line that's one bit short in every frame loses nothing, and is never too fast" {
  stream = random_sources(1, 3000, [0; 4])[0].bits
  var mux = Multiplexer(), link = List<u8>()
  for frame in 0..100 {
    mux.feed_range(2, stream, 237 * frame, 237 * (frame + 1))
    link.extend(mux.next_frame())
  }

  mux.end(2)
  while mux.level(2) > 0 { link.extend(mux.next_frame()) }
  slow = received(link)[2]
  expect "{slow.bits}" == "{stream}".first_bytes(23_700)
  expect slow.reading.alarm() == :too_slow
}

// After its reserve, line 1 is fed each block of the message once a nominal clock has sent it all.
fn fed_in_blocks(block_size: Int) -> Stream {
  var mux = Multiplexer(), link = List<u8>(), fed = 0
  stream = message()
  for line in [0, 2, 3] { mux.end(line) }
  while not mux.has_sent_end(1) {
    blocks = 477 * (link.size / 144 + 1) / (2 * block_size)
    due = min(reserve_bits + block_size * blocks, stream.size)
    mux.feed_range(1, stream, fed, due)
    fed = due
    if fed == stream.size { mux.end(1) }
    link.extend(mux.next_frame())
  }

  received(link)[1]
}

test "a good line that's fed in blocks of 64 bits or more raises an alarm, or loses bits" {
  expect fed_in_blocks(32).bits == message() and fed_in_blocks(32).reading.alarm() is none
  expect fed_in_blocks(64).bits == message() and fed_in_blocks(64).reading.alarm() == :too_slow
  for (block_size, bits) in [(128, 23_340), (256, 22_780)] {
    stream = fed_in_blocks(block_size)
    expect stream.bits.size == bits and stream.reading.alarm() == :too_fast
  }
}
