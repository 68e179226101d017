// A frame in which the link loses or gains bits is dropped, and no line is blamed for it.

import clockmux { Alarm, Bits, Reading, Receiver }
import ./helpers {
  chunk_size, message, message_link, mixed_link, random_sources, received, whole_link,
  with_ones_before, without_byte,
}
import ./model { bools_of, bytes_of }

fn message_without(from: Size, to: Size) -> Text {
  digits = "{message()}"
  digits[..from] + digits[to..]
}

test "a frame is held until the next sync word has passed, or the link is finished" {
  (link, size) = (message_link(), chunk_size())
  expect link.size == 14_544
  var receiver = Receiver(), streams = [Bits(); 4], done = 0
  for (end, bits) in [(147, 0), (148, 238), (14_544, 23_850)] {
    for chunk in link[done..end].chunks(size) { receiver.receive_into(chunk, edit streams) }
    expect streams.all(stream => stream.size == bits)
    for line in 0..4 { expect not receiver.reading(line).has_ended }
    done = end
  }

  for line, last in receiver.finish() {
    streams[line].extend(last.bits)
    expect last.bits.size == 70 and streams[line] == message()
    expect last.reading.frames == 100 and last.reading.offset_ppm() == 0.0
    expect last.reading.gaps == 0 and last.reading.alarm() is none and last.reading.has_ended
  }
}

test "a lost byte costs two frames, and raises no alarm" {
  for stream in received(without_byte(message_link(), 7210), chunk_size()) {
    expect stream.reading.alarm() is none and stream.reading.offset_ppm() == 0.0
    expect stream.reading.gaps == 1 and stream.reading.frames == 98 and stream.reading.has_ended
    expect stream.bits.size == 23_443 and "{stream.bits}" == message_without(11_925, 12_402)
  }
}

test "a gained byte costs one frame, and raises no alarm" {
  for stream in received(with_ones_before(message_link(), 7210), chunk_size()) {
    expect stream.reading.alarm() is none
    expect stream.reading.gaps == 1 and stream.reading.frames == 99 and stream.reading.has_ended
    expect stream.bits.size == 23_682 and "{stream.bits}" == message_without(11_925, 12_163)
  }
}

test "a slip leaves each line with its own alarm" {
  streams = received(without_byte(mixed_link(), 7210), chunk_size())
  alarms: List<Alarm?> = [none, none, :too_slow, :too_fast]
  expect streams.map(stream => stream.reading.alarm()) == alarms
}

// A slip starts anywhere after the sync word of frame 2, and is shorter than a frame.
type SlipStart = Int where 2304 + 32 <= it < 3456
type SlipSize = Int where 1 <= it < 1152

test "any slip reads as a gap, and as if its frames had never been sent" (
  at: SlipStart,
  size: SlipSize,
  has_lost_bits: Bool,
) {
  link = whole_link(random_sources(1, 200, [-2096, 0, 700, 2096]))
  bools = bools_of(link)
  rest = if has_lost_bits { copy bools[at + size..] } else { bools[1..1 + size] + bools[at..] }

  // After a loss, the next frame has begun by the time that the hunt starts.
  expected = received(concat([link[..288], link[if has_lost_bits { 576 } else { 432 }..]]))
  for line, stream in received(bytes_of(bools[..at] + rest)) {
    expect stream.reading.alarm() is none and stream.bits == expected[line].bits
    expect stream.reading == Reading { ..expected[line].reading, gaps: 1 }
  }
}
