// A frame in which the link loses or gains bits is dropped, and no line is blamed for it.

import clockmux { Alarm, Reading, Receiver }
import ./helpers {
  bools_of, bytes_of, chunk_size, message, message_link, mixed_link, random_sources, received,
  received_by, six_frames, whole_link, with_ones_before, without_byte,
}

fn message_without(from: Size, to: Size) -> Text {
  digits = "{message()}"
  digits[..from] + digits[to..]
}

test "a lost byte costs two frames, and raises no alarm" {
  for stream in received(without_byte(message_link(), 7210), chunk_size()) {
    expect stream.reading.alarm() is none and stream.reading.offset_ppm() == 0.0
    expect stream.reading.gaps == 1 and stream.reading.frames == 98 and stream.reading.has_ended
    expect stream.bits.size == 23_443 and "{stream.bits}" == message_without(11_925, 12_402)
  }
}

test "a gained byte costs one frame, and raises no alarm" {
  for stream in received(with_ones_before(message_link(), 7210), chunk_size()) {
    expect stream.reading.alarm() is none
    expect stream.reading.gaps == 1 and stream.reading.frames == 99 and stream.reading.has_ended
    expect stream.bits.size == 23_682 and "{stream.bits}" == message_without(11_925, 12_163)
  }
}

test "a slip leaves each line with its own alarm" {
  streams = received(without_byte(mixed_link(), 7210), chunk_size())
  alarms: List<Alarm?> = [none, none, :too_slow, :too_fast]
  expect streams.map(stream => stream.reading.alarm()) == alarms
}

test "a frame that lost or gained bytes is followed by a gap, even if no whole frame follows it" {
  link = six_frames()
  slipped =
    each(concat([link[..664], link[665..]]), concat([link[..780], "ten bytes!", link[780..]]))

  var receiver = Receiver()
  _ = received_by(edit receiver, slipped, each(1, 50, 1000), should_finish: false)
  for line in 0..4 { expect receiver.reading(line).gaps == 1 }
}

test "a slip of any part of a frame is a gap as soon as the next sync word is due" {
  bools = bools_of(six_frames())
  (at, has_lost_bits) = (each(1152 + 32, 1500, 2303), each(false, true))
  for size in 1..1152 {
    rest = if has_lost_bits {
      copy bools[at + size..]
    } else {
      bools[100..100 + size] + bools[at..]
    }

    link = bytes_of(bools[..at] + rest)
    var receiver = Receiver()
    _ = received_by(edit receiver, link[..2 * 144 + 4], 1 + size % 271, should_finish: false)
    expect receiver.is_hunting() and receiver.reading(size % 4).gaps == 1
  }
}

// A slip starts anywhere after the sync word of frame 2, and is shorter than a frame.
type SlipStart = Int where 2304 + 32 <= it < 3456
type SlipSize = Int where 1 <= it < 1152

test "any slip reads as a gap, and as if its frames had never been sent" (
  at: SlipStart,
  size: SlipSize,
  has_lost_bits: Bool,
) {
  link = whole_link(random_sources(1, 200, [-2096, 0, 700, 2096]))
  bools = bools_of(link)
  rest = if has_lost_bits { copy bools[at + size..] } else { bools[1..1 + size] + bools[at..] }

  // After a loss, the next frame has begun by the time that the hunt starts.
  expected = received(concat([link[..288], link[if has_lost_bits { 576 } else { 432 }..]]))
  for line, stream in received(bytes_of(bools[..at] + rest)) {
    expect stream.reading.alarm() is none and stream.bits == expected[line].bits
    expect stream.reading == Reading { ..expected[line].reading, gaps: 1 }
  }
}
