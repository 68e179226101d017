// A frame in which the link loses or gains bits is dropped, and no line is blamed for it.

import clockmux { Alarm }
import ./helpers { message, message_link, received, with_ones_before, without_byte }

fn message_without(from: Size, to: Size) -> Text {
  digits = "{message()}"
  digits[..from] + digits[to..]
}

test "a lost byte costs two frames, and raises no alarm" {
  for stream in received(without_byte(message_link(), 6410)) {
    expect stream.reading.alarm() is none and stream.reading.offset_ppm() == 0.0
    expect stream.reading.gaps == 1 and stream.reading.frames == 98
    expect stream.bits.size == 23_443 and "{stream.bits}" == message_without(11_925, 12_402)
  }
}

test "a gained byte costs one frame, and raises no alarm" {
  for stream in received(with_ones_before(message_link(), 6410)) {
    expect stream.reading.alarm() is none
    expect stream.reading.gaps == 1 and stream.reading.frames == 99
    expect stream.bits.size == 23_682 and "{stream.bits}" == message_without(11_925, 12_163)
  }
}

test "a slip leaves each line with its own alarm" {
  streams = received(without_byte(message_link([0, 2000, -20_000, 20_000]), 6410))
  alarms: List<Alarm?> = [none, none, :too_slow, :too_fast]
  expect streams.map(stream => stream.reading.alarm()) == alarms
}
