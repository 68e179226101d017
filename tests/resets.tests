// What `reset_readings` clears, and what it keeps.

import clockmux { Alarm, Bits, Reading, Receiver, Simulation }
import ./helpers {
  alarm_places, chunk_size, damage, flipped, message_link, mixed_link, next_frames, random_sources,
  received, received_by,
}

test "an alarm stays until the readings are reset, and a mended line recovers" {
  (offset, alarm) = each((i32(500_000), Alarm.too_fast), (i32(-500_000), Alarm.too_slow))
  var simulation = Simulation(random_sources(1, 12_000, [offset, 0, 0, 0])), receiver = Receiver()
  _ = receiver.receive(next_frames(edit simulation, 5))
  simulation.set_offset(0, 0)
  expect receiver.receive(next_frames(edit simulation, 100))[0].reading.alarm() == alarm
  receiver.reset_readings()
  reading = receiver.receive(next_frames(edit simulation, 100))[0].reading
  expect reading.alarm() is none and reading.offset_ppm() == 0.0
}

test "a frame counts in the period in which it's delivered" {
  var simulation = Simulation(random_sources(1, 1000, [0; 4])), receiver = Receiver()
  expect receiver.receive(next_frames(edit simulation, 3))[0].reading.frames == 2
  receiver.reset_readings()
  expect receiver.finish()[0].reading == Reading { frames: 1, bits: 238, stuffed_frames: 1 }
}

test "a reset clears the counts of damage" {
  var receiver = Receiver()
  _ = receiver.receive(flipped(mixed_link(), 50, alarm_places))
  receiver.reset_readings()

  // Only the slow line's end is in the frame that's still held.
  for line in 0..4 {
    expect receiver.reading(line) == Reading { has_ended: line != 2 }
  }
}

test "a reset clears the skipped frames, and keeps the expected number" {
  var receiver = Receiver()
  _ = receiver.receive(message_link()[10 * 144..20 * 144])
  receiver.reset_readings()
  for stream in received_by(edit receiver, message_link()[20 * 144..]) {
    expect stream.reading.gaps == 0 and stream.reading.skipped_frames == 0 and stream.reports == []
  }
}

test "a position outlasts a reset, and starts again after a finish" {
  (link, size) = (flipped(message_link(), 50, [401]), chunk_size())
  var receiver = Receiver(), streams = [Bits(); 4]
  receiver.receive_into(link[..21 * 144], edit streams)
  receiver.reset_readings()
  expect received_by(edit receiver, link[21 * 144..], size)[1].reports == [damage(238, at: 11_925)]
  expect received_by(edit receiver, link, size)[1].reports == [damage(238, at: 11_925)]
}

test "a dead link gives no bits, and its gap outlasts a reset" {
  var receiver = Receiver()
  for stream in receiver.receive(List.filled(1000, each(u8(0), 0xff))) {
    expect stream.bits.size == 0 and stream.reading.gaps == 1
  }

  receiver.reset_readings()
  expect receiver.is_hunting() and receiver.reading(0).gaps == 1
}

test "a reset hides an earlier overflow, so a line that lost a bit looks whole" {
  link = message_link([0, 3500, 0, 0])
  in_one_period = received(link)[1]
  expect in_one_period.bits.size == 23_919 and in_one_period.reading.alarm() == :too_fast

  var receiver = Receiver()
  var bits = copy receiver.receive(link[..14_400])[1].bits
  receiver.reset_readings()
  rest = received_by(edit receiver, link[14_400..])[1]
  bits.extend(rest.bits)
  expect bits == in_one_period.bits and rest.reports == []
  expect rest.reading.has_ended and rest.reading.alarm() is none and rest.reading.gaps == 0
  expect rest.reading.bits == 238 and rest.reading.frames == 1
}
