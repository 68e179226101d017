// When a line raises an alarm, which one it shows, and whether that's doubtful.

import clockmux { Alarm, Bits, Multiplexer, Receiver, Simulation }
import ./common { frames_from }
import ./helpers {
  alarm_places, chunk_size, damage, flipped, is_doubtfully_fast, message, message_link,
  message_sources, mixed_link, next_frames, random_sources, received, received_by, whole_link,
}

test "a slow line raises its alarm, and loses nothing" {
  sources = random_sources(1, 6000, [0, -3000, 0, 0])
  slow = received(whole_link(sources))[1]
  expect slow.reading.alarm() == :too_slow and slow.bits == sources[1].bits
}

test "a stopped line raises its alarm at once, and no bits are made up for it" {
  var simulation = Simulation(random_sources(1, 100, [-1_000_000; 4])), receiver = Receiver()
  expect received_by(edit receiver, simulation.next_frame())[3].reading.alarm() == :too_slow
  receiver.reset_readings()
  stopped = received_by(edit receiver, next_frames(edit simulation, 5))[3]
  expect stopped.bits.size == 0 and stopped.reading.offset_ppm() == -1e6
}

test "a fast line is intact up to its alarm, and then has no measured rate" {
  sources = random_sources(1, 6000, [0, 0, 3000, 0])
  var simulation = Simulation(sources), receiver = Receiver(), streams = [Bits(); 4]
  while receiver.reading(2).alarm() is none {
    expect not simulation.is_finished()
    receiver.receive_into(simulation.next_frame(), edit streams)
  }

  expect "{sources[2].bits}".starts_with("{streams[2]}")
  expect receiver.reading(2).alarm() == :too_fast and receiver.reading(2).offset_ppm() is none
}

test "bad clocks give no report, and no doubt" {
  streams = received(mixed_link(), chunk_size())
  alarms: List<Alarm?> = [none, none, :too_slow, :too_fast]
  expect streams.map(stream => stream.reading.alarm()) == alarms
  for stream in streams {
    expect stream.reports == [] and not stream.reading.is_alarm_doubtful()
  }
}

test "an alarm is doubtful if only damaged lanes raised it" {
  streams = received(flipped(mixed_link(), 50, alarm_places), chunk_size())
  alarms: List<Alarm?> = [:too_fast, :too_fast, :too_slow, :too_fast]
  expect streams.map(stream => stream.reading.alarm()) == alarms
  expect streams.map(stream => stream.reading.is_alarm_doubtful()) == [true, true, false, false]
  for line, (bits, at) in [(238, 11_925), (239, 11_948), (234, 11_718), (239, 11_950)] {
    expect streams[line].reports == [damage(bits, at)]
  }
}

test "a damaged end can look too slow, which is doubtful too" {
  for stream in received(flipped(message_link(), 100, alarm_places)) {
    expect stream.reading.alarm() == :too_slow and stream.reading.is_alarm_doubtful()
  }
}

test "a real alarm is shown in place of a faked one of the other kind" {
  streams = received(flipped(mixed_link(), 50, [266, 522]), chunk_size())
  expect streams.map(stream => stream.reading.damaged_lanes) == [0, 0, 1, 0]
  expect streams.map(stream => stream.reports) == [[], [], [damage(239, at: 11_718)], []]
  expect streams[2].reading.alarm() == :too_slow and not streams[2].reading.is_alarm_doubtful()
}

test "a line is too fast if only suspect lanes raised either alarm" {
  link = flipped(flipped(message_link(), 100, [261, 517]), 50, [261, 517])
  expect is_doubtfully_fast(received(link)[1])
}

// Line 1's clock is stopped.
fn dead_link(frames: Size) -> List<u8> {
  var simulation = Simulation(message_sources([0, -1_000_000, 0, 0]))
  next_frames(edit simulation, frames)
}

test "a dead line is too slow, though a suspect lane says that it's too fast" {
  reading = received(flipped(dead_link(200), 50, [265, 521]), chunk_size())[1].reading
  expect reading.slow_frames == 199 and reading.fast_frames == 1
  expect reading.alarm() == :too_slow and not reading.is_alarm_doubtful()
}

test "a slow lane with one flip outranks a suspect fast one, but a suspect slow lane doesn't" {
  (fast, flips) = (each(0, 1), each(1, 2))
  link = flipped(flipped(dead_link(2), fast, [265, 521]), 1 - fast, [401, 405][..flips])
  reading = received(link)[1].reading
  expect reading.slow_frames == 1 and reading.fast_frames == 1 and reading.is_alarm_doubtful()
  expect reading.alarm() == if flips == 1 { :too_slow } else { :too_fast }
}

test "a line that overflows and then dies is too fast, unless the lane that says so is suspect" {
  var mux = Multiplexer()
  for line in [0, 2, 3] { mux.end(line) }
  mux.feed_range(1, message(), 0, 304)
  link = frames_from(edit mux, 10)

  one_flip = received(flipped(link, 0, [401]))[1].reading
  expect one_flip.alarm() == :too_fast and one_flip.is_alarm_doubtful()
  expect one_flip.offset_ppm() is none

  two_flips = received(flipped(link, 0, [401, 405]))[1].reading
  expect two_flips.alarm() == :too_slow and not two_flips.is_alarm_doubtful()
}
