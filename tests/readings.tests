import clockmux { Alarm, Bits, Reading, Receiver, Simulation }
import ./helpers { GoodOffset, next_frames, random_sources, received, received_by, whole_link }

test "a good clock is measured to within a bit, with no alarm" (offsets: [GoodOffset; 4]) {
  sources = random_sources(1, 30_000, [offsets[0], offsets[1], offsets[2], offsets[3]])
  var simulation = Simulation(sources)
  for line, stream in received(next_frames(edit simulation, 1000)) {
    expect stream.reading.alarm() is none
    expect stream.reading.offset_ppm() is some(ppm) and (ppm - F64(offsets[line])).abs() < 4.2
  }
}

test "a nominal clock is stuffed in every other frame" {
  var simulation = Simulation(random_sources(1, 1000, [0; 4])), receiver = Receiver()
  expect receiver.reading(0).offset_ppm() is none
  reading = received_by(edit receiver, next_frames(edit simulation, 10))[0].reading
  expect reading == Reading { frames: 10, bits: 2385, stuffed_frames: 5 }
  expect reading.bits_per_second(1_152_000.0) == 238_500.0
}

test "a stream that ends raises no alarm, and keeps its measured rate" {
  // The shorter stream ends one bit before its clock has run for ten frames.
  (bytes, bits) = each((302, 2384), (310, 2385))
  var simulation = Simulation(random_sources(1, bytes, [0; 4]))
  reading = received(next_frames(edit simulation, 50))[0].reading
  expect reading.alarm() is none and reading.frames == 10 and reading.bits == bits
}

test "a slow line raises its alarm, and loses nothing" {
  sources = random_sources(1, 6000, [0, -3000, 0, 0])
  slow = received(whole_link(sources))[1]
  expect slow.reading.alarm() == :too_slow and slow.bits == sources[1].bits
}

test "a stopped line raises its alarm at once, and no bits are made up for it" {
  var simulation = Simulation(random_sources(1, 100, [-1_000_000; 4])), receiver = Receiver()
  expect received_by(edit receiver, simulation.next_frame())[3].reading.alarm() == :too_slow
  receiver.reset_readings()
  stopped = received_by(edit receiver, next_frames(edit simulation, 5))[3]
  expect stopped.bits.size == 0 and stopped.reading.offset_ppm() == -1e6
}

test "a fast line is intact up to its alarm, and then has no measured rate" {
  sources = random_sources(1, 6000, [0, 0, 3000, 0])
  var simulation = Simulation(sources), receiver = Receiver(), streams = [Bits(); 4]
  while receiver.reading(2).alarm() is none {
    expect not simulation.is_finished()
    receiver.receive_into(simulation.next_frame(), edit streams)
  }

  expect "{sources[2].bits}".starts_with("{streams[2]}")
  expect receiver.reading(2).alarm() == :too_fast and receiver.reading(2).offset_ppm() is none
}

test "an alarm stays until the readings are reset, and a mended line recovers" {
  (offset, alarm) = each((i32(500_000), Alarm.too_fast), (i32(-500_000), Alarm.too_slow))
  var simulation = Simulation(random_sources(1, 12_000, [offset, 0, 0, 0])), receiver = Receiver()
  _ = receiver.receive(next_frames(edit simulation, 5))
  simulation.set_offset(0, 0)
  expect receiver.receive(next_frames(edit simulation, 100))[0].reading.alarm() == alarm
  receiver.reset_readings()
  reading = receiver.receive(next_frames(edit simulation, 100))[0].reading
  expect reading.alarm() is none and reading.offset_ppm() == 0.0
}

test "a frame counts in the period in which it's delivered" {
  var simulation = Simulation(random_sources(1, 1000, [0; 4])), receiver = Receiver()
  expect receiver.receive(next_frames(edit simulation, 3))[0].reading.frames == 2
  receiver.reset_readings()
  expect receiver.finish()[0].reading == Reading { frames: 1, bits: 238, stuffed_frames: 1 }
}
