import clockmux { Alarm, Bits, Multiplexer, OffsetPpm, Reading, Receiver, Simulation }
import ./helpers {
  GoodOffset, next_frames, random_sources, received, received_by, whole_link, with_outvoted_flags,
}

test "a good clock is measured to within a bit, with no alarm" (offsets: [GoodOffset; 4]) {
  sources = random_sources(1, 30_000, [offsets[0], offsets[1], offsets[2], offsets[3]])
  var simulation = Simulation(sources)
  for line, stream in received(next_frames(edit simulation, 1000)) {
    expect stream.reading.alarm() is none
    expect stream.reading.offset_ppm() is some(ppm) and (ppm - F64(offsets[line])).abs() < 4.2
  }
}

test "a nominal clock is stuffed in every other frame" {
  var simulation = Simulation(random_sources(1, 1000, [0; 4])), receiver = Receiver()
  expect receiver.reading(0).offset_ppm() is none
  reading = received_by(edit receiver, next_frames(edit simulation, 10))[0].reading
  expect reading == Reading { frames: 10, bits: 2385, stuffed_frames: 5 }
  expect reading.bits_per_second(1_152_000.0) == 238_500.0
}

test "a stream that ends raises no alarm, and keeps its measured rate" {
  // The shorter stream ends one bit before its clock has run for ten frames.
  (bytes, bits) = each((302, 2384), (310, 2385))
  var simulation = Simulation(random_sources(1, bytes, [0; 4]))
  reading = received(next_frames(edit simulation, 50))[0].reading
  expect reading.alarm() is none and reading.frames == 10 and reading.bits == bits
}

test "a slow line raises its alarm, and loses nothing" {
  sources = random_sources(1, 6000, [0, -3000, 0, 0])
  slow = received(whole_link(sources))[1]
  expect slow.reading.alarm() == :too_slow and slow.bits == sources[1].bits
}

test "a stopped line raises its alarm at once, and no bits are made up for it" {
  var simulation = Simulation(random_sources(1, 100, [-1_000_000; 4])), receiver = Receiver()
  expect received_by(edit receiver, simulation.next_frame())[3].reading.alarm() == :too_slow
  receiver.reset_readings()
  stopped = received_by(edit receiver, next_frames(edit simulation, 5))[3]
  expect stopped.bits.size == 0 and stopped.reading.offset_ppm() == -1e6
}

test "a fast line is intact up to its alarm, and then has no measured rate" {
  sources = random_sources(1, 6000, [0, 0, 3000, 0])
  var simulation = Simulation(sources), receiver = Receiver(), streams = [Bits(); 4]
  while receiver.reading(2).alarm() is none {
    expect not simulation.is_finished()
    receiver.receive_into(simulation.next_frame(), edit streams)
  }

  expect "{sources[2].bits}".starts_with("{streams[2]}")
  expect receiver.reading(2).alarm() == :too_fast and receiver.reading(2).offset_ppm() is none
}

test "an alarm stays until the readings are reset, and a mended line recovers" {
  (offset, alarm) = each((i32(500_000), Alarm.too_fast), (i32(-500_000), Alarm.too_slow))
  var simulation = Simulation(random_sources(1, 12_000, [offset, 0, 0, 0])), receiver = Receiver()
  _ = receiver.receive(next_frames(edit simulation, 5))
  simulation.set_offset(0, 0)
  expect receiver.receive(next_frames(edit simulation, 100))[0].reading.alarm() == alarm
  receiver.reset_readings()
  reading = receiver.receive(next_frames(edit simulation, 100))[0].reading
  expect reading.alarm() is none and reading.offset_ppm() == 0.0
}

test "a frame counts in the period in which it's delivered" {
  var simulation = Simulation(random_sources(1, 1000, [0; 4])), receiver = Receiver()
  expect receiver.receive(next_frames(edit simulation, 3))[0].reading.frames == 2
  receiver.reset_readings()
  expect receiver.finish()[0].reading == Reading { frames: 1, bits: 238, stuffed_frames: 1 }
}

test "a line with any clock never disturbs the others" (seed: u32, offset_ppm: OffsetPpm) {
  healthy = random_sources(1, 6000, [-2096, -7, 900, 2096])
  var simulation = Simulation(healthy)
  expected = received(next_frames(edit simulation, 180))
  for faulty in 0..4 {
    var sources = healthy
    sources[faulty] = random_sources(seed, 6000, [offset_ppm; 4])[0]
    simulation = Simulation(sources)
    for line, stream in received(next_frames(edit simulation, 180)) {
      if line != faulty {
        expect stream == expected[line]
      } else if Int(offset_ppm).abs() >= 3000 {
        expect stream.reading.alarm() == if offset_ppm > 0 { :too_fast } else { :too_slow }
      }
    }
  }
}

test "a line at the edge of the tolerance can swing by 32 bits, but not by 33" {
  (per_frame, direction) = each((238, -1), (239, 1))
  jitter = each(32, 33)
  stream = random_sources(1, 1000, [0; 4])[0].bits
  var mux = Multiplexer(), receiver = Receiver(), sent = 0
  for frame in 1..=20 {
    due = 32 + per_frame * frame + direction * jitter * (frame % 2)
    mux.feed_range(0, stream, sent, due)
    sent = due
    _ = receiver.receive(mux.next_frame())
  }

  expect (receiver.finish()[0].reading.alarm() is none) == (jitter == 32)
}

test "a line that has just run dry still has its whole buffer" {
  stream = random_sources(1, 100, [0; 4])[0].bits
  for short in 0..238 {
    var mux = Multiplexer(), receiver = Receiver(), streams = [Bits(); 4]
    mux.feed_range(0, stream, 0, short)
    receiver.receive_into(mux.next_frame(), edit streams)
    mux.feed_range(0, stream, short, short + 303)
    for _ in 0..2 { receiver.receive_into(mux.next_frame(), edit streams) }
    receiver.finish_into(edit streams)
    expect "{streams[0]}" == "{stream}".first_bytes(short + 303)
    expect receiver.reading(0).alarm() == :too_slow
  }
}

test "flipping one copy of every flag in every frame changes nothing but a count" {
  link = whole_link(random_sources(1, 3000, [-9000, -700, 1500, 9000]))
  expected = received(link)
  frames = link.size / 144
  for line, stream in received(with_outvoted_flags(link, first_row: each(0..3))) {
    expect stream.bits == expected[line].bits
    expect stream.reading == Reading { ..expected[line].reading, outvoted_flags: 3 * frames }
  }
}
