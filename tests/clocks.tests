// Simulated lines come out as they went in, whatever the other lines do.

import clockmux { Bits, OffsetPpm, Simulation, Source, tolerance_ppm }
import random
import ./helpers {
  GoodOffset, chunk_size, next_frames, random_sources, received, streams_in, whole_link,
}

expect tolerance_ppm == 2096

test "streams within the tolerance come out bit for bit" (seed: u32, offsets: [GoodOffset; 4]) {
  sources = random_sources(seed, 3000, [offsets[0], offsets[1], offsets[2], offsets[3]])
  for line, bits in streams_in(whole_link(sources)) { expect bits == sources[line].bits }
}

test "a stream can end on any bit, or be empty" {
  var sources = random_sources(1, 0, [-2096, 0, 2096, 0]), rng = random.new(1)
  for _ in 0..520 {
    for line, bits in streams_in(whole_link(sources)) { expect bits == sources[line].bits }
    for line, bit in [false, true, rng.chance(0.5)] { sources[line].bits.push(bit) }
  }
}

test "clocks can wander within the tolerance" (seed: u32) {
  sources = random_sources(seed, 3000, [0; 4])
  var simulation = Simulation(sources), link = List<u8>(), rng = random.new(seed)
  while not simulation.is_finished() {
    simulation.set_offset(rng.below(4), i32(rng.below(2 * 2096 + 1) - 2096))
    link.append(next_frames(edit simulation, rng.below(9)))
  }

  for line, bits in streams_in(link) { expect bits == sources[line].bits }
}

test "a line with any clock never disturbs the others" (seed: u32, offset_ppm: OffsetPpm) {
  healthy = random_sources(1, 6000, [-2096, -7, 900, 2096])
  var simulation = Simulation(healthy)
  expected = received(next_frames(edit simulation, 180))
  for faulty in 0..4 {
    var sources = healthy
    sources[faulty] = random_sources(seed, 6000, [offset_ppm; 4])[0]
    simulation = Simulation(sources)
    for line, stream in received(next_frames(edit simulation, 180)) {
      if line != faulty {
        expect stream == expected[line]
      } else if Int(offset_ppm).abs() >= 3000 {
        expect stream.reading.alarm() == if offset_ppm > 0 { :too_fast } else { :too_slow }
      }
    }
  }
}

test "a simulation runs until every stream's end has been sent" {
  (size, frames) = each((0, 1), (237, 1), (238, 2))
  var bits = Bits()
  for at in 0..size { bits.push(at % 3 == 0) }
  link = whole_link([Source { bits }; 4])
  expect link.size == 144 * frames
  chunks = chunk_size()
  for stream in received(link, chunks) { expect stream.bits == bits and stream.reading.has_ended }
  for stream in received(link[..144], chunks) {
    expect stream.bits == bits and stream.reading.has_ended == (frames == 1)
  }
}
