import clockmux { Simulation, tolerance_ppm }
import random
import ./helpers { GoodOffset, next_frames, random_sources, streams_in, whole_link }

expect tolerance_ppm == 2096

test "streams within the tolerance come out bit for bit" (seed: u32, offsets: [GoodOffset; 4]) {
  sources = random_sources(seed, 3000, [offsets[0], offsets[1], offsets[2], offsets[3]])
  for line, bits in streams_in(whole_link(sources)) { expect bits == sources[line].bits }
}

test "a stream can end on any bit, or be empty" {
  var sources = random_sources(1, 0, [-2096, 0, 2096, 0]), rng = random.new(1)
  for _ in 0..520 {
    for line, bits in streams_in(whole_link(sources)) { expect bits == sources[line].bits }
    for line, bit in [false, true, rng.chance(0.5)] { sources[line].bits.push(bit) }
  }
}

test "clocks can wander within the tolerance" (seed: u32) {
  sources = random_sources(seed, 3000, [0; 4])
  var simulation = Simulation(sources), link = List<u8>(), rng = random.new(seed)
  while not simulation.is_finished() {
    simulation.set_offset(rng.below(4), i32(rng.below(2 * 2096 + 1) - 2096))
    link.append(next_frames(edit simulation, rng.below(9)))
  }

  for line, bits in streams_in(link) { expect bits == sources[line].bits }
}
