// Runs clocks that are one part per million on either side of each end of the tolerance. They take
// too many frames to tell apart for an ordinary test.

import clockmux { Bits, Receiver, Simulation, Source }
import random

const frames = 500_000

fn check(holds: Bool, rule: Str) {
  if not holds { panic("expected that {rule}") }
}

fn main() {
  var rng = random.new(1)
  var sources = [Source { bits: Bits() }; 4]
  for line, offset_ppm in [i32(-2096), 2096, -2097, 2097] {
    sources[line] = Source { bits: Bits.from_bytes(rng.bytes(30 * frames)), offset_ppm }
  }

  var simulation = Simulation(sources), receiver = Receiver(), streams = [Bits(); 4]
  while not simulation.is_finished() {
    for chunk in simulation.next_frame().chunks(100) { receiver.receive_into(chunk, edit streams) }
  }

  receiver.finish_into(edit streams)
  for line in 0..3 {
    check(streams[line] == sources[line].bits, "line {line} is intact")
    measured = receiver.reading(line).offset_ppm() else panic("line {line} has no rate")
    check((measured - F64(sources[line].offset_ppm)).abs() < 0.3, "line {line} has its own rate")
  }

  for line in 0..2 {
    check(receiver.reading(line).alarm() is none, "line {line} has no alarm")
  }

  check(receiver.reading(2).alarm() == :too_slow, "line 2 is too slow")
  check(receiver.reading(3).alarm() == :too_fast, "line 3 is too fast")
}
