// Times both ends on a million frames, which is two minutes of four 2.048 Mbit/s lines.

import clockmux { Bits, Receiver, Simulation, Source, frame_bytes }
import random

const frames = 1_000_000

fn report(name: Str, start: MonotonicTime) {
  seconds = (Clock.monotonic() - start).float_seconds()
  gigabits = F64(8 * frame_bytes * frames) / 1e9
  Console.print("{name.pad_end(36)}{(gigabits / seconds).to_fixed(1).pad_start(6)} Gbit/s")
}

fn time_receiver(name: Str, link: [u8], chunk_size: Int) {
  var receiver = Receiver(), streams = [Bits(); 4]
  start = Clock.monotonic()
  for chunk in link.chunks(chunk_size) {
    receiver.receive_into(chunk, edit streams)
    for edit stream in streams {
      if stream.size > 100_000 { stream.clear() }
    }
  }

  report(name, start)
}

fn main() {
  var rng = random.new(1), link = List.filled(frames * frame_bytes, u8(1))
  var sources = [Source { bits: Bits() }; 4]
  for line, offset_ppm in [i32(-2000), -50, 30, 1200] {
    sources[line] = Source { bits: Bits.from_bytes(rng.bytes(30 * frames)), offset_ppm }
  }

  var simulation = Simulation(sources)
  start = Clock.monotonic()
  for at in 0..link.size by frame_bytes {
    link[at..at + frame_bytes].copy_from(simulation.next_frame())
  }

  report("simulate and multiplex", start)
  time_receiver("receive 1500-byte chunks", link, 1500)
  time_receiver("receive single bytes", link, 1)
  shifted = List.filled_by(link.size - 1, at => (link[at] <<% 3) | (link[at + 1] >> 5))
  time_receiver("receive, three bits out of step", shifted, 1500)
  time_receiver("hunt through noise", rng.bytes(link.size), 1500)
}
