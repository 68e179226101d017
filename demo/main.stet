// Sends four messages over one noisy link. Three clocks are good, and the fourth is far too fast.

import clockmux { Bits, OffsetPpm, Receiver, Simulation, Source }

fn source(message: Str, offset_ppm: OffsetPpm) -> Source {
  Source { bits: Bits.from_bytes(message.repeat(10_000)), offset_ppm }
}

fn main() {
  sources = [
    source("Mr. Watson, come here. ", -2000),
    source("What hath God wrought? ", -35),
    source("Number, please. ", 1200),
    source("Hold the line. ", 5000),
  ]

  var simulation = Simulation(sources), link = List<u8>()
  while not simulation.is_finished() {
    var frame = simulation.next_frame()
    frame[64] ^= 0xf0  // This flips one of each line's three stuffing flags.
    link.extend(frame)
  }

  var receiver = Receiver(), streams = [Bits(); 4]
  for chunk in link.chunks(53) { receiver.receive_into(chunk, edit streams) }
  receiver.finish_into(edit streams)  // The last frame isn't delivered without this.

  print_row(["line", "clock ppm", "measured", "outvoted", "gaps", "ended", "alarm", "stream"])
  for line, sent in sources {
    reading = receiver.reading(line)
    print_row([
      "{line}",
      "{sent.offset_ppm}",
      reading.offset_ppm().map(ppm => ppm.to_fixed(1)) else "-",
      "{reading.outvoted_flags}",
      "{reading.gaps}",
      if reading.has_ended { "yes" } else { "no" },
      reading.alarm()?.name else "-",
      if streams[line] == sent.bits { "intact" } else { "damaged" },
    ])
  }
}

fn print_row(cells: [Text]) {
  Console.print(cells.map(cell => cell.pad_end(11)).join("").trim_end())
}
