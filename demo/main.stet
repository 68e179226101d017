// Sends four messages over one noisy link. Three clocks are good, and the fourth is far too fast.

import clockmux { Bits, OffsetPpm, Receiver, Report, Simulation, Source, frame_bytes }

fn source(message: Str, offset_ppm: OffsetPpm) -> Source {
  Source { bits: Bits.from_bytes(message.repeat(10_000)), offset_ppm }
}

fn main() {
  sources = [
    source("Mr. Watson, come here. ", -2000),
    source("What hath God wrought? ", -35),
    source("Number, please. ", 1200),
    source("Hold the line. ", 5000),
  ]

  var simulation = Simulation(sources), link = List<u8>()
  while not simulation.is_finished() {
    var frame = simulation.next_frame()
    frame[64] ^= 0xf0  // This flips one of each line's three stuffing flags.
    link.extend(frame)
  }

  // Two flipped copies of line 1's alarm flag win their vote, and line 2 gets a wrong data bit.
  for row in 1..=2 { link[1000 * frame_bytes + 32 * row] ^= 0x04 }
  link[2000 * frame_bytes + 50] ^= 0x20

  var receiver = Receiver(), streams = [Bits(); 4], reports = [List<Report>(); 4]
  for chunk in link.chunks(53) {
    receiver.receive_and_report(chunk, edit streams, edit reports)
  }

  // The last frame isn't delivered without this.
  receiver.finish_and_report(edit streams, edit reports)

  print_row([
    "line", "clock ppm", "measured", "outvoted", "gaps", "ended", "alarm", "doubtful", "stream",
  ])
  for line, sent in sources {
    reading = receiver.reading(line)
    print_row([
      "{line}",
      "{sent.offset_ppm}",
      reading.offset_ppm().map(ppm => ppm.to_fixed(1)) else "-",
      "{reading.outvoted_flags}",
      "{reading.gaps}",
      if reading.has_ended { "yes" } else { "no" },
      reading.alarm()?.name else "-",
      if reading.is_alarm_doubtful() { "yes" } else { "no" },
      if streams[line] == sent.bits { "intact" } else { "wrong" },
    ])
  }

  Console.print("")
  for line in 0..4 {
    for report in reports[line] { Console.print("line {line}: {describe(report)}") }
  }
}

fn describe(report: Report) -> Text {
  match report {
    :jump(jump) => "a jump of {jump.frames} frames at bit {jump.position}"
    :damage(damage) => "a damaged lane of {damage.bits} bits at bit {damage.position}"
  }
}

fn print_row(cells: [Text]) {
  Console.print(cells.map(cell => cell.pad_end(11)).join("").trim_end())
}
