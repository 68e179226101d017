// A false alarm costs a good line nothing of its rate. The law about an undamaged link is in
// reports.stet, and those about one flipped bit are in flips.stet.

import ../bits { bits_in }
import ../frame { Frame, Line }
import ../multiplexer { Multiplexer }
import ../plain { Tally, has_only_alarm_flips }
import ../reading { Reading }
import ./flips { frame_from }
import ./rig { FarEnd }

// A multiplexer that's about to send a frame, and what the link makes of that frame.
pub data Crossing { mux: Multiplexer, heard: Frame }

// Whether the line's share of the frame is intact, apart from any copies of its alarm flag if it
// filled the frame and raised no alarm.
spec fn Crossing.only_fakes_an_alarm(self, sent: Frame, line: Line) -> Bool {
  cargo = @mux.queue(line).next_cargo()
  has_only_alarm_flips(bits_in(sent), bits_in(@heard), line)
    and ((cargo.bits.size >= 238 and not cargo.has_alarm)
      or plain.lane_of(bits_in(@heard), line) == plain.lane_of(bits_in(sent), line))
}

spec fn give_the_same_rate(one: Tally, other: Tally) -> Bool {
  one.frames == other.frames
    and one.bits == other.bits
    and one.fast_frames - one.suspect_fast_frames == other.fast_frames - other.suspect_fast_frames
    and one.has_stopped == other.has_stopped
    and one.has_restarted == other.has_restarted
}

// Returns the line's readings without the flips and with them.
pub fn flipped_alarm_flags_change_no_rate(crossings: [Crossing], line: Line) -> (Reading, Reading) {
  proved require every crossing in crossings {
    crossing.only_fakes_an_alarm(frame_from(crossing.mux), line)
  }

  claim identical(result.0.bits_per_frame(), result.1.bits_per_frame())
  claim identical(result.0.offset_ppm(), result.1.offset_ppm())

  var clean = FarEnd(), noisy = FarEnd()
  for crossing in crossings {
    // Each faked alarm adds one fast frame and one suspect one, and those cancel.
    invariant give_the_same_rate(clean.listener(line).tally, noisy.listener(line).tally)

    hear_both(edit clean, edit noisy, crossing, line)
  }

  clean.finish()
  noisy.finish()
  (clean.reading(line), noisy.reading(line))
}

fn hear_both(edit clean: FarEnd, edit noisy: FarEnd, crossing: Crossing, line: Line) {
  proved require crossing.only_fakes_an_alarm(frame_from(crossing.mux), line)
  proved require give_the_same_rate(clean.listener(line).tally, noisy.listener(line).tally)

  claim give_the_same_rate(clean.listener(line).tally, noisy.listener(line).tally)

  sent = frame_from(crossing.mux)
  proof {
    cargo = crossing.mux.queue(line).next_cargo()
    plain.an_undamaged_lane_reads_back(cargo, line)
    plain.a_number_needs_only_its_bits(bits_in(sent), bits_in(crossing.heard))
    if cargo.bits.size >= 238 and not cargo.has_alarm {
      plain.a_faked_alarm_is_suspect(cargo, line, bits_in(sent), bits_in(crossing.heard))
    } else {
      prove not plain.is_damaged(bits_in(crossing.heard), line)
    }
  }

  clean.hear(sent, [])
  noisy.hear(crossing.heard, [])
}
