// A false alarm costs a good line nothing of its rate. The main law about rates is in rates.stet.

import ../bits { bits_in }
import ../frame { Frame, Line }
import ../multiplexer { Multiplexer }
import ../plain { Tally, has_only_alarm_flips }
import ../reading { Reading }
import ../rigging/far_end { FarEnd }
import ../rigging/sending { frame_from }

// A multiplexer that's about to send a frame, and what the link makes of that frame.
pub data Crossing { mux: Multiplexer, heard: Frame }

// Returns the line's readings without the flips and with them. They can be in the frames that hold
// its end too, but if it then starts again, they may hide that.
pub fn flipped_alarm_flags_change_no_rate(crossings: [Crossing], line: Line) -> (Reading, Reading) {
  spec shows_every_end = every crossing in crossings {
    crossing.hides_no_end(frame_from(crossing.mux), line)
  }

  proved require every crossing in crossings {
    crossing.only_fakes_an_alarm(frame_from(crossing.mux), line)
  }

  claim if shows_every_end or not result.0.has_restarted {
    identical(result.0.bits_per_frame(), result.1.bits_per_frame())
      and identical(result.0.offset_ppm(), result.1.offset_ppm())
  }

  var clean = FarEnd(), noisy = FarEnd()
  for crossing in crossings {
    invariant give_the_same_rate(
      clean.listener(line).tally,
      noisy.listener(line).tally,
      shows_every_end,
    )

    hear_both(edit clean, edit noisy, crossing, line, proof_only(shows_every_end))
  }

  clean.finish()
  noisy.finish()
  (clean.reading(line), noisy.reading(line))
}

spec fn Crossing.keeps_the_lane(self, sent: Frame, line: Line) -> Bool {
  plain.lane_of(bits_in(@heard), line) == plain.lane_of(bits_in(sent), line)
}

// Whether the line's share of the frame is intact, apart from any copies of its alarm flag if it
// raised no alarm.
spec fn Crossing.only_fakes_an_alarm(self, sent: Frame, line: Line) -> Bool {
  has_only_alarm_flips(bits_in(sent), bits_in(@heard), line)
    and (not @mux.queue(line).next_cargo().has_alarm or @keeps_the_lane(sent, line))
}

spec fn Crossing.hides_no_end(self, sent: Frame, line: Line) -> Bool {
  @mux.queue(line).next_cargo().bits.size >= 238 or @keeps_the_lane(sent, line)
}

// Each faked "too fast" adds one fast frame and one suspect one, and those cancel.
spec fn give_the_same_rate(clean: Tally, noisy: Tally, shows_every_end: Bool) -> Bool {
  clean.frames == noisy.frames
    and clean.bits == noisy.bits
    and clean.fast_frames - clean.suspect_fast_frames
      == noisy.fast_frames - noisy.suspect_fast_frames
    and (clean.has_stopped == noisy.has_stopped or (clean.has_stopped and not shows_every_end))
    and (clean.has_restarted == noisy.has_restarted
      or (clean.has_restarted and not shows_every_end))
}

fn hear_both(
  edit clean: FarEnd,
  edit noisy: FarEnd,
  crossing: Crossing,
  line: Line,
  shows_every_end: ProofOnly<Bool>,
) {
  proved require crossing.only_fakes_an_alarm(frame_from(crossing.mux), line)
  proved require if shows_every_end { crossing.hides_no_end(frame_from(crossing.mux), line) }
  proved require give_the_same_rate(
    clean.listener(line).tally,
    noisy.listener(line).tally,
    shows_every_end,
  )

  claim give_the_same_rate(clean.listener(line).tally, noisy.listener(line).tally, shows_every_end)

  sent = frame_from(crossing.mux)
  proof {
    cargo = crossing.mux.queue(line).next_cargo()
    plain.an_undamaged_lane_reads_back(cargo, line)
    plain.a_number_needs_only_its_bits(bits_in(sent), bits_in(crossing.heard))
    if crossing.keeps_the_lane(sent, line) {
      prove not plain.is_damaged(bits_in(crossing.heard), line)
    } else {
      plain.a_faked_alarm_is_suspect(cargo, line, bits_in(sent), bits_in(crossing.heard))
    }
  }

  clean.hear(sent, [])
  noisy.hear(crossing.heard, [])
}
