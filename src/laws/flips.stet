// What flipped bits do to a frame, from the bytes that `next_frame` returns to what `receive` does.

import ../bits { bits_in }
import ../frame { Line }
import ../multiplexer { Multiplexer }
import ../plain {
  Flips, Notice, Tally, agrees_except_at, check_in, data_bit_at, differs_only_by,
  has_only_lone_flag_flips, lane_of,
}
import ../reading { Reading }
import ../receiver { Receiver, Stream }
import ../report { notices_of }
import ../rigging/hearing { delivers_a_frame, hear, hold, is_between_frames, pending }
import ../rigging/sending { FrameBit, flipped, frame_from, next_cargos }
import ../rigging/trip { trip_of }

// The flipped bit can be any of the frame's, including the sync word's. If the frame is a jump, a
// flip in its number or the number's check hides that for now.
pub fn a_flipped_bit_changes_nothing_else(
  mux: Multiplexer,
  edit receiver: Receiver,
  chunk: [u8],
  is_last: Bool,
  at: Int,
  line: Line,
) -> Stream {
  spec trip = trip_of(mux, old receiver, chunk, line)
  spec tally = trip.earlier.tally.after_cargo(trip.cargo)

  proved require not receiver.is_hunting() and delivers_a_frame(receiver, chunk, is_last)
  proved require agrees_except_at(trip.sent, trip.heard(), at)

  claim not receiver.is_hunting()
    and pending(receiver, []) == if is_last { [] } else { trip.link[1152..] }
  claim agrees_except_at(trip.cargo.bits, result.bits.list(), data_bit_at(line, at))
  claim result.reading.tally().measures_the_same_as(tally.after_jump(trip.jump, false))
    or (1024 <= at < 1088 and result.reading.tally().measures_the_same_as(tally))

  proof {
    plain.one_flip_is_one_sync_error(trip.link, at)
    plain.a_listener_takes_one_frame(trip.earlier, bits_in(chunk), is_last)
    plain.a_cargo_survives_one_flip(trip.cargo, line, trip.sent, trip.heard(), at)
    plain.one_flip_is_not_several(next_cargos(mux), trip.sent, trip.heard(), at)
    plain.a_number_is_never_misread(:pair(at, at), trip.sent, trip.heard())
    if not (1024 <= at < 1088) { plain.a_number_needs_only_its_bits(trip.sent, trip.heard()) }
  }

  hear(edit receiver, chunk, is_last, line)
}

// The same harm, as a user would look for it. The frame that was held comes out unchanged, and the
// receiver is left ready for another such frame.
pub fn a_flip_changes_no_length_alarm_or_rate(
  mux: Multiplexer,
  edit receiver: Receiver,
  at: FrameBit,
  line: Line,
) -> Bool {
  proved require is_between_frames(receiver)

  claim result and is_between_frames(receiver)

  sent = frame_from(mux)
  var undisturbed = copy receiver
  clean_before = hold(edit undisturbed, sent, proof_only(-1), line)
  noisy_before = hold(edit receiver, flipped(sent, at), proof_only(at), line)
  proof bits.strings_are_equal_if_their_bits_are(clean_before.bits, noisy_before.bits)
  proof report.reports_are_equal_if_their_notices_are(clean_before.reports, noisy_before.reports)

  var disturbed = copy receiver
  clean = a_flipped_bit_changes_nothing_else(mux, edit undisturbed, [], true, -1, line)
  noisy = a_flipped_bit_changes_nothing_else(mux, edit disturbed, [], true, at, line)
  var expected = Reading {
    ..clean.reading,
    outvoted_flags: noisy.reading.outvoted_flags,
    damaged_lanes: noisy.reading.damaged_lanes,
    damaged_slow_frames: noisy.reading.damaged_slow_frames,
    damaged_fast_frames: noisy.reading.damaged_fast_frames,
  }

  // A damaged number hides any jump until a later frame.
  if 1024 <= at < 1088 and noisy.reading != expected {
    expected.gaps = clean_before.reading.gaps
    expected.skipped_frames = clean_before.reading.skipped_frames
  }

  noisy_before == clean_before
    and noisy.bits.size == clean.bits.size
    and noisy.reading == expected
    and (noisy.reading.bits_per_frame() is none) == (clean.reading.bits_per_frame() is none)
}

// One copy of each of the frame's twelve flags can be flipped at once, in lanes of any size. That
// isn't damage, so the only report is of a jump that was due anyway.
pub fn flipped_flags_change_nothing(
  mux: Multiplexer,
  edit receiver: Receiver,
  chunk: [u8],
  is_last: Bool,
  line: Line,
) -> Stream {
  spec trip = trip_of(mux, old receiver, chunk, line)

  proved require not receiver.is_hunting() and delivers_a_frame(receiver, chunk, is_last)
  proved require has_only_lone_flag_flips(trip.sent, trip.heard())

  claim not receiver.is_hunting()
    and pending(receiver, []) == if is_last { [] } else { trip.link[1152..] }
  claim result.bits.list() == trip.cargo.bits
  claim notices_of(result.reports) == trip.due().notices
  claim result.reading.tally() == Tally {
    ..trip.due().tally.after_cargo(trip.cargo),
    outvoted_flags: result.reading.outvoted_flags,
  }

  proof {
    plain.a_listener_takes_one_frame(trip.earlier, bits_in(chunk), is_last)
    plain.a_cargo_survives_flipped_flags(trip.cargo, line, trip.sent, trip.heard())
    plain.an_undamaged_lane_reads_back(trip.cargo, line)
    plain.flipped_flags_are_no_damage(line, trip.sent, trip.heard())
  }

  hear(edit receiver, chunk, is_last, line)
}

// After two flips or a burst, a lane is reported as damaged, or has just the bits and alarm that
// were sent. Any jump that's reported is the real one, and it's only left out if the number fails
// its check.
pub fn a_lane_is_right_or_reported(
  mux: Multiplexer,
  edit receiver: Receiver,
  chunk: [u8],
  is_last: Bool,
  flips: Flips,
  line: Line,
) -> Stream {
  spec trip = trip_of(mux, old receiver, chunk, line)

  proved require delivers_a_frame(receiver, chunk, is_last)
  proved require differs_only_by(flips, trip.sent, trip.heard())

  claim if result.reading.damaged_lanes == trip.earlier.tally.damaged_lanes {
    result.bits.list() == trip.cargo.bits
      and result.reading.tally().measures_the_same_as(trip.due().tally.after_cargo(trip.cargo))
      and notices_of(result.reports) == trip.due().notices
  } else {
    damage = Notice { is_jump: false, position: trip.earlier.position, size: result.bits.size }
    notices_of(result.reports) == trip.due().notices + [damage]
      or (notices_of(result.reports) == [damage] and plain.number_in(trip.heard()) is none)
  }

  proof {
    plain.a_listener_takes_one_frame(trip.earlier, bits_in(chunk), is_last)
    plain.a_number_is_never_misread(flips, trip.sent, trip.heard())
    plain.a_wrong_lane_is_damaged(flips, trip.cargo, line, trip.sent, trip.heard())
  }

  hear(edit receiver, chunk, is_last, line)
}

// Anything at all can happen to the other lanes and their checks.
pub fn damage_touches_no_other_lane(
  mux: Multiplexer,
  edit receiver: Receiver,
  chunk: [u8],
  is_last: Bool,
  line: Line,
) -> Stream {
  spec trip = trip_of(mux, old receiver, chunk, line)

  proved require delivers_a_frame(receiver, chunk, is_last)
  proved require every at in 1024..1088 { trip.link[at] == trip.sent[at] }
  proved require lane_of(trip.heard(), line) == lane_of(trip.sent, line)
  proved require check_in(trip.heard(), line) == check_in(trip.sent, line)

  claim result.bits.list() == trip.cargo.bits and notices_of(result.reports) == trip.due().notices
  claim result.reading.tally() == trip.due().tally.after_cargo(trip.cargo)

  proof {
    plain.a_listener_takes_one_frame(trip.earlier, bits_in(chunk), is_last)
    plain.a_number_needs_only_its_bits(trip.sent, trip.heard())
    plain.an_undamaged_lane_reads_back(trip.cargo, line)
    prove not plain.is_damaged(trip.heard(), line)
  }

  hear(edit receiver, chunk, is_last, line)
}
