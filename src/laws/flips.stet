// What flipped bits do to a frame, from the bytes that `next_frame` returns to what `receive` does.

import ../bits { bits_in }
import ../frame { Line }
import ../multiplexer { Multiplexer }
import ../plain {
  Flips, Notice, Tally, agrees_except_at, check_in, data_bit_at, differs_only_by,
  has_only_lone_flag_flips, holds_one_frame, jump_between, lane_of,
}
import ../reading { Reading }
import ../receiver { Receiver, Stream }
import ../report { notices_of }
import ../rigging/hearing { delivers_a_frame, hear, hold, is_between_frames, pending }
import ../rigging/sending { FrameBit, flipped, frame_from, next_cargos }

// Whether the receiver is in step, and this chunk completes one frame, which can start at any bit.
spec fn completes_a_frame(receiver: Receiver, chunk: [u8], is_last: Bool) -> Bool {
  not receiver.is_hunting() and holds_one_frame(pending(receiver, chunk), is_last)
}

// The flipped bit can be any of the frame's, including the sync word's. If the frame is a jump, a
// flip in its number or the number's check hides that for now.
pub fn a_flipped_bit_changes_nothing_else(
  mux: Multiplexer,
  edit receiver: Receiver,
  chunk: [u8],
  is_last: Bool,
  at: Int,
  line: Line,
) -> Stream {
  spec link = pending(old receiver, chunk)
  spec sent = bits_in(frame_from(mux))
  spec cargo = mux.queue(line).next_cargo()
  spec earlier = (old receiver).listener(line, [])
  spec jump = jump_between(earlier.expected_number, mux.number())
  spec tally = earlier.tally.after_cargo(cargo)

  proved require completes_a_frame(receiver, chunk, is_last)
  proved require agrees_except_at(sent, link[..1152], at)

  claim not receiver.is_hunting()
    and pending(receiver, []) == if is_last { [] } else { link[1152..] }
  claim agrees_except_at(cargo.bits, result.bits.list(), data_bit_at(line, at))
  claim result.reading.tally().measures_the_same_as(tally.after_jump(jump, false))
    or (1024 <= at < 1088 and result.reading.tally().measures_the_same_as(tally))

  proof {
    plain.one_flip_is_one_sync_error(link, at)
    plain.a_listener_takes_one_frame(earlier, bits_in(chunk), is_last)
    plain.a_cargo_survives_one_flip(cargo, line, sent, link[..1152], at)
    plain.one_flip_is_not_several(next_cargos(mux), sent, link[..1152], at)
    plain.a_number_is_never_misread(:pair(at, at), sent, link[..1152])
    if not (1024 <= at < 1088) { plain.a_number_needs_only_its_bits(sent, link[..1152]) }
  }

  hear(edit receiver, chunk, is_last, line)
}

// The same harm, as a user would look for it. The frame that was held comes out unchanged, and the
// receiver is left ready for another such frame.
pub fn a_flip_changes_no_length_alarm_or_rate(
  mux: Multiplexer,
  edit receiver: Receiver,
  at: FrameBit,
  line: Line,
) -> Bool {
  proved require is_between_frames(receiver)

  claim result and is_between_frames(receiver)

  sent = frame_from(mux)
  var undisturbed = copy receiver
  clean_before = hold(edit undisturbed, sent, proof_only(-1), line)
  noisy_before = hold(edit receiver, flipped(sent, at), proof_only(at), line)
  proof bits.strings_are_equal_if_their_bits_are(clean_before.bits, noisy_before.bits)
  proof report.reports_are_equal_if_their_notices_are(clean_before.reports, noisy_before.reports)

  var disturbed = copy receiver
  clean = a_flipped_bit_changes_nothing_else(mux, edit undisturbed, [], true, -1, line)
  noisy = a_flipped_bit_changes_nothing_else(mux, edit disturbed, [], true, at, line)
  var expected = Reading {
    ..clean.reading,
    outvoted_flags: noisy.reading.outvoted_flags,
    damaged_lanes: noisy.reading.damaged_lanes,
    damaged_slow_frames: noisy.reading.damaged_slow_frames,
    damaged_fast_frames: noisy.reading.damaged_fast_frames,
  }

  // A damaged number hides any jump until a later frame.
  if 1024 <= at < 1088 and noisy.reading != expected {
    expected.gaps = clean_before.reading.gaps
    expected.skipped_frames = clean_before.reading.skipped_frames
  }

  noisy_before == clean_before
    and noisy.bits.size == clean.bits.size
    and noisy.reading == expected
    and (noisy.reading.bits_per_frame() is none) == (clean.reading.bits_per_frame() is none)
}

// One copy of each of the frame's twelve flags can be flipped at once, in lanes of any size. That
// isn't damage, so the only report is of a jump that was due anyway.
pub fn flipped_flags_change_nothing(
  mux: Multiplexer,
  edit receiver: Receiver,
  chunk: [u8],
  is_last: Bool,
  line: Line,
) -> Stream {
  spec link = pending(old receiver, chunk)
  spec sent = bits_in(frame_from(mux))
  spec cargo = mux.queue(line).next_cargo()
  spec earlier = (old receiver).listener(line, [])
  spec due = earlier.after_jump(jump_between(earlier.expected_number, mux.number()))

  proved require completes_a_frame(receiver, chunk, is_last)
  proved require has_only_lone_flag_flips(sent, link[..1152])

  claim not receiver.is_hunting()
    and pending(receiver, []) == if is_last { [] } else { link[1152..] }
  claim result.bits.list() == cargo.bits
  claim notices_of(result.reports) == due.notices
  claim result.reading.tally()
    == Tally { ..due.tally.after_cargo(cargo), outvoted_flags: result.reading.outvoted_flags }

  proof {
    plain.one_flip_is_one_sync_error(link, -1)
    plain.a_listener_takes_one_frame(earlier, bits_in(chunk), is_last)
    plain.a_cargo_survives_flipped_flags(cargo, line, sent, link[..1152])
    plain.an_undamaged_lane_reads_back(cargo, line)
    plain.flipped_flags_are_no_damage(line, sent, link[..1152])
  }

  hear(edit receiver, chunk, is_last, line)
}

// After two flips or a burst, a lane is reported as damaged, or has just the bits and alarm that
// were sent. Any jump that's reported is the real one, and it's only left out if the number fails
// its check.
pub fn a_lane_is_right_or_reported(
  mux: Multiplexer,
  edit receiver: Receiver,
  chunk: [u8],
  is_last: Bool,
  flips: Flips,
  line: Line,
) -> Stream {
  spec link = pending(old receiver, chunk)
  spec sent = bits_in(frame_from(mux))
  spec cargo = mux.queue(line).next_cargo()
  spec earlier = (old receiver).listener(line, [])
  spec due = earlier.after_jump(jump_between(earlier.expected_number, mux.number()))

  proved require delivers_a_frame(receiver, chunk, is_last)
  proved require differs_only_by(flips, sent, link[..1152])

  claim if result.reading.damaged_lanes == earlier.tally.damaged_lanes {
    result.bits.list() == cargo.bits
      and result.reading.tally().measures_the_same_as(due.tally.after_cargo(cargo))
      and notices_of(result.reports) == due.notices
  } else {
    damage = Notice { is_jump: false, position: earlier.position, size: result.bits.size }
    notices_of(result.reports) == due.notices + [damage]
      or (notices_of(result.reports) == [damage] and plain.number_in(link[..1152]) is none)
  }

  proof {
    plain.a_listener_takes_one_frame(earlier, bits_in(chunk), is_last)
    plain.a_number_is_never_misread(flips, sent, link[..1152])
    plain.a_wrong_lane_is_damaged(flips, cargo, line, sent, link[..1152])
  }

  hear(edit receiver, chunk, is_last, line)
}

// Anything at all can happen to the other lanes and their checks.
pub fn damage_touches_no_other_lane(
  mux: Multiplexer,
  edit receiver: Receiver,
  chunk: [u8],
  is_last: Bool,
  line: Line,
) -> Stream {
  spec link = pending(old receiver, chunk)
  spec sent = bits_in(frame_from(mux))
  spec cargo = mux.queue(line).next_cargo()
  spec earlier = (old receiver).listener(line, [])
  spec due = earlier.after_jump(jump_between(earlier.expected_number, mux.number()))

  proved require delivers_a_frame(receiver, chunk, is_last)
  proved require every at in 1024..1088 { link[at] == sent[at] }
  proved require lane_of(link[..1152], line) == lane_of(sent, line)
  proved require check_in(link[..1152], line) == check_in(sent, line)

  claim result.bits.list() == cargo.bits and notices_of(result.reports) == due.notices
  claim result.reading.tally() == due.tally.after_cargo(cargo)

  proof {
    plain.a_listener_takes_one_frame(earlier, bits_in(chunk), is_last)
    plain.a_number_needs_only_its_bits(sent, link[..1152])
    plain.an_undamaged_lane_reads_back(cargo, line)
    prove not plain.is_damaged(link[..1152], line)
  }

  hear(edit receiver, chunk, is_last, line)
}
