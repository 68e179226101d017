// What flipped bits do to a frame, from the bytes that `next_frame` returns to what `receive` does.

import ../bits { bit_in, bits_in }
import ../frame { Frame, Line }
import ../multiplexer { Multiplexer }
import ../plain {
  agrees_except_at, data_bit_at, has_only_lone_flag_flips, holds_one_frame, sync_errors,
}
import ../reading { Reading }
import ../receiver { Receiver, Stream }

type FrameBit = Int where 0 <= it < 1024

fn frame_from(sender: Multiplexer) -> Frame {
  var mux = copy sender
  mux.next_frame()
}

fn flipped(sent: Frame, at: FrameBit) -> Frame {
  claim every bit in 0..1024 { bit_in(result, bit) == (bit_in(sent, bit) != (bit == at)) }

  var heard = sent
  heard[at / 8] ^= u8(0x80) >> (at % 8)
  heard
}

// Whether the receiver is in step, and this chunk completes one frame, which can start at any bit.
spec fn completes_a_frame(receiver: Receiver, chunk: [u8]) -> Bool {
  not receiver.is_hunting() and holds_one_frame(pending(receiver, chunk))
}

spec fn pending(receiver: Receiver, chunk: [u8]) -> [Bool] {
  receiver.listener(0, []).unread + bits_in(chunk)
}

// The flipped bit can be any of the frame's, including the sync word's.
pub fn a_flipped_bit_changes_nothing_else(
  mux: Multiplexer,
  edit receiver: Receiver,
  chunk: [u8],
  at: Int,
  line: Line,
) -> Stream {
  spec link = pending(old receiver, chunk)
  spec sent = bits_in(frame_from(mux))
  spec cargo = mux.queue(line).next_cargo()
  spec earlier = (old receiver).listener(line, [])

  proved require completes_a_frame(receiver, chunk) and agrees_except_at(sent, link[..1024], at)

  claim not receiver.is_hunting() and pending(receiver, []) == link[1024..]
  claim agrees_except_at(cargo.bits, result.bits.list(), data_bit_at(line, at))
  claim result.reading.tally()
    .measures_the_same_as(earlier.tally.after_lane(cargo.bits.size, cargo.has_alarm, 0))

  proof {
    plain.one_flip_is_one_sync_error(link, at)
    plain.a_listener_in_step_takes_one_frame(earlier, bits_in(chunk))
    plain.a_cargo_survives_one_flip(cargo, line, sent, link[..1024], at)
  }

  receiver.receive(chunk)[line]
}

// The same harm, as a user would look for it. It leaves the receiver ready for another such frame.
pub fn a_flip_changes_no_length_alarm_or_rate(
  mux: Multiplexer,
  edit receiver: Receiver,
  at: FrameBit,
  line: Line,
) -> Bool {
  proved require not receiver.is_hunting() and pending(receiver, []).size == 0

  claim result and not receiver.is_hunting() and pending(receiver, []).size == 0

  sent = frame_from(mux)
  var undisturbed = copy receiver
  clean = a_flipped_bit_changes_nothing_else(mux, edit undisturbed, sent, -1, line)
  noisy = a_flipped_bit_changes_nothing_else(mux, edit receiver, flipped(sent, at), at, line)
  noisy.bits.size == clean.bits.size
    and noisy.reading == Reading { ..clean.reading, outvoted_flags: noisy.reading.outvoted_flags }
}

// One copy of each of the frame's twelve flags can be flipped at once, in lanes of any size.
pub fn flipped_flags_change_nothing(
  mux: Multiplexer,
  edit receiver: Receiver,
  chunk: [u8],
  line: Line,
) -> Stream {
  spec link = pending(old receiver, chunk)
  spec sent = bits_in(frame_from(mux))
  spec cargo = mux.queue(line).next_cargo()
  spec earlier = (old receiver).listener(line, [])

  proved require completes_a_frame(receiver, chunk) and has_only_lone_flag_flips(sent, link[..1024])

  claim not receiver.is_hunting() and pending(receiver, []) == link[1024..]
  claim result.bits.list() == cargo.bits
  claim result.reading.tally()
    .measures_the_same_as(earlier.tally.after_lane(cargo.bits.size, cargo.has_alarm, 0))

  proof {
    plain.one_flip_is_one_sync_error(link, -1)
    plain.a_listener_in_step_takes_one_frame(earlier, bits_in(chunk))
    plain.a_cargo_survives_flipped_flags(cargo, line, sent, link[..1024])
  }

  receiver.receive(chunk)[line]
}
