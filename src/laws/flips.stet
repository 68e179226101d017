// What flipped bits do to a frame, from the bytes that `next_frame` returns to what `receive` does.

import ../bits { Bits, bit_in, bits_in }
import ../frame { Frame, Line, line_count }
import ../multiplexer { Multiplexer }
import ../plain {
  Listener, agrees_except_at, data_bit_at, has_only_lone_flag_flips, holds_one_frame, sync_bit,
}
import ../reading { Reading }
import ../receiver { Receiver, Stream }
import ./rig { is_between_frames }

type FrameBit = Int where 0 <= it < 1024

fn frame_from(sender: Multiplexer) -> Frame {
  var mux = copy sender
  mux.next_frame()
}

fn flipped(sent: Frame, at: FrameBit) -> Frame {
  claim every bit in 0..1024 { bit_in(result, bit) == (bit_in(sent, bit) != (bit == at)) }

  var heard = sent
  heard[at / 8] ^= u8(0x80) >> (at % 8)
  heard
}

// Whether the receiver is in step, and this chunk completes one frame, which can start at any bit.
spec fn completes_a_frame(receiver: Receiver, chunk: [u8], is_last: Bool) -> Bool {
  not receiver.is_hunting() and holds_one_frame(pending(receiver, chunk), is_last)
}

spec fn pending(receiver: Receiver, chunk: [u8]) -> [Bool] {
  receiver.listener(0, []).unread + bits_in(chunk)
}

// Passes on a chunk, and finishes the link if it's the last.
fn hear(edit receiver: Receiver, chunk: [u8], is_last: Bool, line: Line) -> Stream {
  spec heard = (old receiver).listener(line, []).after_hearing(bits_in(chunk))

  claim result.reading == receiver.reading(line)
  claim receiver.listener(line, result.bits.list())
    == if is_last { heard.after_finishing() } else { heard }

  var streams = [Bits(); line_count]
  receiver.receive_into(chunk, edit streams)
  if is_last { receiver.finish_into(edit streams) }
  Stream { bits: streams[line], reading: receiver.reading(line) }
}

// The flipped bit can be any of the frame's, including the sync word's.
pub fn a_flipped_bit_changes_nothing_else(
  mux: Multiplexer,
  edit receiver: Receiver,
  chunk: [u8],
  is_last: Bool,
  at: Int,
  line: Line,
) -> Stream {
  spec link = pending(old receiver, chunk)
  spec sent = bits_in(frame_from(mux))
  spec cargo = mux.queue(line).next_cargo()
  spec earlier = (old receiver).listener(line, [])

  proved require completes_a_frame(receiver, chunk, is_last)
  proved require agrees_except_at(sent, link[..1024], at)

  claim not receiver.is_hunting()
    and pending(receiver, []) == if is_last { [] } else { link[1024..] }
  claim agrees_except_at(cargo.bits, result.bits.list(), data_bit_at(line, at))
  claim result.reading.tally()
    .measures_the_same_as(earlier.tally.after_lane(cargo.bits.size, cargo.has_alarm, 0))

  proof {
    plain.one_flip_is_one_sync_error(link, at)
    plain.a_listener_in_step_takes_one_frame(earlier, bits_in(chunk), is_last)
    plain.a_cargo_survives_one_flip(cargo, line, sent, link[..1024], at)
  }

  hear(edit receiver, chunk, is_last, line)
}

// The same harm, as a user would look for it. The frame that was held comes out unchanged, and the
// receiver is left ready for another such frame.
pub fn a_flip_changes_no_length_alarm_or_rate(
  mux: Multiplexer,
  edit receiver: Receiver,
  at: FrameBit,
  line: Line,
) -> Bool {
  proved require is_between_frames(receiver)

  claim result and is_between_frames(receiver)

  sent = frame_from(mux)
  var undisturbed = copy receiver
  clean_before = hold(edit undisturbed, sent, proof_only(-1), line)
  noisy_before = hold(edit receiver, flipped(sent, at), proof_only(at), line)
  proof bits.strings_are_equal_if_their_bits_are(clean_before.bits, noisy_before.bits)

  var disturbed = copy receiver
  clean = a_flipped_bit_changes_nothing_else(mux, edit undisturbed, [], true, -1, line)
  noisy = a_flipped_bit_changes_nothing_else(mux, edit disturbed, [], true, at, line)
  noisy_before == clean_before
    and noisy.bits.size == clean.bits.size
    and noisy.reading == Reading { ..clean.reading, outvoted_flags: noisy.reading.outvoted_flags }
}

// Passes on a frame with at most one flipped bit, and returns what the frame before it carried.
fn hold(edit receiver: Receiver, heard: Frame, at: ProofOnly<Int>, line: Line) -> Stream {
  spec earlier = (old receiver).listener(line, [])

  proved require is_between_frames(receiver)
  proved require every bit in 0..32 { bit == at or bits_in(heard)[bit] == sync_bit(bit) }

  claim result.reading == receiver.reading(line)
  claim receiver.listener(line, result.bits.list())
    == Listener { ..earlier.after_finishing(), unread: bits_in(heard) }

  proof {
    plain.one_flip_is_one_sync_error(bits_in(heard), at)
    plain.a_sync_word_releases_the_held_frame(earlier, bits_in(heard))
  }

  receiver.receive(heard)[line]
}

// One copy of each of the frame's twelve flags can be flipped at once, in lanes of any size.
pub fn flipped_flags_change_nothing(
  mux: Multiplexer,
  edit receiver: Receiver,
  chunk: [u8],
  is_last: Bool,
  line: Line,
) -> Stream {
  spec link = pending(old receiver, chunk)
  spec sent = bits_in(frame_from(mux))
  spec cargo = mux.queue(line).next_cargo()
  spec earlier = (old receiver).listener(line, [])

  proved require completes_a_frame(receiver, chunk, is_last)
  proved require has_only_lone_flag_flips(sent, link[..1024])

  claim not receiver.is_hunting()
    and pending(receiver, []) == if is_last { [] } else { link[1024..] }
  claim result.bits.list() == cargo.bits
  claim result.reading.tally()
    .measures_the_same_as(earlier.tally.after_lane(cargo.bits.size, cargo.has_alarm, 0))

  proof {
    plain.one_flip_is_one_sync_error(link, -1)
    plain.a_listener_in_step_takes_one_frame(earlier, bits_in(chunk), is_last)
    plain.a_cargo_survives_flipped_flags(cargo, line, sent, link[..1024])
  }

  hear(edit receiver, chunk, is_last, line)
}
