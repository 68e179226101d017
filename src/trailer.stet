// The 16 bytes that follow a frame's lanes: its number, the number's check, and each lane's check.
//
// The number keeps the lanes away from their checks, so that one burst can't change a lane and mend
// its check. Its low byte comes first, so that its high bytes, which seldom change, can't join the
// end of the lanes in spelling a sync word for two frames in a row.

part trailer_lemmas

import ./bits { bit_in, bits_in }
import ./checks { crc32 }
import ./frame { Frame, Line, body_bytes, line_count }
import ./plain {
  Crc, check_in, number_in, word_bit, word_bits, word_from, words_are_equal_if_their_bits_are,
}

const number_at = body_bytes
const number_check_at = number_at + 4
const lane_checks_at = number_check_at + 4

pub inline fn write_trailer(edit frame: Frame, number: u32, lane_checks: [u16; line_count]) {
  claim number_of(frame) == number
  claim every line, check in lane_checks { lane_check_of(frame, line) == check }
  claim every at in 0..body_bytes { frame[at] == (old frame)[at] }

  frame.store_le32(number_at, number)
  frame.store_be32(number_check_at, crc32(number.swap_bytes()))
  for line, check in lane_checks { frame.store_be16(lane_checks_at + 2 * line, check) }
}

// Returns none if the number fails its check.
pub inline fn number_of(frame: Frame) -> u32? {
  word = frame.load_be32(number_at)
  if crc32(word) == frame.load_be32(number_check_at) { word.swap_bytes() } else { none }
}

// The bits in which the number's check differs from the one that's due.
pub inline fn number_mismatch_of(frame: Frame) -> u32 {
  crc32(frame.load_be32(number_at)) ^ frame.load_be32(number_check_at)
}

pub inline fn lane_check_of(frame: Frame, line: Line) -> u16 {
  frame.load_be16(lane_checks_at + 2 * line)
}
