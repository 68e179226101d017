// Reading a trailer's bytes is the same as reading its bits.

part of trailer

proof fn a_word_is_plain(frame: Frame, at: Size) {
  require at <= 140

  claim word_bits(frame.load_be32(at), 32) == bits_in(frame)[8 * at..8 * at + 32]
}

pub proof fn the_number_is_plain(frame: Frame) {
  claim number_of(frame) == number_in(bits_in(frame))

  word = frame.load_be32(number_at)
  a_word_is_plain(frame, number_at)
  a_word_is_plain(frame, number_check_at)
  words_are_equal_if_their_bits_are(word, word_from(word_bits(word, 32)))
  words_are_equal_if_their_bits_are(crc32(word), frame.load_be32(number_check_at))
}

pub proof fn a_lane_check_is_plain(frame: Frame, line: Line, due: u16) {
  claim (lane_check_of(frame, line) == due)
    == (check_in(bits_in(frame), line) == word_bits(u32(due) << 16, 16))

  found = u32(lane_check_of(frame, line)) <<% 16
  prove every bit in 0..16 {
    word_bit(found, bit) == bit_in(frame, 1088 + 16 * line + bit)
  }

  prove every bit in 16..32 {
    not word_bit(found, bit) and not word_bit(u32(due) << 16, bit)
  }

  words_are_equal_if_their_bits_are(found, u32(due) << 16)
}

pub proof fn the_numbers_mismatch_is_plain(frame: Frame) {
  claim number_mismatch_of(frame)
    == Crc.crc32.mismatch(bits_in(frame)[1024..1056], bits_in(frame)[1056..1088])

  check = frame.load_be32(number_check_at)
  a_word_is_plain(frame, number_at)
  words_are_equal_if_their_bits_are(check, word_from(word_bits(check, 32)))
}

proof fn a_lane_check_is_a_word(frame: Frame, line: Line) {
  spec found = u32(lane_check_of(frame, line)) << 16

  claim word_from(check_in(bits_in(frame), line)) == found

  a_lane_check_is_plain(frame, line, lane_check_of(frame, line))
  plain.a_check_spells_its_register(:crc16, found)
}

pub proof fn a_lanes_mismatch_is_plain(frame: Frame, line: Line, due: u16) {
  spec found = lane_check_of(frame, line)

  claim u32(due ^ found) << 16 == (u32(due) << 16) ^ word_from(check_in(bits_in(frame), line))
  claim (due ^ found == 0) == (due == found) by bits

  a_lane_check_is_a_word(frame, line)
}
