// Looking a mismatch up in a table counts the flips that the plain version does.

part of lone_flip

// Whether this is what the receiver has worked out about one lane of a frame.
pub spec fn is_read_from(heard: Frame, line: Line, lane: Lane, load: Load, due: u16) -> Bool {
  places = lane_of(bits_in(heard), line)
  outvoted_flags(lane, load.size) == disputes_in(places)
    and u32(due) << 16 == Crc.crc16.register(checked_bits(places), 256)
}

proof fn the_tables_are_plain() {
  claim number_mismatches.size == 32 and payload_mismatches.size == 239
  claim every bit in 0..32 { number_mismatches[bit] == Crc.crc32.mismatch_from(bit) }
  claim every bit in 0..239 {
    u32(payload_mismatches[bit]) << 16 == Crc.crc16.mismatch_from(bit)
  }
}

proof fn the_numbers_flips_are_plain(heard: Frame) {
  claim flips_in_number(number_mismatch_of(heard)) == number_flips(bits_in(heard))

  trailer.the_numbers_mismatch_is_plain(heard)
}

proof fn a_lanes_flips_are_plain(heard: Frame, line: Line, lane: Lane, load: Load, due: u16) {
  require is_read_from(heard, line, lane, load, due)

  claim outvoted_flags(lane, load.size) + flips_in_lane(due ^ lane_check_of(heard, line))
    == lane_flips(bits_in(heard), line)

  trailer.a_lane_check_is_a_word(heard, line)
  found = lane_check_of(heard, line)
  prove u32(due ^ found) << 16 == (u32(due) << 16) ^ (u32(found) << 16) by bits
}
