// Looking a mismatch up in a table counts the flips that the plain version does.

part of lone_flip

proof fn the_tables_are_plain() {
  claim number_mismatches.size == 32 and payload_mismatches.size == 239
  claim every bit in 0..32 { number_mismatches[bit] == Crc.crc32.mismatch_from(bit) }
  claim every bit in 0..239 {
    u32(payload_mismatches[bit]) << 16 == Crc.crc16.mismatch_from(bit)
  }
}

proof fn the_numbers_flips_are_plain(heard: Frame) {
  claim flips_in_number(number_mismatch_of(heard)) == number_flips(bits_in(heard))

  trailer.the_numbers_mismatch_is_plain(heard)
}

proof fn a_lanes_flips_are_plain(heard: Frame, line: Line, lane: HeardLane) {
  require lane.is_read_from(heard, line)

  claim lane.outvoted_count() + flips_in_lane(lane.mismatch) == lane_flips(bits_in(heard), line)
}
