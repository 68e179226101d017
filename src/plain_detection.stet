// A lane that passes its check after two flips or a burst has the cargo that was sent. That takes
// more than the CRC's own guarantee, since flips can also change the flags that the check covers.

part of plain

// A mark that runs past the slot shows in the places of S, and any other is in the payload.
proof fn the_checked_bits_settle_the_cargo(sent: [Bool], heard: [Bool]) {
  require sent.size == 256 and heard.size == 256 and checked_bits(sent) == checked_bits(heard)

  claim cargo_in(heard) == cargo_in(sent)

  prove every at in 239..244 {
    checked_bit(sent, cargo_in(sent), at) == checked_bit(heard, cargo_in(heard), at)
  }

  prove every at in 0..235 { spells_mark(sent, at) == spells_mark(heard, at) }
}

// Whether a flip here could help to change a vote, or a mark that runs past the slot.
spec fn sways_the_flags(place: Int) -> Bool {
  64 <= place < 256 and (place % 64 < 3 or place >= 252)
}

proof fn the_checked_flags_survive(cargo: Cargo, lane: [Bool], place: Int) {
  require cargo.bits.size <= 239 and has_one_flip_per_flag(cargo, lane)
  require cargo.bits.size >= 238 or every bit in 235..242 {
    place_of(bit) == place or lane[place_of(bit)] == cargo.payload_bit(bit)
  }

  claim max(size_in(lane), 234) == max(cargo.bits.size, 234) and vote(lane, 1) == cargo.has_alarm
}

spec fn lane_codeword(frame: [Bool], line: Line) -> [Bool] {
  opaque

  require frame.size == 1152

  claim result.size == 272
  claim every at in 0..239 { result[at] == frame[4 * place_of(at) + line] }
  claim every at in 0..256 { result[at] == checked_bits(lane_of(frame, line))[at] }
  claim every at in 256..272 { result[at] == frame[1088 + 16 * line + at - 256] }

  checked_bits(lane_of(frame, line)) + check_in(frame, line)
}

proof fn a_good_lane_is_a_codeword(frame: [Bool], line: Line) {
  require frame.size == 1152 and not is_damaged(frame, line)

  claim Crc.crc16.is_codeword(lane_codeword(frame, line))

  a_check_empties_the_register(:crc16, checked_bits(lane_of(frame, line)), 16)
}

// Of the places that sway the flags, only this one or the three flags from here on may be flipped.
proof fn lone_flips_leave_the_checked_flags(
  cargo: Cargo,
  line: Line,
  sent: [Bool],
  heard: [Bool],
  place: Int,
) {
  require sent.size == 1152 and heard.size == 1152
  require cargo.bits.size <= 239 and lane_of(sent, line) == cargo.lane(line)
  require every other in 0..256 {
    not sways_the_flags(other)
      or other == place
      or (place % 64 == 0 and place <= other < place + 3)
      or lane_of(heard, line)[other] == lane_of(sent, line)[other]
  }

  claim every at in 239..256 {
    lane_codeword(heard, line)[at] == lane_codeword(sent, line)[at]
  }

  an_undamaged_lane_reads_back(cargo, line)
  the_checked_flags_survive(cargo, lane_of(heard, line), place)
}

spec fn both_pass(sent: [Bool], heard: [Bool], line: Line) -> Bool {
  require sent.size == 1152 and heard.size == 1152

  Crc.crc16.is_codeword(lane_codeword(sent, line))
    and Crc.crc16.is_codeword(lane_codeword(heard, line))
}

// Where a lane's codeword has this bit of the frame, or -1 if it hasn't.
spec fn codeword_bit_at(line: Line, at: Int) -> Int {
  in_check = at - 1088 - 16 * line
  if 0 <= in_check < 16 { 256 + in_check } else { data_bit_at(line, at) }
}

proof fn two_flips_never_pass(
  cargo: Cargo,
  line: Line,
  sent: [Bool],
  heard: [Bool],
  one: Int,
  other: Int,
) {
  require sent.size == 1152 and heard.size == 1152 and both_pass(sent, heard, line)
  require every at in 0..1152 { at == one or at == other or heard[at] == sent[at] }
  require cargo.bits.size <= 239 and lane_of(sent, line) == cargo.lane(line)

  spec (good, found) = (lane_codeword(sent, line), lane_codeword(heard, line))

  claim found == good

  one_sways = one % 4 == line and sways_the_flags(one / 4)
  other_sways = other % 4 == line and sways_the_flags(other / 4)
  if one_sways and other_sways {
    // They can only have changed the payload's last four bits, and the flags after those.
    a_burst_is_caught(:crc16, good, found, 235)
  } else {
    lone_flips_leave_the_checked_flags(
      cargo,
      line,
      sent,
      heard,
      if one_sways { one / 4 } else { other / 4 },
    )
    two_flips_are_caught(
      :crc16,
      good,
      found,
      codeword_bit_at(line, one),
      codeword_bit_at(line, other),
    )
  }
}

proof fn a_burst_never_passes(cargo: Cargo, line: Line, sent: [Bool], heard: [Bool], start: Int) {
  require sent.size == 1152 and heard.size == 1152 and both_pass(sent, heard, line)
  require every at in 0..1152 { start <= at < start + 32 or heard[at] == sent[at] }
  require cargo.bits.size <= 239 and lane_of(sent, line) == cargo.lane(line)

  spec (good, found) = (lane_codeword(sent, line), lane_codeword(heard, line))

  claim found == good

  // The burst covers at most eight places of the lane, from this one on.
  first = (max(start, 0) - line + 3) / 4
  if first >= 256 {
    a_burst_is_caught(:crc16, good, found, 256)
  } else if first + 8 > 252 {
    // It can only have changed the payload's last 11 bits, and the five flags after those.
    a_burst_is_caught(:crc16, good, found, 228)
  } else {
    lone_flips_leave_the_checked_flags(cargo, line, sent, heard, 64 * ((first + 7) / 64))
    a_burst_is_caught(:crc16, good, found, max(first - 8 - 3 * (first / 64), 0))
  }
}

pub proof fn a_wrong_lane_is_damaged(
  flips: Flips,
  cargo: Cargo,
  line: Line,
  sent: [Bool],
  heard: [Bool],
) {
  require differs_only_by(flips, sent, heard) and not is_damaged(sent, line)
  require cargo.bits.size <= 239 and lane_of(sent, line) == cargo.lane(line)

  claim is_damaged(heard, line) or cargo_in(lane_of(heard, line)) == cargo

  if not is_damaged(heard, line) {
    a_good_lane_is_a_codeword(sent, line)

    // What was heard is one too, and these flips can't turn one codeword into another.
    a_good_lane_is_a_codeword(heard, line)
    match flips {
      :pair(one, other) => two_flips_never_pass(cargo, line, sent, heard, one, other)
      :burst(start) => a_burst_never_passes(cargo, line, sent, heard, start)
    }

    the_checked_bits_settle_the_cargo(lane_of(sent, line), lane_of(heard, line))
    an_undamaged_lane_reads_back(cargo, line)
  }
}
