// One flipped bit is never taken for several, and a faked alarm is never taken for one.

part of plain

pub proof fn a_check_spells_its_register(crc: Crc, register: u32) {
  require crc == :crc32 or (register & 0xffff) == 0

  claim word_from(word_bits(register, crc.width())) == register

  words_are_equal_if_their_bits_are(word_from(word_bits(register, crc.width())), register)
}

proof fn words_differ_in_one_bit(one: u32, other: u32, at: Int) {
  require 0 <= at < 32
  require every bit in 0..32 { bit == at or word_bit(one, bit) == word_bit(other, bit) }

  claim one ^ other == 0 or (one ^ other).count_ones() == 1 by bits
}

proof fn a_flip_makes_its_own_mismatch(crc: Crc, sent: [Bool], heard: [Bool], at: Int) {
  require sent.size == if crc == :crc16 { 256 } else { 32 }
  require agrees_except_at(sent, heard, at) and 0 <= at < sent.size and heard[at] != sent[at]

  claim crc.mismatch(heard, crc.check(sent)) == crc.mismatch_from(at)

  a_check_spells_its_register(crc, crc.register(sent, sent.size))
  equal_bits_keep_a_difference(crc, sent, heard, 0, at)
  a_difference_takes_a_step(crc, sent, heard, at + 1)
  equal_bits_keep_a_difference(crc, sent, heard, at + 1, sent.size)
}

// The flip is at this bit of a message and then its check, or at -1 if there's none.
proof fn a_check_shows_its_one_flip(crc: Crc, sent: [Bool], heard: [Bool], check: [Bool], at: Int) {
  require if crc == :crc16 { sent.size == 256 and not (239 <= at < 256) } else { sent.size == 32 }
  require agrees_except_at(sent, heard, at) and at < sent.size + crc.width()
  require agrees_except_at(crc.check(sent), check, at - sent.size)

  claim crc.flips_for(crc.mismatch(heard, check)) <= Int(at >= 0)

  due = crc.register(sent, sent.size)
  a_check_spells_its_register(crc, due)
  if at >= sent.size {
    prove heard == sent
    words_differ_in_one_bit(due, word_from(check), at - sent.size)
  } else if at >= 0 and heard[at] != sent[at] {
    prove check == crc.check(sent)
    a_flip_makes_its_own_mismatch(crc, sent, heard, at)
  } else {
    prove heard == sent and check == crc.check(sent)
  }
}

proof fn a_number_shows_its_one_flip(sent: [Bool], heard: [Bool], at: Int) {
  require sent.size == 1152 and agrees_except_at(sent, heard, at) and number_in(sent) is not none

  claim number_flips(heard) <= Int(1024 <= at < 1088)

  bit = if 1024 <= at < 1088 { at - 1024 } else { -1 }
  a_check_shows_its_one_flip(:crc32, sent[1024..1056], heard[1024..1056], heard[1056..1088], bit)
}

// The line whose lane or check has this bit of a frame, or -1 if none has.
spec fn owner_of(at: Int) -> Int {
  if 32 <= at < 1024 { at % 4 } else if 1088 <= at < 1152 { (at - 1088) / 16 } else { -1 }
}

proof fn only_a_flipped_flag_is_disputed(cargo: Cargo, line: Line, lane: [Bool], place: Int) {
  require agrees_except_at(cargo.lane(line), lane, place)
  require cargo_in(lane).bits.size == cargo.bits.size
    and cargo_in(lane).has_alarm == cargo.has_alarm

  claim disputes_in(lane) <= Int(64 <= place < 256 and place % 64 < 3)
}

proof fn a_lane_shows_its_one_flip(cargo: Cargo, line: Line, sent: [Bool], heard: [Bool], at: Int) {
  require sent.size == 1152 and agrees_except_at(sent, heard, at) and not is_damaged(sent, line)
  require cargo.bits.size <= 239 and lane_of(sent, line) == cargo.lane(line)

  claim lane_flips(heard, line) <= Int(owner_of(at) == line)

  (good, found) = (lane_of(sent, line), lane_of(heard, line))
  place = if at >= 0 and at % 4 == line { at / 4 } else { -1 }
  bit = codeword_bit_at(line, at)
  prove agrees_except_at(good, found, place)
  a_cargo_survives_one_flip(cargo, line, sent, heard, at)
  only_a_flipped_flag_is_disputed(cargo, line, found, place)
  lone_flips_leave_the_checked_flags(cargo, line, sent, heard, place)
  a_check_shows_its_one_flip(
    :crc16,
    checked_bits(good),
    checked_bits(found),
    check_in(heard, line),
    bit,
  )
}

pub proof fn one_flip_is_not_several(cargos: [Cargo], sent: [Bool], heard: [Bool], at: Int) {
  require sent.size == 1152 and agrees_except_at(sent, heard, at) and cargos.size == 4
  require every bit in 0..32 { sent[bit] == sync_bit(bit) }
  require every line, cargo in cargos {
    cargo.bits.size <= 239
      and lane_of(sent, line) == cargo.lane(line)
      and not is_damaged(sent, line)
  }

  claim not has_several_flips(heard)

  one_flip_is_one_sync_error(heard, at)
  a_number_shows_its_one_flip(sent, heard, at)
  prove every line in 0..4 { lane_flips(heard, line) <= Int(owner_of(at) == line) } by {
    a_lane_shows_its_one_flip(cargos[line], line, sent, heard, at)
  }
}

// Whether the sync word, the number, and this line's lane and check are as they were sent, apart
// from any copies of its alarm flag. The other lanes can be anything.
pub spec fn has_only_alarm_flips(sent: [Bool], heard: [Bool], line: Line) -> Bool {
  sent.size == 1152
    and heard.size == 1152
    and (every at in 0..32 { heard[at] == sent[at] })
    and (every at in 1024..1088 { heard[at] == sent[at] })
    and check_in(heard, line) == check_in(sent, line)
    and every place in 0..256 {
      place is 65 | 129 | 193 or lane_of(heard, line)[place] == lane_of(sent, line)[place]
    }
}

// Bit 242 of what a lane's check covers is its alarm.
proof fn a_wrong_alarm_shows_two_flips(good: [Bool], found: [Bool]) {
  require good.size == 256 and agrees_except_at(good, found, 242) and found[242] != good[242]

  claim Crc.crc16.flips_for(Crc.crc16.mismatch(found, Crc.crc16.check(good))) == 2
  claim Crc.crc16.check(found) != Crc.crc16.check(good)

  a_flip_makes_its_own_mismatch(:crc16, good, found, 242)
  prove Crc.crc16.flips_for(Crc.crc16.mismatch_from(242)) == 2
  a_check_spells_its_register(:crc16, Crc.crc16.register(found, 256))
}

proof fn two_flips_in_a_lane_are_several(frame: [Bool], line: Line) {
  require frame.size == 1152 and lane_flips(frame, line) >= 2

  claim has_several_flips(frame)

  prove sync_errors(frame, 0) >= 0
}

pub proof fn a_faked_alarm_is_suspect(cargo: Cargo, line: Line, sent: [Bool], heard: [Bool]) {
  require has_only_alarm_flips(sent, heard, line) and not is_damaged(sent, line)
  require cargo.bits.size <= 239 and not cargo.has_alarm
  require lane_of(sent, line) == cargo.lane(line)

  spec lane = lane_of(heard, line)

  claim cargo_in(lane).bits.size == cargo.bits.size
  claim if cargo_in(lane).has_alarm { has_suspect_lane(heard, line) }

  an_undamaged_lane_reads_back(cargo, line)
  the_size_and_alarm_survive(Cargo { ..cargo, has_alarm: vote(lane, 1) }, lane, -1)
  if cargo_in(lane).has_alarm {
    a_wrong_alarm_shows_two_flips(checked_bits(lane_of(sent, line)), checked_bits(lane))
    two_flips_in_a_lane_are_several(heard, line)
  }
}
