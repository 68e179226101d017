// What the plain receiver reads from a frame with one flipped bit, outvoted flags or no flips.

part of plain

// Whether the lists have the same size, and the same bits except perhaps at one place.
pub spec fn agrees_except_at(sent: [Bool], heard: [Bool], at: Int) -> Bool {
  sent.size == heard.size
    and every other in 0..sent.size { other == at or heard[other] == sent[other] }
}

// Whether two tallies agree on all but the counts of outvoted flags and of damaged lanes.
pub spec fn Tally.measures_the_same_as(self, other: Tally) -> Bool {
  Tally {
    ..self,
    outvoted_flags: other.outvoted_flags,
    damaged_lanes: other.damaged_lanes,
    damaged_slow_frames: other.damaged_slow_frames,
    damaged_fast_frames: other.damaged_fast_frames,
  } == other
}

spec fn has_one_flip_per_flag(cargo: Cargo, lane: [Bool]) -> Bool {
  lane.size == 256 and every flag in 0..3 { wrong_copies(lane, cargo, flag) <= 1 }
}

spec fn has_payload_except_at(cargo: Cargo, lane: [Bool], place: Int) -> Bool {
  lane.size == 256 and every bit in 0..242 {
    place_of(bit) == place or lane[place_of(bit)] == cargo.payload_bit(bit)
  }
}

proof fn the_real_mark_is_the_last(cargo: Cargo, lane: [Bool], place: Int, start: Int) {
  require has_payload_except_at(cargo, lane, place) and cargo.bits.size <= start < 238

  claim spells_mark(lane, start) == (start == cargo.bits.size)
}

proof fn the_size_and_alarm_survive(cargo: Cargo, lane: [Bool], place: Int) {
  require cargo.bits.size <= 239 and has_one_flip_per_flag(cargo, lane)
  require cargo.bits.size >= 238 or has_payload_except_at(cargo, lane, place)

  claim size_in(lane) == cargo.bits.size and vote(lane, 1) == cargo.has_alarm

  if cargo.bits.size < 238 {
    // The real mark is still there, and nothing after it passes for one.
    the_real_mark_is_the_last(cargo, lane, place, cargo.bits.size)

    // So the search can't stop at a later one.
    the_real_mark_is_the_last(cargo, lane, place, last_mark(lane, 237))
  }
}

// Which bit of a line's data is at this bit of a frame, or -1 if none is.
pub spec fn data_bit_at(line: Line, at: Int) -> Int {
  (row, column) = (at / 256, at % 256 / 4)
  if 32 <= at < 1024 and at % 4 == line and column >= 3 { 61 * row + column - 8 } else { -1 }
}

pub proof fn a_cargo_survives_one_flip(
  cargo: Cargo,
  line: Line,
  sent: [Bool],
  heard: [Bool],
  at: Int,
) {
  require sent.size == 1152 and agrees_except_at(sent, heard, at)
  require cargo.bits.size <= 239 and lane_of(sent, line) == cargo.lane(line)

  spec lane = lane_of(heard, line)

  claim cargo_in(lane).has_alarm == cargo.has_alarm
  claim agrees_except_at(cargo.bits, cargo_in(lane).bits, data_bit_at(line, at))

  place = if at >= 0 and at % 4 == line { at / 4 } else { -1 }
  prove every other in 0..256 { other == place or lane[other] == cargo.lane(line)[other] }
  prove every bit in 0..242 {
    if (bit < 239 or cargo.bits.size < 238) and place_of(bit) != place {
      lane[place_of(bit)] == cargo.payload_bit(bit)
    }
  }

  the_size_and_alarm_survive(cargo, lane, place)
}

// Whether only flags differ, and none in more than one of its three copies.
pub spec fn has_only_lone_flag_flips(sent: [Bool], heard: [Bool]) -> Bool {
  sent.size == 1152
    and heard.size == 1152
    and (every at in 0..1152 {
      (256 <= at < 1024 and at % 256 < 12) or heard[at] == sent[at]
    })
    and every at in 0..12 {
      Int(heard[256 + at] != sent[256 + at])
          + Int(heard[512 + at] != sent[512 + at])
          + Int(heard[768 + at] != sent[768 + at])
        <= 1
    }
}

proof fn a_lane_survives_flipped_flags(cargo: Cargo, line: Line, lane: [Bool]) {
  require cargo.bits.size <= 239 and has_one_flip_per_flag(cargo, lane)
  require every place in 8..256 { place % 64 < 3 or lane[place] == cargo.lane(line)[place] }

  claim cargo_in(lane) == cargo

  // The only bit of the payload that can be wrong is the one in the place of a flipped S.
  row = if lane[64] != cargo.flag_bit(1, 0) {
    1
  } else if lane[128] != cargo.flag_bit(2, 0) {
    2
  } else {
    3
  }

  the_size_and_alarm_survive(cargo, lane, 64 * row)
}

pub proof fn a_cargo_survives_flipped_flags(cargo: Cargo, line: Line, sent: [Bool], heard: [Bool]) {
  require has_only_lone_flag_flips(sent, heard)
  require cargo.bits.size <= 239 and lane_of(sent, line) == cargo.lane(line)

  spec lane = lane_of(heard, line)

  claim cargo_in(lane) == cargo

  a_lane_survives_flipped_flags(cargo, line, lane)
}

pub proof fn flipped_flags_are_no_damage(line: Line, sent: [Bool], heard: [Bool]) {
  require has_only_lone_flag_flips(sent, heard) and not is_damaged(sent, line)
  require cargo_in(lane_of(heard, line)) == cargo_in(lane_of(sent, line))

  claim number_in(heard) == number_in(sent) and not is_damaged(heard, line)

  prove checked_bits(lane_of(heard, line)) == checked_bits(lane_of(sent, line))
}

pub proof fn one_flip_is_one_sync_error(link: [Bool], at: Int) {
  require every other in 0..32 { other == at or link.get(other) == sync_bit(other) }

  claim sync_errors(link, 0) <= Int(0 <= at < 32)

  prove every n in 0..=32 {
    range_list(0, n).count(other => link.get(other) != sync_bit(other)) <= Int(0 <= at < n)
  }
}

pub proof fn an_undamaged_lane_reads_back(cargo: Cargo, line: Line) {
  require cargo.bits.size <= 239

  claim cargo_in(cargo.lane(line)) == cargo and disputes_in(cargo.lane(line)) == 0

  a_lane_survives_flipped_flags(cargo, line, cargo.lane(line))
}
