// What the lane's code does to each bit, which shows that it does what the plain version does.

part of lane

spec fn is_mark_one(offset: Int) -> Bool { offset == 0 or 2 <= offset <= 4 }

// A block's first `size` bits, then 10111, and then zeros.
spec fn marked_bit(block: Block, size: Int, bit: PayloadBit) -> Bool {
  if bit < size { bit_of(block, bit) } else { is_mark_one(bit - size) }
}

// The two halves of `with_end_mark`: a mark that starts at `at`, and one that ends there.
proof fn marking_a_word(word: u64, at: WordBit, bit: WordBit) {
  claim is_set(word | ((end_mark << 59) >> at), bit) == (is_set(word, bit) or is_mark_one(bit - at))

  claim is_set(word | (end_mark <<% (63 - at)), bit)
    == (is_set(word, bit) or is_mark_one(bit - at + 4))
}

proof fn marking_sets_each_bit(block: Block, size: PartialSize, bit: PayloadBit) {
  claim bit_of(with_end_mark(block, size), bit) == marked_bit(block, size, bit)

  cutting_keeps_each_bit(block, size, bit)
  word = first_bits(block, size)[bit / 64]
  marking_a_word(word, size % 64, bit % 64)
  marking_a_word(word, (size + 4) % 64, bit % 64)
  marking_a_word(word | ((end_mark << 59) >> (size % 64)), (size + 4) % 64, bit % 64)
}

proof fn packing_places_each_bit(load: Load, block: Block, bit: PayloadBit) {
  require bit < load.size or load.size < stuffed_size

  claim bit_of(pack(load, block), place_of(bit)) == marked_bit(block, load.size, bit)

  if load.size < stuffed_size { marking_sets_each_bit(block, load.size, bit) }
}

proof fn reading_finds_each_bit(lane: Lane, bit: PayloadBit) {
  claim bit_of(marked_payload_of(lane), bit) == bit_of(lane, place_of(bit))
}

proof fn zeros_hold_no_mark(payload: Block, size: BlockSize, at: PartialSize) {
  require first_bits(payload, size) == payload and size <= at + 3

  claim not has_mark_at(payload, at) by { cases at }
}

proof fn unpacking_finds_each_bit(lane: Lane, size: LoadSize, bit: Place) {
  claim bit_of(unpack(lane, size), bit) == (bit < size and bit_of(lane, place_of(bit)))
}

// Whether a lane has the plain layout of a cargo, apart from the sync bits that `join` adds.
pub spec fn carries(lane: Lane, line: Int, cargo: Cargo) -> Bool {
  opaque
  every place in 8..256 { bit_of(lane, place) == cargo.lane_bit(line, place) }
}

pub proof fn packing_is_plain(load: Load, block: Block, line: Int, place: Place) {
  require place >= 8

  spec cargo = Cargo { bits: bits_of(block, load.size), has_alarm: load.has_alarm }

  claim bit_of(pack(load, block), place) == cargo.lane_bit(line, place)

  bit = place - 8 - 3 * (place / 64)
  if place % 64 < 3 or (place == 255 and load.size == stuffed_size) {
    packing_sets_the_flags(load, block, place / 64)
  } else {
    packing_places_each_bit(load, block, bit)
  }
}

proof fn packing_sets_the_flags(load: Load, block: Block, row: Int) {
  require 1 <= row < 4

  spec packed = pack(load, block)

  claim bit_of(packed, 64 * row) == (234 + row <= load.size <= 238)
  claim bit_of(packed, 64 * row + 1) == load.has_alarm
  claim bit_of(packed, 64 * row + 2) == (load.size < 238)
  claim if load.size == 238 { not bit_of(packed, 255) }
}

proof fn voting_is_plain(lane: Lane) {
  spec places = bits_of(lane, 256)

  claim ((voted_flags(lane) & stuff_flag) != 0) == vote(places, 0)
  claim ((voted_flags(lane) & alarm_flag) != 0) == vote(places, 1)
  claim ((voted_flags(lane) & partial_flag) != 0) == vote(places, 2)
}

proof fn finding_a_mark_is_plain(lane: Lane, at: PartialSize) {
  claim has_mark_at(marked_payload_of(lane), at) == spells_mark(bits_of(lane, 256), at)

  prove every bit in at..at + 5 {
    bit_of(marked_payload_of(lane), bit) == bits_of(lane, 256)[place_of(bit)]
  } by {
    reading_finds_each_bit(lane, bit)
  }
}

proof fn the_load_is_plain(lane: Lane) {
  spec places = bits_of(lane, 256)

  claim load_of(lane).size == size_in(places) and load_of(lane).has_alarm == vote(places, 1)

  voting_is_plain(lane)
  finding_a_mark_is_plain(lane, size_before_end_mark(lane))

  // Each search would have found the other's mark, so neither is later.
  finding_a_mark_is_plain(lane, last_mark(places, 237))
}

spec fn has_uneven_flag(lane: Lane, size: Int, flag: Int) -> Bool {
  first = bit_of(lane, 64 + flag) != (flag == 0 and 235 <= size < 238)
  second = bit_of(lane, 128 + flag) != (flag == 0 and 236 <= size < 238)
  third = bit_of(lane, 192 + flag) != (flag == 0 and size == 237)
  first != second or first != third
}

proof fn counting_finds_each_flag(lane: Lane, size: LoadSize) {
  claim outvoted_flags(lane, size)
    == Int(has_uneven_flag(lane, size, 0))
      + Int(has_uneven_flag(lane, size, 1))
      + Int(has_uneven_flag(lane, size, 2))
}

// This is about any lane at all, however damaged.
pub proof fn unpacking_is_plain(lane: Lane) {
  spec places = bits_of(lane, 256)
  spec load = load_of(lane)
  spec block = unpack(lane, load.size)

  claim cargo_in(places) == Cargo { bits: bits_of(block, load.size), has_alarm: load.has_alarm }
  claim is_zero_from(block, load.size)
  claim outvoted_flags(lane, load.size) == disputes_in(places)

  the_load_is_plain(lane)
  prove every bit in 0..256 {
    bit_of(block, bit) == (bit < load.size and bit_of(lane, place_of(bit)))
  } by {
    unpacking_finds_each_bit(lane, load.size, bit)
  }

  counting_finds_each_flag(lane, load.size)
  prove every flag in 0..3 {
    has_uneven_flag(lane, load.size, flag) == is_disputed(places, cargo_in(places), flag)
  }
}

proof fn checking_covers_each_bit(lane: Lane, load: Load, at: Place) {
  claim bit_of(checked_block(lane, load), at) == match at {
    0..=238 => bit_of(lane, place_of(at))
    239..=241 => at - 4 <= load.size <= 238
    242 => load.has_alarm
    243 => load.size < 238
    else => false
  }
}

// The lane's sync bits don't matter.
pub proof fn checking_is_plain(lane: Lane, load: Load, places: [Bool]) {
  require places.size == 256 and every place in 8..256 { places[place] == bit_of(lane, place) }
  require cargo_in(places).bits.size == load.size and cargo_in(places).has_alarm == load.has_alarm

  spec block = checked_block(lane, load)

  claim bits_of(block, 256) == checked_bits(places)

  prove every at in 0..256 {
    bit_of(block, at) == checked_bit(places, cargo_in(places), at)
  } by {
    checking_covers_each_bit(lane, load, at)
  }
}
