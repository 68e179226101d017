// A frame's number and checks, a bit at a time.

part of plain

pub type Crc = crc16 | crc32

// Any bit outside the word counts as 0.
pub spec fn word_bit(word: u32, at: Int) -> Bool { 0 <= at < 32 and ((word >> (31 - at)) & 1) == 1 }

pub spec fn word_bits(word: u32, count: Int) -> [Bool] {
  opaque

  claim result.size == max(count, 0)
  claim every at in 0..count { result[at] == word_bit(word, at) }

  range_list(0, count).map(at => word_bit(word, at))
}

pub spec fn word_from(bits: [Bool]) -> u32 {
  claim every at in 0..32 { word_bit(result, at) == (bits.get(at) else false) }

  first = bits.first() else return 0
  (word_from(bits[1..]) >> 1) | if first { 0x8000_0000 } else { 0 }
}

pub spec fn Crc.width(self) -> Int {
  if self == :crc16 { 16 } else { 32 }
}

// A CRC's polynomial and its register take the first bits of a word.
spec fn Crc.polynomial(self) -> u32 {
  if self == :crc16 { 0x1021_0000 } else { 0x04c1_1db7 }
}

pub spec fn Crc.step(self, register: u32, bit: Bool) -> u32 {
  (register <<% 1) ^ if (register >= 0x8000_0000) != bit { @polynomial() } else { 0 }
}

// The register after the first `count` bits.
pub spec fn Crc.register(self, bits: [Bool], count: Int) -> u32 {
  decreases count

  require 0 <= count <= bits.size

  claim self == :crc32 or (result & 0xffff) == 0

  if count == 0 {
    return if self == :crc16 { 0xffff_0000 } else { 0xffff_ffff }
  }

  @step(@register(bits, count - 1), bits[count - 1])
}

pub spec fn Crc.check(self, bits: [Bool]) -> [Bool] {
  word_bits(@register(bits, bits.size), @width())
}

spec fn Crc.after_zeros(self, register: u32, count: Int) -> u32 {
  decreases count

  if count <= 0 { register } else { @step(@after_zeros(register, count - 1), false) }
}

// The bits in which a check differs from the one that's due.
pub spec fn Crc.mismatch(self, message: [Bool], check: [Bool]) -> u32 {
  @register(message, message.size) ^ word_from(check)
}

// The mismatch from flipping one bit of a number, or of what a lane's check covers.
pub spec fn Crc.mismatch_from(self, bit: Int) -> u32 {
  @after_zeros(@polynomial(), if self == :crc16 { 255 - bit } else { 31 - bit })
}

// One flip can be in a check, a number or a payload. Any other mismatch counts as two.
pub spec fn Crc.flips_for(self, mismatch: u32) -> Int {
  opaque

  claim 0 <= result <= 2 and (result == 0) == (mismatch == 0)

  if mismatch == 0 { return 0 }
  size = if self == :crc16 { 239 } else { 32 }
  is_lone = mismatch.count_ones() == 1 or any bit in 0..size { @mismatch_from(bit) == mismatch }
  if is_lone { 1 } else { 2 }
}

// The frame's number, unless it fails its check.
pub spec fn number_in(frame: [Bool]) -> u32? {
  opaque

  require frame.size == 1152

  if Crc.crc32.check(frame[1024..1056]) != frame[1056..1088] { return none }
  word_from(frame[1024..1056]).swap_bytes()
}

pub spec fn checked_bit(lane: [Bool], cargo: Cargo, at: Int) -> Bool {
  match at {
    0..=238 => lane.get(place_of(at)) else false
    239..=241 => cargo.flag_bit(at - 238, 0)
    242..=243 => cargo.flag_bit(1, at - 241)
    else => false
  }
}

// What a lane's check covers.
pub spec fn checked_bits(lane: [Bool]) -> [Bool] {
  opaque

  require lane.size == 256

  claim result.size == 256
  claim every at in 0..256 { result[at] == checked_bit(lane, cargo_in(lane), at) }

  cargo = cargo_in(lane)
  range_list(0, 256).map(at => checked_bit(lane, cargo, at))
}

pub spec fn check_in(frame: [Bool], line: Line) -> [Bool] {
  require frame.size == 1152

  frame[1088 + 16 * line..1104 + 16 * line]
}

pub spec fn is_damaged(frame: [Bool], line: Line) -> Bool {
  opaque

  require frame.size == 1152

  number_in(frame) is none
    or Crc.crc16.check(checked_bits(lane_of(frame, line))) != check_in(frame, line)
}

pub spec fn number_flips(frame: [Bool]) -> Int {
  opaque

  require frame.size == 1152

  claim result >= 0

  Crc.crc32.flips_for(Crc.crc32.mismatch(frame[1024..1056], frame[1056..1088]))
}

pub spec fn lane_flips(frame: [Bool], line: Line) -> Int {
  opaque

  require frame.size == 1152

  claim result >= 0

  lane = lane_of(frame, line)
  mismatch = Crc.crc16.mismatch(checked_bits(lane), check_in(frame, line))
  disputes_in(lane) + Crc.crc16.flips_for(mismatch)
}

pub spec fn has_several_flips(frame: [Bool]) -> Bool {
  opaque

  require frame.size == 1152

  in_lanes =
    lane_flips(frame, 0) + lane_flips(frame, 1) + lane_flips(frame, 2) + lane_flips(frame, 3)
  sync_errors(frame, 0) + in_lanes + number_flips(frame) > 1
}

// Whether a line's lane is damaged, in a frame with enough flips to fake an alarm or an end.
pub spec fn has_suspect_lane(frame: [Bool], line: Line) -> Bool {
  require frame.size == 1152

  is_damaged(frame, line) and has_several_flips(frame)
}

// Whether a frame has this number, and all five of its checks are right.
pub spec fn has_trailer(frame: [Bool], number: u32) -> Bool {
  frame.size == 1152
    and number_in(frame) == number
    and every line in 0..4 { not is_damaged(frame, line) }
}

pub spec fn jump_between(expected: u32, number: u32) -> Int {
  ahead = Int(number) - Int(expected)
  if ahead >= 1 << 31 {
    ahead - (1 << 32)
  } else if ahead < -(1 << 31) {
    ahead + (1 << 32)
  } else {
    ahead
  }
}
