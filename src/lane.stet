// One line's share of a frame, which is four rows of 64 bits:
//
//     row 0:  8 sync bits, 56 data bits
//     row 1:  S A P, 61 data bits
//     row 2:  S A P, 61 data bits
//     row 3:  S A P, 60 data bits, the stuffing slot
//
// The flag S says that the slot holds filler, A is the line's alarm, and P says that the lane is
// only partly filled. The data of a partial lane is followed by an end mark, and then by zeros. It
// has no stuffing to announce, so a mark that runs past the slot goes on in the three places of S.

part lane_lemmas

import ./bits {
  Block, BlockSize, WordBit, bit_of, bits_of, cutting_keeps_each_bit, first_bits, is_set,
  is_zero_from,
}
import ./plain {
  Cargo, PayloadBit, Place, cargo_in, checked_bit, checked_bits, disputes_in, is_disputed,
  last_mark, place_of, size_in, spells_mark, vote,
}

// A lane carries one of these numbers of bits, unless its line has run dry.
pub const stuffed_size = 238
pub const full_size = stuffed_size + 1

pub const stuff_flag: u64 = 1 << 63
pub const alarm_flag: u64 = 1 << 62
pub const partial_flag: u64 = 1 << 61
pub const flag_mask = stuff_flag | alarm_flag | partial_flag

// Any five bits that start later than this mark differ from it in at least three places. So one
// flipped bit can neither hide it nor fake a later one.
const end_mark: u64 = 0b10111
const mark_bits = 5

pub type Lane = [u64; 4]
pub type LoadSize = Int where 0 <= it <= full_size
type PartialSize = Int where 0 <= it < stuffed_size

// How many of its line's bits a lane carries, and whether it carries an alarm.
pub data Load { size: LoadSize, has_alarm: Bool }

// Only a line that has ended, and has nothing left to send, can fall short with no alarm.
pub inline fn Load.is_an_end(self) -> Bool { @size < stuffed_size and not @has_alarm }

// What a load says about its line.
pub type LineState = good | too_slow | too_fast | ended

// An overflow always leaves enough to fill a lane, which tells the two alarms apart.
pub inline fn Load.state(self) -> LineState {
  if @size >= stuffed_size {
    if @has_alarm { :too_fast } else { :good }
  } else {
    if @is_an_end() { :ended } else { :too_slow }
  }
}

pub inline fn flags_for(load: Load) -> u64 {
  (u64(Int(load.size == stuffed_size)) * stuff_flag)
    | (u64(Int(load.has_alarm)) * alarm_flag)
    | (u64(Int(load.size < stuffed_size)) * partial_flag)
}

// Lays out the first `load.size` bits of a block. The sync bits are left as zeros.
pub inline fn pack(load: Load, block: Block) -> Lane {
  claim every row in 1..4 {
    (result[row] & flag_mask) == (flags_for(load) | overhang(load.size, row))
  }

  flags = flags_for(load)
  payload = if load.size < stuffed_size { with_end_mark(block, load.size) } else { block }
  [
    payload[0] >> 8,
    flags | overhang(load.size, 1) | (((payload[0] <<% 53) | (payload[1] >> 11)) & ~flag_mask),
    flags | overhang(load.size, 2) | (((payload[1] <<% 50) | (payload[2] >> 14)) & ~flag_mask),
    flags
      | overhang(load.size, 3)
      | (((payload[2] <<% 47) | (payload[3] >> 17)) & ~flag_mask & ~filler_mask(load.size)),
  ]
}

// Returns the flags that are set in at least two of their three copies.
pub inline fn voted_flags(lane: Lane) -> u64 {
  ((lane[1] & lane[2]) | (lane[3] & (lane[1] | lane[2]))) & flag_mask
}

pub inline fn load_of(lane: Lane) -> Load {
  flags = voted_flags(lane)
  size = if (flags & partial_flag) != 0 {
    size_before_end_mark(lane)
  } else {
    full_size - Int((flags & stuff_flag) != 0)
  }

  Load { size, has_alarm: (flags & alarm_flag) != 0 }
}

// Returns the first `size` data bits of a lane.
pub inline fn unpack(lane: Lane, size: LoadSize) -> Block {
  payload = payload_of([lane[0], lane[1], lane[2], lane[3] & ~filler_mask(size)])
  if size < stuffed_size { first_bits(payload, size) } else { payload }
}

// What a lane's check covers: its payload, the three places of S, A, P, and then zeros. The flags
// are taken from the load that it was packed with or read as having, so that an outvoted one isn't
// damage. They come right after the slot, so flips that move an end mark into or out of the places
// of S make one short burst, which a CRC always catches.
pub inline fn checked_block(lane: Lane, load: Load) -> Block {
  flags = flags_for(load)
  var past_slot = (flags & ~stuff_flag) >> 2, block = payload_of(lane)
  for row in 1..4 {
    past_slot |= ((flags & stuff_flag) | overhang(load.size, row)) >> (row - 1)
  }

  block[3] |= past_slot >> (full_size % 64)
  block
}

// Counts the flag bits that disagree with their other two copies, in a lane of `size` bits.
pub inline fn outvoted_flags(lane: Lane, size: LoadSize) -> Int {
  if not has_overhang(size) { return disagreements(lane[1], lane[2], lane[3]) }

  disagreements(
    lane[1] ^ overhang(size, 1),
    lane[2] ^ overhang(size, 2),
    lane[3] ^ overhang(size, 3),
  )
}

inline fn disagreements(first: u64, second: u64, third: u64) -> Int {
  (((first ^ second) | (first ^ third)) & flag_mask).count_ones()
}

// The slot's bit in row 3 if it's filler, and otherwise 0. Stuffing is too irregular to branch on.
inline fn filler_mask(size: LoadSize) -> u64 { u64(Int(size == stuffed_size)) }

inline fn payload_of(lane: Lane) -> Block {
  [
    (lane[0] <<% 8) | ((lane[1] & ~flag_mask) >> 53),
    (lane[1] <<% 11) | ((lane[2] & ~flag_mask) >> 50),
    (lane[2] <<% 14) | ((lane[3] & ~flag_mask) >> 47),
    lane[3] <<% 17,
  ]
}

fn with_end_mark(block: Block, size: PartialSize) -> Block {
  var marked = first_bits(block, size)
  marked[size / 64] |= (end_mark << (64 - mark_bits)) >> (size % 64)

  // The mark may end in the next word.
  last = size + mark_bits - 1
  marked[last / 64] |= end_mark <<% (63 - last % 64)
  marked
}

// Whether a lane of this size has an end mark that runs past the slot.
inline fn has_overhang(size: LoadSize) -> Bool { full_size - mark_bits < size < stuffed_size }

// What an end mark puts in a row's place for S. Its last three bits are all ones.
inline fn overhang(size: LoadSize, row: Int) -> u64 {
  u64(Int(has_overhang(size) and row <= size + mark_bits - full_size)) * stuff_flag
}

// The data may spell the mark too, so the real one is the last. It takes two flipped bits to leave
// a partial lane with none, and it then counts as empty.
fn size_before_end_mark(lane: Lane) -> PartialSize {
  claim result == 0 or has_mark_at(marked_payload_of(lane), result)
  claim every later in result + 1..stuffed_size { not has_mark_at(marked_payload_of(lane), later) }

  payload = marked_payload_of(lane)

  // Even a damaged mark has a 1 in its fourth or fifth place, so the search can skip the zeros.
  limit = min(size_without_zeros(payload) - 3, stuffed_size)
  prove every later in max(limit, 0)..stuffed_size { not has_mark_at(payload, later) } by {
    zeros_hold_no_mark(payload, size_without_zeros(payload), later)
  }

  for size in reverse 0..limit {
    if has_mark_at(payload, size) { return size }
  }

  0
}

// A partial lane's payload, followed by what's in the three places of S.
inline fn marked_payload_of(lane: Lane) -> Block {
  past_slot = (lane[1] & stuff_flag) | ((lane[2] & stuff_flag) >> 1) | ((lane[3] & stuff_flag) >> 2)
  payload = payload_of(lane)
  [payload[0], payload[1], payload[2], payload[3] | (past_slot >> (full_size % 64))]
}

// Whether the five bits from `at` on spell the end mark, with at most one of them wrong.
inline fn has_mark_at(payload: Block, at: PartialSize) -> Bool {
  last = at + mark_bits - 1
  from_first_word = (payload[at / 64] <<% (at % 64)) >> (64 - mark_bits)
  from_last_word = (payload[last / 64] >> (63 - last % 64)) & 0b11111
  ((from_first_word | from_last_word) ^ end_mark).count_ones() <= 1
}

// The number of bits up to and including a block's last 1.
inline fn size_without_zeros(block: Block) -> BlockSize {
  claim first_bits(block, result) == block

  for k in reverse 0..4 {
    if block[k] != 0 { return 64 * k + 64 - block[k].trailing_zeros() }
  }

  0
}
