// One line's share of a frame, which is four rows of 64 bits:
//
//     row 0:  8 sync bits, 56 data bits
//     row 1:  S A P, 61 data bits
//     row 2:  S A P, 61 data bits
//     row 3:  S A P, 60 data bits, the stuffing slot
//
// The flag S says that the slot holds filler, A is the line's alarm, and P says that the lane is
// only partly filled. The data of a partial lane is followed by a 1, and then by zeros.

import ./bits { Block, first_bits }

// A lane carries one of these numbers of bits, unless its line has run dry.
pub const stuffed_size = 238
pub const full_size = stuffed_size + 1

pub const stuff_flag: u64 = 1 << 63
pub const alarm_flag: u64 = 1 << 62
pub const partial_flag: u64 = 1 << 61
pub const flag_mask = stuff_flag | alarm_flag | partial_flag

pub type Lane = [u64; 4]
pub type LoadSize = Int where 0 <= it <= full_size

// How many of its line's bits a lane carries, and whether it carries an alarm.
pub data Load { size: LoadSize, has_alarm: Bool }

pub inline fn flags_for(load: Load) -> u64 {
  (u64(Int(load.size < full_size)) * stuff_flag)
    | (u64(Int(load.has_alarm)) * alarm_flag)
    | (u64(Int(load.size < stuffed_size)) * partial_flag)
}

// Lays out the first `load.size` bits of a block. The sync bits are left as zeros.
pub inline fn pack(load: Load, block: Block) -> Lane {
  claim every row in 1..4 { (result[row] & flag_mask) == flags_for(load) }

  flags = flags_for(load)
  payload = if load.size < stuffed_size { with_end_mark(block, load.size) } else { block }
  [
    payload[0] >> 8,
    flags | (((payload[0] <<% 53) | (payload[1] >> 11)) & ~flag_mask),
    flags | (((payload[1] <<% 50) | (payload[2] >> 14)) & ~flag_mask),
    flags | (((payload[2] <<% 47) | (payload[3] >> 17)) & ~flag_mask & ~filler_mask(load.size)),
  ]
}

// Returns the flags that are set in at least two of their three copies.
pub inline fn voted_flags(lane: Lane) -> u64 {
  ((lane[1] & lane[2]) | (lane[3] & (lane[1] | lane[2]))) & flag_mask
}

pub inline fn load_of(lane: Lane) -> Load {
  flags = voted_flags(lane)
  size = if (flags & partial_flag) != 0 {
    size_before_end_mark(lane)
  } else {
    full_size - Int((flags & stuff_flag) != 0)
  }

  Load { size, has_alarm: (flags & alarm_flag) != 0 }
}

// Returns the first `size` data bits of a lane.
pub inline fn unpack(lane: Lane, size: LoadSize) -> Block {
  payload = payload_of([lane[0], lane[1], lane[2], lane[3] & ~filler_mask(size)])
  if size < stuffed_size { first_bits(payload, size) } else { payload }
}

// Counts the flag bits that disagree with their other two copies.
pub inline fn outvoted_flags(lane: Lane) -> Int {
  (((lane[1] ^ lane[2]) | (lane[1] ^ lane[3])) & flag_mask).count_ones()
}

// The slot's bit in row 3 if it's filler, and otherwise 0. Stuffing is too irregular to branch on.
inline fn filler_mask(size: LoadSize) -> u64 { u64(Int(size < full_size)) }

inline fn payload_of(lane: Lane) -> Block {
  [
    (lane[0] <<% 8) | ((lane[1] & ~flag_mask) >> 53),
    (lane[1] <<% 11) | ((lane[2] & ~flag_mask) >> 50),
    (lane[2] <<% 14) | ((lane[3] & ~flag_mask) >> 47),
    lane[3] <<% 17,
  ]
}

fn with_end_mark(block: Block, size: LoadSize) -> Block {
  var marked = first_bits(block, size)
  marked[size / 64] |= u64(1) << (63 - size % 64)
  marked
}

// Only damage on the link can leave a partial lane with no mark. It then counts as empty.
fn size_before_end_mark(lane: Lane) -> LoadSize {
  payload = payload_of(lane)
  for k in reverse 0..4 {
    if payload[k] != 0 { return 64 * k + 63 - payload[k].trailing_zeros() }
  }

  0
}
