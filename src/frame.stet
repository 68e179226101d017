// A frame's body is the lanes of four lines, interleaved a bit at a time: bit 4 * n + line of the
// frame is bit n of that line's lane. A trailer follows it.
//
// In a `simd fn`, each short loop here becomes a few vector instructions on a row of 32 bytes. The
// tables have only 16 entries so that one shuffle can do 32 lookups.

part frame_lemmas

import ./bits { bit_in, bit_of, bits_in, bits_of, is_set }
import ./lane { Lane, carries }
import ./plain { Cargo, lane_of, sync_bit }

pub const line_count = 4
pub const body_bytes = 128
pub const frame_bytes = body_bytes + 16
pub const frame_bits = 8 * frame_bytes

// Every frame starts with this word. Each lane has both ones and zeros of it, so one stream can't
// imitate it, even while the others are silent.
pub const sync_word: u32 = 0x1acf_fc1d
pub const sync_bits = 32

pub type Line = Int where 0 <= it < line_count
pub type Frame = [u8; frame_bytes]

// A nibble of the link has a bit of each line, abcd. This table spreads them out to 0a0b0c0d.
const spread: [u8; 16] = [
  0x00, 0x01, 0x04, 0x05, 0x10, 0x11, 0x14, 0x15, 0x40, 0x41, 0x44, 0x45, 0x50, 0x51, 0x54, 0x55,
]

// This one deals two bits of each of two lines, aAbB, into two nibbles, as 00ab00AB.
const dealt: [u8; 16] = [
  0x00, 0x01, 0x10, 0x11, 0x02, 0x03, 0x12, 0x13, 0x20, 0x21, 0x30, 0x31, 0x22, 0x23, 0x32, 0x33,
]

// Interleaves four lanes, and puts the sync word in place of their first bits. The trailer is left
// as zeros.
pub inline fn join(lanes: [Lane; line_count]) -> Frame {
  claim every at in 0..32 { bit_in(result, at) == sync_bit(at) }
  claim every at in 32..1024 { bit_in(result, at) == bit_of(lanes[at % 4], at / 4) }

  var frame = [u8(0); frame_bytes]
  for row in 0..4 {
    var by_line = [u8(0); 32], by_time = [u8(0); 32]
    for line in 0..line_count { by_line.store_le64(8 * line, lanes[line][row]) }
    for k in 0..32 { by_time[k] = by_line[8 * (k % 4) + 7 - k / 4] }
    pairs = transpose_pairs(by_time)
    for k in 0..32 {
      frame[32 * row + k] = (dealt[pairs[k] >> 4] <<% 2) | dealt[pairs[k] & 15]
    }
  }

  frame.store_be32(0, sync_word)
  frame
}

// Copies the frame that starts at bit `at` of the link.
pub inline fn frame_at(bytes: [u8], at: Size) -> Frame {
  require at + frame_bits <= 8 * bytes.size

  claim every bit in 0..1152 { bit_in(result, bit) == bit_in(bytes, at + bit) }

  var frame = [u8(0); frame_bytes]
  shift = at % 8
  if shift == 0 {
    frame.copy_from(bytes[at / 8..at / 8 + frame_bytes])
  } else {
    span = bytes[at / 8..at / 8 + frame_bytes + 1]
    for k in 0..frame_bytes {
      frame[k] = (span[k] <<% shift) | (span[k + 1] >> (8 - shift))
    }
  }

  frame
}

// Extracts the four lanes of a frame.
pub inline fn split(frame: Frame) -> [Lane; line_count] {
  claim every at in 0..1024 { bit_of(result[at % 4], at / 4) == bit_in(frame, at) }

  var lanes = [[u64(0); 4]; line_count]
  for row in 0..4 {
    var pairs = [u8(0); 32], by_line = [u8(0); 32]
    for k in 0..32 {
      byte = frame[32 * row + k]
      pairs[k] = (spread[byte >> 4] <<% 1) | spread[byte & 15]
    }

    // Each byte abcdABCD has become aAbBcCdD.
    prove every at in 0..256 {
      bit_in(pairs, 8 * (at / 8) + 2 * (at % 4) + at % 8 / 4) == bit_in(frame, 256 * row + at)
    }

    by_time = transpose_pairs(pairs)
    for k in 0..32 { by_line[k] = by_time[4 * (7 - k % 8) + k / 8] }
    for line in 0..line_count { lanes[line][row] = by_line.load_le64(8 * line) }
    prove every at in 0..256 {
      is_set(lanes[at % 4][row], at / 4) == bit_in(frame, 256 * row + at)
    } by {
      transposing_moves_each_bit(pairs, at)
      gathering_moves_each_bit(by_time, by_line, at)
    }
  }

  lanes
}

// Treats every four bytes as a 4 by 4 matrix of bit pairs, and transposes it. So four bytes that
// have two bits of each line become a byte for each line, and the other way around.
inline fn transpose_pairs(row: [u8; 32]) -> [u8; 32] {
  var words = [u32(0); 8], transposed = [u8(0); 32]
  for k in 0..8 { words[k] = row.load_le32(4 * k) }
  for k in 0..8 {
    words[k] = swap_bits(swap_bits(words[k], 0x0033_0033, 10), 0x0000_0f0f, 20)
  }

  for k in 0..8 { transposed.store_le32(4 * k, words[k]) }
  transposed
}

// Swaps the bits under the mask with those `distance` places above them.
inline fn swap_bits(word: u32, mask: u32, distance: Int) -> u32 {
  require 0 <= distance < 32

  difference = (word ^ (word >> distance)) & mask
  word ^ difference ^ (difference <<% distance)
}
