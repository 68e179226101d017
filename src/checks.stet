// The two CRCs that a frame carries. Both take the most significant bit first, start from all ones,
// and aren't inverted at the end. Those in std that work in this order aren't proved.

import ./bits { Block }

// CRC-32/MPEG-2 of four bytes.
pub inline fn crc32(word: u32) -> u32 {
  var register = ~word
  for _ in 0..32 {
    register = (register <<% 1) ^ ((register >> 31) * 0x04c1_1db7)
  }

  register
}

// CRC-16/IBM-3740 of 32 bytes, whose polynomial is x^16 + x^12 + x^5 + 1.
pub inline fn crc16(block: Block) -> u16 {
  var register = u16.max_value()
  for word in block {
    register = remainder_after(quotient_of(word ^ (u64(register) << 48)))
  }

  register
}

// In long division by that polynomial, each 1 of the quotient flips the bits 4, 11 and 16 places
// later. Each step here accounts for those flips, and leaves others at twice the distance.
inline fn quotient_of(word: u64) -> u64 {
  first = word ^ (word >> 4) ^ (word >> 11) ^ (word >> 16)
  second = first ^ (first >> 8) ^ (first >> 22) ^ (first >> 32)
  third = second ^ (second >> 16) ^ (second >> 44)
  third ^ (third >> 32)
}

// The flips that fall past the end of the word.
inline fn remainder_after(quotient: u64) -> u16 {
  u16.wrap(quotient ^ (quotient <<% 5) ^ (quotient <<% 12))
}
