// The two CRCs that a frame carries. Both take the most significant bit first, start from all ones,
// and aren't inverted at the end. Those in std that work in this order aren't proved.

part checks_lemmas

import ./bits { Block, bits_of, is_set }
import ./plain { Crc, word_bit, word_bits }

// What eight steps of CRC-32 add to its register, for each byte that they shift out.
const remainders = List.filled_by(256, byte => after_eight_steps(u32(byte) << 24))

fn after_eight_steps(start: u32) -> u32 {
  var register = start
  for _ in 0..8 {
    register = (register <<% 1) ^ ((register >> 31) * 0x04c1_1db7)
  }

  register
}

// CRC-32/MPEG-2 of four bytes.
pub inline fn crc32(word: u32) -> u32 {
  claim result == Crc.crc32.register(word_bits(word, 32), 32)

  var register = ~word
  for byte in 0..4 {
    invariant register == loaded_register(word, 8 * byte)

    proof a_lookup_takes_a_byte(word, 8 * byte)
    register = (register <<% 8) ^ remainders[register >> 24]
  }

  register
}

// CRC-16/IBM-3740 of each block, whose polynomial is x^16 + x^12 + x^5 + 1. In a `simd fn`, the
// four registers share a vector.
pub inline fn crc16_of_each(blocks: [Block; 4]) -> [u16; 4] {
  claim every k, block in blocks {
    u32(result[k]) << 16 == Crc.crc16.register(bits_of(block, 256), 256)
  }

  var registers = [u64(0xffff) << 48; 4], checks = [u16(0); 4]
  for word in 0..4 {
    invariant every k in 0..4 { registers[k] == wide_register(blocks[k], word) }

    for k in 0..4 {
      proof dividing_is_plain(blocks[k], word)
      registers[k] = remainder_after(quotient_of(registers[k] ^ blocks[k][word]))
    }
  }

  for k in 0..4 { checks[k] = u16(registers[k] >> 48) }
  checks
}

// In long division by that polynomial, each 1 of the quotient flips the bits 4, 11 and 16 places
// later. Each step here accounts for those flips, and leaves others at twice the distance.
inline fn quotient_of(word: u64) -> u64 {
  first = word ^ (word >> 4) ^ (word >> 11) ^ (word >> 16)
  second = first ^ (first >> 8) ^ (first >> 22) ^ (first >> 32)
  third = second ^ (second >> 16) ^ (second >> 44)
  third ^ (third >> 32)
}

// The flips that fall past the end of the word, on the first 16 bits of the next.
inline fn remainder_after(quotient: u64) -> u64 {
  (quotient <<% 48) ^ (quotient <<% 53) ^ (quotient <<% 60)
}
