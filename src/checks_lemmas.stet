// Taking a byte or a word at a time gives the same CRCs as taking a bit at a time.

part of checks

// `crc32` adds its whole word to the register at once, so this has the bits that are still to come.
spec fn loaded_register(word: u32, count: Int) -> u32 {
  require 0 <= count <= 32

  Crc.crc32.register(word_bits(word, 32), count) ^ if count < 32 { word <<% count } else { 0 }
}

spec fn shifted(register: u32) -> u32 { Crc.crc32.step(register, false) }

proof fn a_lookup_is_eight_steps(register: u32) {
  claim (register <<% 8) ^ remainders[register >> 24]
    == shifted(shifted(shifted(shifted(shifted(shifted(shifted(shifted(register))))))))
}

proof fn a_step_takes_a_bit(word: u32, count: Int) {
  require 0 <= count < 32

  claim loaded_register(word, count + 1) == shifted(loaded_register(word, count))

  (register, bit) = (Crc.crc32.register(word_bits(word, 32), count), word_bit(word, count))
  prove Crc.crc32.register(word_bits(word, 32), count + 1) == Crc.crc32.step(register, bit)
  plain.shifting_reaches_each_bit(word, count)
}

proof fn a_lookup_takes_a_byte(word: u32, count: Int) {
  require 0 <= count <= 24

  spec register = loaded_register(word, count)

  claim loaded_register(word, count + 8) == (register <<% 8) ^ remainders[register >> 24]

  prove every at in count..count + 8 {
    loaded_register(word, at + 1) == shifted(loaded_register(word, at))
  } by {
    a_step_takes_a_bit(word, at)
  }

  a_lookup_is_eight_steps(register)
}

proof fn the_quotient_is_exact(word: u64) {
  spec quotient = quotient_of(word)

  claim quotient ^ (quotient >> 4) ^ (quotient >> 11) ^ (quotient >> 16) == word by bits
}

// The register once the division has found the first `count` bits of its quotient.
spec fn partway(start: u32, quotient: u64, count: Int) -> u32 {
  require 0 <= count <= 64

  found = if count == 0 { 0 } else { quotient >> (64 - count) }
  u32.wrap(remainder_after(found) >> 32) ^ if count < 16 { start <<% count } else { 0 }
}

proof fn dividing_takes_a_bit(start: u32, quotient: u64, count: Int) {
  require 0 <= count < 64 and (start & 0xffff) == 0

  spec word = quotient ^ (quotient >> 4) ^ (quotient >> 11) ^ (quotient >> 16) ^ (u64(start) <<% 32)

  claim Crc.crc16.step(partway(start, quotient, count), is_set(word, count))
    == partway(start, quotient, count + 1)
}

proof fn dividing_takes_a_word(block: Block, word: Int, count: Int) {
  decreases count

  require 0 <= word < 4 and 0 <= count <= 64

  spec start = Crc.crc16.register(bits_of(block, 256), 64 * word)
  spec dividend = (u64(start) <<% 32) ^ block[word]

  claim Crc.crc16.register(bits_of(block, 256), 64 * word + count)
    == partway(start, quotient_of(dividend), count)

  if count > 0 {
    dividing_takes_a_word(block, word, count - 1)
    the_quotient_is_exact(dividend)
    dividing_takes_a_bit(start, quotient_of(dividend), count - 1)
    prove bits_of(block, 256)[64 * word + count - 1] == is_set(block[word], count - 1)
  }
}

spec fn wide_register(block: Block, words: Int) -> u64 {
  require 0 <= words <= 4

  u64(Crc.crc16.register(bits_of(block, 256), 64 * words)) <<% 32
}

proof fn dividing_is_plain(block: Block, word: Int) {
  require 0 <= word < 4

  claim remainder_after(quotient_of(wide_register(block, word) ^ block[word]))
    == wide_register(block, word + 1)

  dividing_takes_a_word(block, word, 64)
}
