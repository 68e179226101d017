// What the shifts and masks in bits.stet do to each bit.

part of bits

// A lemma that passes bytes to code has to require this. The prover infers it here, but not when a
// program that imports the package proves the lemma again.
pub spec fn fits_in_memory(bytes: [u8]) -> Bool { bytes.size <= Size.max_items() }

pub proof fn cutting_keeps_each_bit(block: Block, size: BlockSize, bit: Int) {
  claim bit_of(first_bits(block, size), bit) == (bit < size and bit_of(block, bit))
}

proof fn loading_a_word(first: u64, second: u64, shift: WordBit, bit: WordBit) {
  claim is_set((first <<% shift) | ((second >> 1) >> (63 - shift)), bit)
    == if shift + bit < 64 { is_set(first, shift + bit) } else { is_set(second, shift + bit - 64) }
}

proof fn storing_a_word(carry: u64, word: u64, shift: WordBit, bit: WordBit) {
  claim is_set(carry | (word >> shift), bit)
    == (is_set(carry, bit) or (bit >= shift and is_set(word, bit - shift)))

  claim is_set((word <<% 1) <<% (63 - shift), bit)
    == (bit < shift and is_set(word, 64 + bit - shift))
}

proof fn cutting_keeps_the_first_bits(block: Block, size: BlockSize) {
  claim every bit in 0..block_bits {
    bit_of(first_bits(block, size), bit) == (bit < size and bit_of(block, bit))
  }
}

proof fn swapping_bytes(word: u64, bit: WordBit) {
  claim is_set(word.swap_bytes(), bit)
    == (((u8.wrap(word >> (8 * (bit / 8))) >> (7 - bit % 8)) & 1) == 1)
}

proof fn reading_a_word(bytes: [u8], bit: WordBit) {
  require fits_in_memory(bytes)

  claim is_set(bytes.load_le64_padded().swap_bytes(), bit) == bit_in(bytes, bit)

  word = bytes.load_le64_padded()
  swapping_bytes(word, bit)
}

proof fn writing_a_word(bytes: [u8], at: Size, bit: WordBit) {
  require at + 8 <= bytes.size and fits_in_memory(bytes)

  claim is_set(bytes.load_be64(at), bit) == bit_in(bytes, 8 * at + bit)
}

proof fn words_with_the_same_bits(first: u64, second: u64) {
  require every bit in 0..64 { is_set(first, bit) == is_set(second, bit) }

  claim first == second by bits
}

// `==` compares the words, so this is what lets a caller check a stream with it.
pub proof fn strings_are_equal_if_their_bits_are(first: Bits, second: Bits) {
  claim (first == second) == (first.list() == second.list())

  if first.list() == second.list() {
    prove every at in 0..first.words.size { first.words[at] == second.words[at] } by {
      words_with_the_same_bits(first.words[at], second.words[at])
    }
  }
}

pub proof fn bytes_split_as_their_bits_do(bytes: [u8], at: Int) {
  require 0 <= at <= bytes.size

  claim bits_in(bytes) == bits_in(bytes[..at]) + bits_in(bytes[at..])
}
