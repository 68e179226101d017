// Comparing a word of the link with the sync word counts its wrong bits.

part of aligner

type SyncBit = Int where 0 <= it < 32

spec fn is_set(word: u32, bit: Int) -> Bool { 0 <= bit < 32 and ((word >> (31 - bit)) & 1) == 1 }

proof fn loading_four_bytes(bytes: [u8], at: Size, bit: SyncBit) {
  require at + 4 <= bytes.size and fits_in_memory(bytes)

  claim is_set(bytes.load_be32(at), bit) == bit_in(bytes, 8 * at + bit) by { cases bit / 8 }
}

proof fn shifting_in_a_fifth(word: u32, next: u8, shift: Int, bit: SyncBit) {
  require 0 < shift < 8

  claim is_set((word <<% shift) | u32(next >> (8 - shift)), bit)
    == if shift + bit < 32 { is_set(word, shift + bit) } else { bit_in([next], shift + bit - 32) }
}

proof fn a_word_has_the_links_bits(bytes: [u8], at: Size, bit: SyncBit) {
  require at + 32 <= 8 * bytes.size and fits_in_memory(bytes)

  claim is_set(word_at(bytes, at), bit) == bit_in(bytes, at + bit)

  shift = at % 8
  if shift + bit < 32 { loading_four_bytes(bytes, at / 8, shift + bit) }
  if shift > 0 {
    shifting_in_a_fifth(bytes.load_be32(at / 8), bytes[at / 8 + 4], shift, bit)
  }
}

proof fn counting_finds_each_wrong_bit(word: u32) {
  claim (word ^ sync_word).count_ones()
    == range_list(0, 32).count(bit => is_set(word, bit) != sync_bit(bit))

  claim (word == sync_word) == ((word ^ sync_word).count_ones() == 0)
}

proof fn comparing_words_is_plain(bytes: [u8], at: Size, start: Size) {
  require at + start + 32 <= 8 * bytes.size and fits_in_memory(bytes)

  spec word = word_at(bytes, at + start)
  spec errors = sync_errors(bits_in(bytes)[at..], start)

  claim (word ^ sync_word).count_ones() == errors and (word == sync_word) == (errors == 0)

  prove every bit in 0..32 { bits_in(bytes)[at..].get(start + bit) == is_set(word, bit) } by {
    a_word_has_the_links_bits(bytes, at + start, bit)
  }

  counting_finds_each_wrong_bit(word)
}

pub proof fn the_sync_errors_are_plain(heard: frame.Frame) {
  claim (heard.load_be32(0) ^ sync_word).count_ones() == sync_errors(bits_in(heard), 0)

  comparing_words_is_plain(heard, 0, 0)
}
