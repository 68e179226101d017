// Strings of bits. In every byte and word, the most significant bit comes first.

part bits_lemmas

pub const block_bits = 256

// The unit in which bits are moved. A block that isn't full ends in zeros.
pub type Block = [u64; 4]
pub type BlockSize = Int where 0 <= it <= block_bits

// A block that starts partway through a word touches this many words.
pub const block_span = 5

pub type WordBit = Int where 0 <= it < 64

pub spec fn is_set(word: u64, bit: WordBit) -> Bool { ((word >> (63 - bit)) & 1) == 1 }

// Any bit outside the words counts as 0.
pub spec fn bit_of(words: [u64], at: Int) -> Bool {
  0 <= at < 64 * words.size and is_set(words[at / 64], at % 64)
}

pub spec fn bits_of(words: [u64], count: Int) -> [Bool] {
  opaque

  claim result.size == max(count, 0)
  claim every at in 0..count { result[at] == bit_of(words, at) }

  range_list(0, count).map(at => bit_of(words, at))
}

pub spec fn is_zero_from(words: [u64], from: Int) -> Bool {
  every at in from..64 * words.size { not bit_of(words, at) }
}

pub spec fn bit_in(bytes: [u8], at: Int) -> Bool {
  0 <= at < 8 * bytes.size and ((bytes[at / 8] >> (7 - at % 8)) & 1) == 1
}

pub spec fn bits_in(bytes: [u8]) -> [Bool] {
  opaque

  claim result.size == 8 * bytes.size
  claim every at in 0..result.size { result[at] == bit_in(bytes, at) }

  range_list(0, 8 * bytes.size).map(at => bit_in(bytes, at))
}

// A string of bits of any length. Enough words of zeros follow its end for a block to be read or
// written at any position, with no special case. Their number is fixed, so that `==` works.
pub type Bits { words: List<u64>, pub readonly size: Size }
  claim @words.size == @size / 64 + block_span
  claim is_zero_from(@words, @size)

// The string as claims see it.
pub spec fn Bits.list(self) -> [Bool] { bits_of(@words, @size) }

pub Bits is Equal

pub Bits is Shown {
  fn text(self) -> Text {
    var digits = ""
    for at in 0..@size {
      digits.push(if @get(at) == true { '1' } else { '0' })
    }

    digits
  }
}

pub fn Bits.new() -> Bits {
  claim result.size == 0

  Bits { words: List.filled(block_span, u64(0)), size: 0 }
}

pub fn Bits.from_bytes(bytes: [u8]) -> Bits {
  claim result.list() == bits_in(bytes)

  var words = List.filled(bytes.size / 8 + block_span, u64(0))
  for at in 0..bytes.size by 8 {
    invariant every bit in 0..64 * words.size {
      bit_of(words, bit) == (bit < 8 * at and bit_in(bytes, bit))
    }

    words[at / 8] = bytes[at..].load_le64_padded().swap_bytes()
    prove every bit in 8 * at..8 * at + 64 { bit_of(words, bit) == bit_in(bytes, bit) } by {
      reading_a_word(bytes[at..], bit % 64)
    }
  }

  Bits { words, size: 8 * bytes.size }
}

// Returns the bits as bytes. If the last byte isn't full, it ends in zeros.
pub fn Bits.to_bytes(self) -> List<u8> {
  claim result.size == (@size + 7) / 8
  claim every at, bit in bits_in(result) { bit == (@list().get(at) else false) }

  var bytes = List<u8>()
  for word in @words { bytes.put_be64(word) }

  prove every at in 0..@words.size { bytes.load_be64(8 * at) == @words[at] }
  prove every bit in 0..8 * bytes.size { bit_in(bytes, bit) == bit_of(@words, bit) } by {
    writing_a_word(bytes, 8 * (bit / 64), bit % 64)
  }

  bytes.truncate(@size.ceil_div(8))
  bytes
}

pub fn Bits.get(self, at: Int) -> Bool? {
  claim result == @list().get(at)

  if not (0 <= at < @size) { return none }
  ((@words[at / 64] >> (63 - at % 64)) & 1) == 1
}

pub fn Bits.push(edit self, bit: Bool) {
  claim @list() == (old self).list() + [bit]

  @push_block([u64(Int(bit)) << 63, 0, 0, 0], 1)
}

pub fn Bits.extend(edit self, more: Bits) {
  claim @list() == (old self).list() + more.list()

  for at in 0..more.size by block_bits {
    count = min(more.size - at, block_bits)
    @push_block(more.block_at(at, count), count)
  }
}

// Empties the string, and keeps its memory for reuse.
pub fn Bits.clear(edit self) {
  claim @size == 0

  @words.truncate(block_span)
  @words.fill(0)
  @size = 0
}

internal inline fn Bits.block_at(self, at: Size, count: BlockSize) -> Block {
  require at + count <= @size

  claim bits_of(result, count) == @list()[at..at + count] and is_zero_from(result, count)

  proof cutting_keeps_the_first_bits(load_block(@words, at), count)
  first_bits(load_block(@words, at), count)
}

// Appends a block, which has to be all zeros after its first `count` bits.
internal inline fn Bits.push_block(edit self, block: Block, count: BlockSize) {
  proved require is_zero_from(block, count)
  claim @list() == (old self).list() + bits_of(block, count)

  // Growing by a fixed amount and trimming afterward avoids a loop of unpredictable length.
  @words.extend([u64(0); 4])
  store_block(edit @words, @size, block)
  @size += count
  @words.truncate(@size / 64 + block_span)
}

// Keeps the first `count` bits of a block, and clears the rest.
pub inline fn first_bits(block: Block, count: BlockSize) -> Block {
  var kept = block
  for k in 0..4 {
    wanted = max(count - 64 * k, 0)
    kept[k] &= if wanted < 64 { ~(u64.max_value() >> wanted) } else { u64.max_value() }
  }

  kept
}

// Reads the block that starts at bit `at`.
pub inline fn load_block(words: [u64], at: Size) -> Block {
  require at / 64 + block_span <= words.size

  claim every bit in 0..block_bits { bit_of(result, bit) == bit_of(words, at + bit) }

  span = words[at / 64..at / 64 + block_span]
  shift = at % 64
  var block = [u64(0); 4]

  // A word can't be shifted by 64 at once, so here and below that takes two steps.
  for k in 0..4 {
    block[k] = (span[k] <<% shift) | ((span[k + 1] >> 1) >> (63 - shift))
  }

  prove every bit in 0..block_bits { bit_of(block, bit) == bit_of(words, at + bit) } by {
    loading_a_word(span[bit / 64], span[bit / 64 + 1], shift, bit % 64)
  }

  block
}

// Writes a block at bit `at`. The words have to be all zeros from there on.
pub inline fn store_block(edit words: [u64], at: Size, block: Block) {
  require at / 64 + block_span <= words.size

  claim if is_zero_from(old words, at) {
    every bit in 0..64 * words.size {
      bit_of(words, bit) == (bit_of(old words, bit) or bit_of(block, bit - at))
    }
  }

  edit span = words[at / 64..at / 64 + block_span]
  shift = at % 64
  var carry = span[0]
  for k in 0..4 {
    span[k] = carry | (block[k] >> shift)
    carry = (block[k] <<% 1) <<% (63 - shift)
  }

  span[4] = carry

  prove every bit in 0..64 * words.size {
    if is_zero_from(old words, at) {
      bit_of(words, bit) == (bit_of(old words, bit) or bit_of(block, bit - at))
    }
  } by {
    storing_a_word((old words)[at / 64], block[0], shift, bit % 64)
    storing_a_word((block[0] <<% 1) <<% (63 - shift), block[1], shift, bit % 64)
    storing_a_word((block[1] <<% 1) <<% (63 - shift), block[2], shift, bit % 64)
    storing_a_word((block[2] <<% 1) <<% (63 - shift), block[3], shift, bit % 64)
  }
}
