// Strings of bits. In every byte and word, the most significant bit comes first.

pub const block_bits = 256

// The unit in which bits are moved. A block that isn't full ends in zeros.
pub type Block = [u64; 4]
pub type BlockSize = Int where 0 <= it <= block_bits

// A block that starts partway through a word touches this many words.
pub const block_span = 5

// A string of bits of any length. Enough words of zeros follow its end for a block to be read or
// written at any position, with no special case. Their number is fixed, so that `==` works.
pub type Bits { words: List<u64>, pub readonly size: Size }
  claim @words.size == @size / 64 + block_span

pub Bits is Equal

pub Bits is Shown {
  fn text(self) -> Text {
    var digits = ""
    for at in 0..@size {
      digits.push(if @get(at) == true { '1' } else { '0' })
    }

    digits
  }
}

pub fn Bits.new() -> Bits { Bits { words: List.filled(block_span, u64(0)), size: 0 } }

pub fn Bits.from_bytes(bytes: [u8]) -> Bits {
  var words = List.filled(bytes.size / 8 + block_span, u64(0))
  for at in 0..bytes.size by 8 { words[at / 8] = bytes[at..].load_le64_padded().swap_bytes() }
  Bits { words, size: 8 * bytes.size }
}

// Returns the bits as bytes. If the last byte isn't full, it ends in zeros.
pub fn Bits.to_bytes(self) -> List<u8> {
  var bytes = List<u8>()
  for word in @words { bytes.put_be64(word) }
  bytes.truncate(@size.ceil_div(8))
  bytes
}

pub fn Bits.get(self, at: Int) -> Bool? {
  if not (0 <= at < @size) { return none }
  ((@words[at / 64] >> (63 - at % 64)) & 1) == 1
}

pub fn Bits.push(edit self, bit: Bool) { @push_block([u64(Int(bit)) << 63, 0, 0, 0], 1) }

pub fn Bits.extend(edit self, more: Bits) {
  for at in 0..more.size by block_bits {
    count = min(more.size - at, block_bits)
    @push_block(more.block_at(at, count), count)
  }
}

// Empties the string, and keeps its memory for reuse.
pub fn Bits.clear(edit self) {
  @words.truncate(block_span)
  @words.fill(0)
  @size = 0
}

internal inline fn Bits.block_at(self, at: Size, count: BlockSize) -> Block {
  require at + count <= @size

  first_bits(load_block(@words, at), count)
}

// Appends a block, which has to be all zeros after its first `count` bits.
internal inline fn Bits.push_block(edit self, block: Block, count: BlockSize) {
  // Growing by a fixed amount and trimming afterward avoids a loop of unpredictable length.
  @words.extend([u64(0); 4])
  store_block(edit @words, @size, block)
  @size += count
  @words.truncate(@size / 64 + block_span)
}

// Keeps the first `count` bits of a block, and clears the rest.
pub inline fn first_bits(block: Block, count: BlockSize) -> Block {
  var kept = block
  for k in 0..4 {
    wanted = max(count - 64 * k, 0)
    kept[k] &= if wanted < 64 { ~(u64.max_value() >> wanted) } else { u64.max_value() }
  }

  kept
}

// Reads the block that starts at bit `at`.
pub inline fn load_block(words: [u64], at: Size) -> Block {
  require at / 64 + block_span <= words.size

  span = words[at / 64..at / 64 + block_span]
  shift = at % 64
  var block = [u64(0); 4]

  // A word can't be shifted by 64 at once, so here and below that takes two steps.
  for k in 0..4 {
    block[k] = (span[k] <<% shift) | ((span[k + 1] >> 1) >> (63 - shift))
  }

  block
}

// Writes a block at bit `at`. The words have to be all zeros from there on.
pub inline fn store_block(edit words: [u64], at: Size, block: Block) {
  require at / 64 + block_span <= words.size

  edit span = words[at / 64..at / 64 + block_span]
  shift = at % 64
  var carry = span[0]
  for k in 0..4 {
    span[k] = carry | (block[k] >> shift)
    carry = (block[k] <<% 1) <<% (63 - shift)
  }

  span[4] = carry
}
