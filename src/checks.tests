import crc { HighCrc }

const mpeg_2 = HighCrc.of(0x04c1_1db7, 32)
const ibm_3740 = HighCrc.of(0x1021, 16)

test "the references give the check values that catalogs list for these names" {
  expect mpeg_2.update_raw(0xffff_ffff, "123456789") == 0x0376_e6e7
  expect ibm_3740.update_raw(0xffff, "123456789") == 0x29b1
}

test "a word's check is CRC-32/MPEG-2" (word: u32) {
  expect crc32(word) == mpeg_2.update_raw(0xffff_ffff, word.be_bytes())
}

test "each block's check is CRC-16/IBM-3740" (blocks: [Block; 4]) {
  for k, check in crc16_of_each(blocks) {
    var bytes = List<u8>()
    for word in blocks[k] { bytes.put_be64(word) }
    expect check == ibm_3740.update_raw(0xffff, bytes)
  }
}
