// Where the steps of `split` move each bit of a row.

part of frame

type RowBit = Int where 0 <= it < 256

proof fn transposing_moves_each_bit(pairs: [u8; 32], at: RowBit) {
  claim bit_in(transpose_pairs(pairs), 32 * (at / 32) + 8 * (at % 4) + at % 32 / 4)
      == bit_in(pairs, 8 * (at / 8) + 2 * (at % 4) + at % 8 / 4) by {
    cases at
  }
}

proof fn gathering_moves_each_bit(by_time: [u8; 32], by_line: [u8; 32], at: RowBit) {
  require every k in 0..32 { by_line[k] == by_time[4 * (7 - k % 8) + k / 8] }

  claim is_set(by_line.load_le64(8 * (at % 4)), at / 4)
      == bit_in(by_time, 32 * (at / 32) + 8 * (at % 4) + at % 32 / 4) by {
    cases at
  }
}
