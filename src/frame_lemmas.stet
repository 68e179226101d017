// Where `join` and `split` move each bit.

part of frame

type RowBit = Int where 0 <= it < 256

proof fn transposing_moves_each_bit(pairs: [u8; 32], at: RowBit) {
  claim bit_in(transpose_pairs(pairs), 32 * (at / 32) + 8 * (at % 4) + at % 32 / 4)
      == bit_in(pairs, 8 * (at / 8) + 2 * (at % 4) + at % 8 / 4) by {
    cases at
  }
}

proof fn gathering_moves_each_bit(by_time: [u8; 32], by_line: [u8; 32], at: RowBit) {
  require every k in 0..32 { by_line[k] == by_time[4 * (7 - k % 8) + k / 8] }

  claim is_set(by_line.load_le64(8 * (at % 4)), at / 4)
      == bit_in(by_time, 32 * (at / 32) + 8 * (at % 4) + at % 32 / 4) by {
    cases at
  }
}

pub proof fn joining_keeps_a_lane(lanes: [Lane; line_count], line: Line, cargo: Cargo) {
  require carries(lanes[line], line, cargo)

  claim lane_of(bits_in(join(lanes)), line) == cargo.lane(line)

  joined = join(lanes)
  prove every place in 0..256 {
    bit_in(joined, 4 * place + line) == cargo.lane_bit(line, place)
  }
}

pub proof fn splitting_finds_a_lane(frame: Frame, line: Line) {
  claim bits_of(split(frame)[line], 256) == lane_of(bits_in(frame), line)
}
