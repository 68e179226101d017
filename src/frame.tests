import random

// The plain version of `split`, which moves one bit at a time.
fn plain_split(frame: Frame) -> [Lane; 4] {
  var lanes = [[u64(0); 4]; 4]
  for at in 0..1024 {
    edit row = lanes[at % 4][at / 256]
    row = (row <<% 1) | u64((frame[at / 8] >> (7 - at % 8)) & 1)
  }

  lanes
}

fn check_both_directions(frame: Frame) {
  lanes = plain_split(frame)
  expect split(frame) == lanes
  expect join(lanes)[..4] == [0x1a, 0xcf, 0xfc, 0x1d]
  expect join(lanes)[4..128] == frame[4..128]
}

test "each bit of a frame has its own place in a lane" {
  for at in 0..frame_bits {
    var frame = [u8(0); frame_bytes]
    frame[at / 8] = u8(0x80) >> (at % 8)
    check_both_directions(frame)
  }
}

test "the tables are right for every byte" {
  for byte in 0..256 { check_both_directions([u8(byte); frame_bytes]) }
}

test "the vector code agrees with the plain version" (seed: u32) {
  var rng = random.new(seed), frame = [u8(0); frame_bytes]
  frame.copy_from(rng.bytes(frame_bytes))
  check_both_directions(frame)
}
