import random

fn from_list(list: [Bool]) -> Bits {
  var bits = Bits()
  for bit in list { bits.push(bit) }
  bits
}

test "the most significant bit of a byte comes first" {
  expect "{Bits.from_bytes([0x80, 0x05])}" == "1000000000000101"
  expect from_list([true, false, true]).to_bytes() == [0xa0]
}

test "bytes come back as they went in" (bytes: List<u8>) {
  expect Bits.from_bytes(bytes).to_bytes() == bytes
}

type RunSize = Int where 0 <= it <= 3 * block_bits
type Step = push(Bool) | extend(RunSize) | clear
type Steps = List<Step> where it.size <= 12

test "it behaves like a list of Bools" (steps: Steps, seed: u32) {
  var bits = Bits(), model = List<Bool>(), rng = random.new(seed)
  for step in steps {
    match step {
      :push(bit) => {
        bits.push(bit)
        model.push(bit)
      }
      :extend(size) => {
        run = List.filled_by(size, _ => rng.chance(0.5))
        bits.extend(from_list(run))
        model.extend(run)
      }
      :clear => {
        bits.clear()
        model.clear()
      }
    }
  }

  expect bits == from_list(model)
  for at in -1..=model.size { expect bits.get(at) == model.get(at) }
}
