const ones = [u64.max_value(); 4]

test "the slot is the last bit, and holds data unless the three flags say otherwise" {
  full = pack(Load { size: 239, has_alarm: false }, ones)
  expect full.map(row => row.hex(16))
    == ["00ffffffffffffff", "1fffffffffffffff", "1fffffffffffffff", "1fffffffffffffff"]

  stuffed = pack(Load { size: 238, has_alarm: false }, ones)
  expect stuffed.map(row => row.hex(16))
    == ["00ffffffffffffff", "9fffffffffffffff", "9fffffffffffffff", "9ffffffffffffffe"]
}

test "a partial lane ends in 10111, which runs on into the places of S if it has to" {
  expect pack(Load { size: 8, has_alarm: false }, ones).map(row => row.hex(16))
    == ["00ffb80000000000", "2000000000000000", "2000000000000000", "2000000000000000"]

  expect pack(Load { size: 236, has_alarm: false }, [0; 4]).map(row => row.hex(16))
    == ["0000000000000000", "a000000000000000", "a000000000000000", "2000000000000005"]
}

test "a lane of any size unpacks to what was packed" (block: Block, has_alarm: Bool) {
  for size in 0..=full_size {
    lane = pack(Load { size, has_alarm }, block)
    expect load_of(lane) == Load { size, has_alarm }
    expect unpack(lane, size) == first_bits(block, size)
    expect outvoted_flags(lane, size) == 0
  }
}

test "one flipped copy of a flag is outvoted and counted" {
  load = Load { size: each(0, 237, 238, 239), has_alarm: each(false, true) }
  var lane = pack(load, ones)
  lane[each(1..4)] ^= each(stuff_flag, alarm_flag, partial_flag)
  expect load_of(lane) == load and outvoted_flags(lane, load.size) == 1
}

test "a lane of any size survives a flipped copy of all three flags at once" {
  (stuff_row, alarm_row, partial_row) = (each(1..4), each(1..4), each(1..4))
  for size in 0..=full_size {
    load = Load { size, has_alarm: false }
    var lane = pack(load, ones)
    lane[stuff_row] ^= stuff_flag
    lane[alarm_row] ^= alarm_flag
    lane[partial_row] ^= partial_flag
    expect load_of(lane) == load and outvoted_flags(lane, size) == 3
  }
}

test "two flipped copies win the vote" {
  var lane = pack(Load { size: 239, has_alarm: false }, ones)
  lane[1] ^= stuff_flag
  lane[3] ^= stuff_flag
  expect load_of(lane).size == 238
}

test "a partial lane that has lost its end mark is empty" {
  expect load_of([0, partial_flag, partial_flag, partial_flag]).size == 0
}
