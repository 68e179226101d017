// A plain multiplexer, which handles one bit at a time and shares no code with the package.

import ./helpers { bools_of, bytes_of }

pub data PlainLine {
  queue: List<Bool> = [],
  has_overflowed: Bool = false,
  has_ended: Bool = false,
  has_sent_end: Bool = false,
}

pub fn PlainLine.feed(edit self, arrived: [Bool]) {
  for bit in arrived {
    @has_ended = false
    @has_sent_end = false
    if @queue.size < 303 { @queue.push(bit) } else { @has_overflowed = true }
  }
}

// Returns the 248 bits of a lane that follow its sync bits.
fn PlainLine.next_lane(edit self) -> List<Bool> {
  is_stuffed = @queue.size < 271
  is_partial = @queue.size < 238
  has_alarm = replace(edit @has_overflowed, false) or (is_partial and not @has_ended)
  size = if is_partial { @queue.size } else if is_stuffed { 238 } else { 239 }
  if size < 238 and not has_alarm { @has_sent_end = true }
  var payload = copy @queue[..size], lane = List<Bool>()
  @queue.remove_range(0, size)
  if is_partial { payload.extend([true, false, true, true, true]) }
  payload.grow_to(242, false)
  for at, bit in payload[..239] {
    if [56, 117, 178].find(at) is some(copy_number) {
      first_flag = if is_partial { payload[239 + copy_number] } else { is_stuffed }
      lane.extend([first_flag, has_alarm, is_partial])
    }

    lane.push(bit)
  }

  lane
}

pub fn plain_frame(edit lines: [PlainLine], number: Int) -> List<u8> {
  var lanes = List<List<Bool>>(), link = bools_of([0x1a, 0xcf, 0xfc, 0x1d])
  for edit line in lines { lanes.push(line.next_lane()) }
  for at in 0..248 {
    for lane in lanes { link.push(lane[at]) }
  }

  link.extend(number_and_check(number))
  for lane in lanes {
    data_places = lane[..56] + lane[59..120] + lane[123..184] + lane[187..]
    link.extend(lane_check(data_places, [lane[56], lane[120], lane[184], lane[57], lane[58]]))
  }

  bytes_of(link)
}

pub fn number_and_check(number: Int) -> List<Bool> {
  bits = bools_of(u32.wrap(number).le_bytes())
  bits + crc_of(bits, bools_of([0x04, 0xc1, 0x1d, 0xb7]))
}

pub fn lane_check(data_places: [Bool], flags: [Bool]) -> List<Bool> {
  crc_of(data_places + flags + List.filled(12, false), bools_of([0x10, 0x21]))
}

// Long division, as on paper. The polynomial is given without its highest term.
fn crc_of(message: [Bool], polynomial: [Bool]) -> List<Bool> {
  var rest = message + List.filled(polynomial.size, false)
  for edit bit in rest[..polynomial.size] { bit = not bit }
  for at in 0..message.size {
    if not rest[at] { continue }
    for k, term in polynomial { rest[at + 1 + k] = rest[at + 1 + k] != term }
  }

  rest[message.size..]
}
