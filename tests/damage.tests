// A lane that fails its check is still delivered, and its line says that it was damaged.

import clockmux { Bits, Multiplexer, Receiver }
import ./common { flip }
import ./helpers {
  chunk_size, damage, flipped, message, message_link, received, received_by, with_drawn_trailer,
  with_outvoted_flags,
}

test "an undamaged link gives no report, nor again after a finish, nor with outvoted flags" {
  var receiver = Receiver()
  size = chunk_size()
  for link in [message_link(), message_link(), with_outvoted_flags(message_link())] {
    for stream in received_by(edit receiver, link, size) {
      reading = stream.reading
      expect stream.bits == message() and stream.reports == []
      expect reading.gaps == 0 and reading.damaged_lanes == 0 and reading.skipped_frames == 0
      expect reading.bits_per_second(2_048_000.0 * 1152.0 / 238.5) == 2_048_000.0
    }

    receiver.reset_readings()
  }
}

test "a flipped data bit damages its own lane, and no other" {
  streams = received(flipped(message_link(), 50, [401]), chunk_size())
  var expected = message().to_bytes()
  flip(edit expected, 12_014)
  expect streams[1].bits.size == 23_920 and streams[1].bits.to_bytes() == expected
  for line, stream in streams {
    expect stream.reports == if line == 1 { [damage(238, at: 11_925)] } else { [] }
    expect line == 1 or stream.bits == message()
    expect stream.reading.damaged_lanes == Int(line == 1) and stream.reading.offset_ppm() == 0.0
    expect stream.reading.gaps == 0 and stream.reading.alarm() is none
  }
}

test "a wrong flag that wins its vote is damage" {
  streams = received(flipped(message_link(), 50, [256, 512]), chunk_size())
  reading = streams[0].reading
  expect streams[0].reports == [damage(239, at: 11_925)]
  expect streams[0].bits.size == 23_921 and reading.damaged_lanes == 1
  expect reading.gaps == 0 and reading.has_ended and reading.alarm() is none
  expect streams[1..] == received(message_link())[1..]
}

test "a report comes once, with its frame, and isn't kept for a caller who did without it" {
  (link, due) = (flipped(message_link(), 50, [401]), 51 * 144 + 4)
  var receiver = Receiver(), streams = [Bits(); 4]
  expect receiver.receive(link[..due - 1])[1].reports == []
  var appending = copy receiver
  expect receiver.receive(link[due - 1..due])[1].reports == [damage(238, at: 11_925)]
  appending.receive_into(link[due - 1..due], edit streams)
  rest = receiver.receive(link[due..])
  expect rest[1].reports == [] and appending.receive(link[due..]) == rest
}

test "damaged lanes that give no bits are each reported" {
  var mux = Multiplexer(), link = List<u8>()
  mux.end(0)
  for frame in 0..2 {
    link.extend(mux.next_frame())
    flip(edit link, 1152 * frame + 400)
  }

  expect received(link)[0].reports == [damage(0, at: 0), damage(0, at: 0)]
}

test "a damaged number damages all four lanes, which are still delivered" {
  for stream in received(with_drawn_trailer(message_link(), 50), chunk_size()) {
    expect stream.bits == message() and stream.reading.gaps == 0
    expect stream.reading.damaged_lanes == 1 and stream.reports == [damage(238, at: 11_925)]
  }
}

test "a trailer of all zeros or all ones is damaged" {
  var link = message_link()
  link[128..144].fill(each(u8(0), 0xff))
  for stream in received(link) {
    expect stream.reading.damaged_lanes == 1 and stream.reading.gaps == 0
  }
}
