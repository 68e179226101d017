// A line that ends and starts again has no rate for the rest of the period.

import clockmux { Bits, Multiplexer, Receiver }
import ./helpers {
  chunk_size, damage, flipped, message, message_link, ppm_of, received, received_by,
}

// Line 1 runs at 2000 ppm with no reserve, and is ended after each copy of the message.
fn link_of_messages(message: Bits, count: Int) -> List<u8> {
  var mux = Multiplexer(), link = List<u8>()
  for line in [0, 2, 3] { mux.end(line) }
  for _ in 0..count {
    var sent = 0
    while sent == 0 or not mux.has_sent_end(1) {
      frame = link.size / 144
      due = min(238_977 * (frame + 1) / 1000 - 238_977 * frame / 1000, message.size - sent)
      mux.feed_range(1, message, sent, sent + due)
      sent += due
      if sent == message.size { mux.end(1) }
      link.extend(mux.next_frame())
    }
  }

  link
}

test "a line that's ended after each message is intact, and has no rate" {
  text = "Mr. Watson, come here. ".repeat(40)
  link = link_of_messages(Bits.from_bytes(text), 100)
  stream = received(link, chunk_size())[1]
  reading = stream.reading
  expect link.size == 144 * 3100 and stream.bits == Bits.from_bytes(text.repeat(100))
  expect reading.has_ended and reading.alarm() is none
  expect reading.bits == 714_000 and reading.frames == 3000
  expect ppm_of(stream) == "-"
  expect reading.bits_per_frame() is none and reading.bits_per_second(1e6) is none
}

test "a second link leaves no rate, even if the first one's end has a flipped bit" {
  var receiver = Receiver()
  _ = received_by(edit receiver, each(message_link(), flipped(message_link(), 100, [33])))
  stream = received_by(edit receiver, message_link(), chunk_size())[1]
  expect stream.reading.bits == 47_700 and stream.reading.frames == 200 and ppm_of(stream) == "-"
}

test "with a reset between them, each link has its rate" {
  var receiver = Receiver()
  for _ in 0..2 {
    expect ppm_of(received_by(edit receiver, message_link())[1]) == "0.0"
    receiver.reset_readings()
  }
}

test "an end in a suspect lane costs no rate" {
  stream = received(flipped(message_link(), 50, [265, 521]), chunk_size())[1]
  expect stream.reports == [damage(237, at: 11_925)] and stream.reading.alarm() is none
  expect stream.reading.bits == 23_612 and stream.reading.frames == 99 and ppm_of(stream) == "21.2"
}

test "a line that was idle before its first frame of the period has a rate" {
  link = link_of_messages(Bits.from_bytes("Mr. Watson, come here. ".repeat(40)), 2)
  var receiver = Receiver()

  // The first message's end is still held, so it's delivered after the reset.
  _ = receiver.receive(link[..144 * 31])
  receiver.reset_readings()
  reading = received_by(edit receiver, link[144 * 31..])[1].reading
  expect reading.frames == 30 and reading.bits_per_frame() == 238.0
}

test "a line that starts again has no longer ended" {
  var mux = Multiplexer(), receiver = Receiver()
  mux.end(0)
  expect received_by(edit receiver, mux.next_frame())[0].reading.has_ended
  mux.feed_range(0, message(), 0, each(1, 238))
  expect not received_by(edit receiver, mux.next_frame())[0].reading.has_ended
}
