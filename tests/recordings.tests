// A recording that's cut short, or that slips in its last frame, doesn't pass for whole.

import clockmux { Bits, Reading, Receiver, Source }
import random
import ./helpers {
  bools_of, bytes_of, chunk_size, message, message_link, received, received_by, whole_link,
  with_ones_before, without_byte,
}

test "a link that's cut short hasn't ended, and has a gap if the cut is inside a frame" {
  (size, bits, gaps) = each((7200, 11_925, 0), (7202, 11_686, 1), (7264, 11_925, 1), (0, 0, 0))
  for stream in received(message_link()[..size], chunk_size()) {
    expect stream.reading.gaps == gaps and stream.reading.alarm() is none
    expect not stream.reading.has_ended
    expect "{stream.bits}" == "{message()}".first_bytes(bits)
  }
}

test "a last frame that lost or gained a byte is dropped, and counts as a gap" {
  link = each(without_byte(message_link(), 14_410), with_ones_before(message_link(), 14_410))
  for stream in received(link, chunk_size()) {
    expect stream.reading.gaps == 1 and stream.reading.alarm() is none
    expect stream.reading.offset_ppm() == 0.0 and not stream.reading.has_ended
    expect "{stream.bits}" == "{message()}".first_bytes(23_850)
  }
}

test "a link that doesn't start on a byte can have padding after its last frame" {
  for stream in received(bytes_of([false; 3][..] + bools_of(message_link())), chunk_size()) {
    expect stream.bits == message() and stream.reading.gaps == 1 and stream.reading.has_ended
  }
}

test "a finish ends a hunt with no bits and no further gap" {
  var receiver = Receiver()
  _ = receiver.receive(message_link()[1..288])
  expect receiver.is_hunting()
  for stream in receiver.finish() { expect stream.bits.size == 0 and stream.reading.gaps == 1 }
  expect not receiver.is_hunting()
}

test "after a finish, another changes nothing, and the receiver takes a new link" {
  link = message_link()
  first_link = each(link[..], link[..7202], link[1..288])
  var receiver = Receiver()
  first = received_by(edit receiver, first_link, chunk_size())
  for line, stream in receiver.finish() {
    expect stream.bits.size == 0 and stream.reading == first[line].reading
  }

  receiver.reset_readings()
  for line in 0..4 {
    expect receiver.reading(line) == Reading { has_ended: first_link == link }
  }

  expect received_by(edit receiver, link, chunk_size()) == received(link)
}

// The checks that README.md's example makes before it trusts a stream.
fn looks_whole(reading: Reading) -> Bool {
  reading.gaps == 0
    and reading.damaged_lanes == 0
    and reading.has_ended
    and reading.alarm() != :too_fast
}

type StreamSize = Int where 0 <= it <= 750
type Pace = slow | nominal | fast
data Sent { size: StreamSize, pace: Pace }

table offset_of(pace: Pace) -> i32 {
  :slow    => -200_000
  :nominal => 0
  :fast    => 200_000
}

test "wherever a link is cut, a stream that looks whole is whole" (lines: [Sent; 4], seed: u32) {
  var rng = random.new(seed), sources = [Source { bits: Bits() }; 4]
  for line, sent in lines {
    sources[line].offset_ppm = offset_of(sent.pace)
    for _ in 0..sent.size { sources[line].bits.push(rng.chance(0.5)) }
  }

  link = whole_link(sources)
  for size in 0..=link.size {
    for line, stream in received(link[..size]) {
      if looks_whole(stream.reading) { expect stream.bits == sources[line].bits }
    }
  }

  // Distrusting every stream wouldn't do.
  for line, stream in received(link) {
    expect looks_whole(stream.reading) == (stream.bits == sources[line].bits)
  }
}
