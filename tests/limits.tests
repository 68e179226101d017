// The limits that README.md gives for what the receiver can tell.

import clockmux { Source, Stream }
import ./helpers { flip, message, message_link, random_sources, received, whole_link }
import ./model { bools_of, bytes_of }

fn good_sources() -> [Source; 4] { random_sources(1, 3000, [-2000, -50, 700, 2000]) }

fn shows_no_warning(stream: Stream) -> Bool {
  stream.reading.gaps == 0 and stream.reading.has_ended and stream.reading.alarm() is none
}

fn is_wrong_with_no_warning(stream: Stream, sent: Source) -> Bool {
  stream.bits.size != sent.bits.size and shows_no_warning(stream)
}

test "a link that loses or repeats a whole frame, shows no gap" {
  sources = good_sources()
  link = whole_link(sources)
  damaged = each(concat([link[..1460], link[1604..]]), concat([link[..1584], link[1440..]]))

  for line, stream in received(damaged) { expect is_wrong_with_no_warning(stream, sources[line]) }
}

test "a last frame that lost a few bits and was padded to its full size shows no gap" {
  var bools = bools_of(message_link())
  bools.remove_range(115_240, 115_244)
  for stream in received(bytes_of(bools)) {
    expect stream.bits != message() and stream.reading.gaps == 0
  }
}

test "two flipped copies of a flag change that line's length, and no other line" {
  sources = good_sources()
  var link = whole_link(sources)
  for row in 1..=2 { flip(edit link, 10 * 1152 + 256 * row) }
  streams = received(link)
  expect is_wrong_with_no_warning(streams[0], sources[0])
  for line in 1..4 { expect streams[line].bits == sources[line].bits }
}

test "a stream that ends before its buffer overflows is intact, and looks as if it's in tolerance" {
  sources = random_sources(1, 3000, [2500; 4])
  stream = received(whole_link(sources))[0]
  expect stream.bits == sources[0].bits and stream.reading.alarm() is none
  expect stream.reading.bits_per_frame() == 239.0
}
