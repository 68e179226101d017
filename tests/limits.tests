// The limits that README.md gives for what the receiver can tell.

import clockmux { Receiver, Simulation, Source }
import ./helpers {
  damage, flip, flipped, message, message_link, next_frames, ppm_of, random_sources, received,
  received_by, whole_link, with_drawn_trailer, without_frames,
}
import ./model { bools_of, bytes_of }

test "a last frame that lost a few bits and was padded to its full size shows damage, but no gap" {
  var bools = bools_of(message_link())
  bools.remove_range(115_240, 115_244)
  for stream in received(bytes_of(bools)) {
    expect stream.bits != message() and stream.reading.gaps == 0
    expect stream.reading.damaged_lanes == 1
  }
}

test "four flips that spell the polynomial pass a lane's check" {
  var link = message_link()
  for place in [0, 4, 11, 16] { flip(edit link, 400 + 4 * place) }
  stream = received(link)[0]
  expect stream.bits != message() and stream.reports == []
}

test "another link's frame passes if it has the expected number" {
  link = whole_link(random_sources(1, 100, [0; 4]))[..144] + message_link()[144..]
  for stream in received(link) { expect stream.bits != message() and stream.reports == [] }
}

test "a jump never shows if only frames with damaged numbers follow it" {
  link = without_frames(with_drawn_trailer(message_link(), 100), 90, 100)
  for stream in received(link) {
    expect stream.reading.gaps == 0 and stream.reading.damaged_lanes == 1
  }
}

test "a stream that ends before its buffer overflows is intact, and looks as if it's in tolerance" {
  sources = random_sources(1, 3000, [2500; 4])
  stream = received(whole_link(sources))[0]
  expect stream.bits == sources[0].bits and stream.reading.alarm() is none
  expect stream.reading.bits_per_frame() == 239.0
}

test "a restart goes unnoticed if the only end before it is in a suspect lane" {
  var receiver = Receiver()
  expect received_by(edit receiver, flipped(message_link(), 100, [33, 37]))[1].reading.has_ended
  expect ppm_of(received_by(edit receiver, message_link())[1]) == "0.0"
}

test "a suspect lane that's read as filled, after a line's end, passes for a restart" {
  var simulation = Simulation([Source { bits: message() }; 4])
  stream = received(flipped(next_frames(edit simulation, 103), 101, [265, 521]))[1]
  expect stream.reports == [damage(239, at: 23_920)]
  expect stream.reading.has_restarted and ppm_of(stream) == "-"
}
