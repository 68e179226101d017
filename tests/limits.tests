// The limits that README.md gives for what the receiver can tell.

import clockmux { Receiver, Simulation }
import ./common { flip }
import ./helpers {
  bools_of, bytes_of, damage, flipped, is_doubtfully_fast, message, message_link, message_sources,
  next_frames, ppm_of, random_sources, received, received_by, whole_link, with_drawn_trailer,
  without_byte, without_frames,
}
import ./plain_multiplexer { PlainLine, plain_frame }

test "a last frame that lost a few bits and was padded to its full size shows damage, but no gap" {
  var bools = bools_of(message_link())
  bools.remove_range(115_240, 115_244)
  for stream in received(bytes_of(bools)) {
    expect stream.bits != message() and stream.reading.gaps == 0
    expect stream.reading.damaged_lanes == 1
  }
}

test "four flips that spell the polynomial pass a lane's check" {
  var link = message_link()
  for place in [0, 4, 11, 16] { flip(edit link, 400 + 4 * place) }
  stream = received(link)[0]
  expect stream.bits != message() and stream.reports == []
}

test "another link's frame passes if it has the expected number" {
  link = whole_link(random_sources(1, 100, [0; 4]))[..144] + message_link()[144..]
  for stream in received(link) { expect stream.bits != message() and stream.reports == [] }
}

test "a jump never shows if only frames with damaged numbers follow it" {
  link = without_frames(with_drawn_trailer(message_link(), 100), 90, 100)
  for stream in received(link) {
    expect stream.reading.gaps == 0 and stream.reading.damaged_lanes == 1
  }
}

test "a stream that ends before its buffer overflows is intact, and looks as if it's in tolerance" {
  sources = random_sources(1, 3000, [2500; 4])
  stream = received(whole_link(sources))[0]
  expect stream.bits == sources[0].bits and stream.reading.alarm() is none
  expect stream.reading.bits_per_frame() == 239.0
}

test "a restart goes unnoticed if the only end before it is in a suspect lane" {
  var receiver = Receiver()
  expect received_by(edit receiver, flipped(message_link(), 100, [33, 37]))[1].reading.has_ended
  expect ppm_of(received_by(edit receiver, message_link())[1]) == "0.0"
}

test "a suspect lane that's read as filled, after a line's end, passes for a restart" {
  var simulation = Simulation(message_sources())
  stream = received(flipped(next_frames(edit simulation, 103), 101, [265, 521]))[1]
  expect stream.reports == [damage(239, at: 23_920)]
  expect stream.reading.has_restarted and ppm_of(stream) == "-"
}

test "a join where the frames' numbers pass for the sync word gives false frames before any gap" {
  (first, missed, false_frames) = each((503_107_350, 1024, 9), (989_372_207, 1023, 10))
  var lines = List.filled(4, PlainLine { has_ended: true }), sent = List<u8>()
  for number in first..first + 15 { sent.extend(plain_frame(edit lines, number)) }
  (link, gap_due) = (bytes_of(bools_of(sent)[missed..]), 144 * (false_frames + 1) + 4)

  var receiver = Receiver()
  streams = receiver.receive(link[..gap_due - 1])
  if missed == 1024 { expect streams[1].bits.size == 2151 }
  for stream in streams {
    expect stream.reading.gaps == 0 and stream.reading.damaged_lanes == false_frames
    expect stream.reports.size == false_frames
  }

  expect receiver.receive(link[gap_due - 1..gap_due])[1].reading.gaps == 1
  for stream in received_by(edit receiver, link[gap_due..]) {
    expect stream.bits.size == 0 and stream.reading.has_ended
    expect stream.reading.gaps == 1 and stream.reading.damaged_lanes == false_frames
  }
}

test "a slow line reads too high if all its partial lanes are suspect" {
  var link = message_link([0, -20_000, 0, 0])
  expect link.size == 144 * 103
  for frame in 0..103 { link = flipped(link, frame, [33, 37]) }
  stream = received(link)[1]
  reading = stream.reading
  expect stream.bits.size == 23_920 and reading.damaged_lanes == 103 and reading.slow_frames == 95
  expect reading.alarm() == :too_slow and reading.is_alarm_doubtful()
  expect reading.bits == 1666 and reading.frames == 7 and ppm_of(stream) == "-2096.4"
}

test "five flips that pass for one fake an overflow, and take the line's rate away" {
  stream = received(flipped(message_link(), 50, [261, 517, 773, 973, 989]))[1]
  expect stream.reports == [damage(238, at: 11_925)]
  expect stream.reading.fast_frames == 1 and stream.reading.suspect_fast_frames == 0
  expect is_doubtfully_fast(stream) and ppm_of(stream) == "-"
}

test "two flips give an unused line bits and a rate" {
  var sources = message_sources()
  sources[1].bits.clear()
  stream = received(flipped(whole_link(sources), 50, [265, 521]))[1]
  expect stream.bits.size == 239 and stream.reports == [damage(239, at: 0)]
  expect stream.reading.has_ended and stream.reading.alarm() is none and ppm_of(stream) == "2096.4"
}

test "lost frames skew a rate" {
  var link = message_link()
  for tens in reverse 0..10 { link = without_frames(link, 10 * tens + 5, 10 * tens + 6) }
  stream = received(link)[1]
  reading = stream.reading
  expect stream.bits.size == 21_530 and reading.alarm() is none
  expect reading.gaps == 10 and reading.skipped_frames == 10
  expect reading.bits == 21_460 and reading.frames == 90 and ppm_of(stream) == "-232.9"
}

test "flips that are harmless in step keep a hunt from ever ending" {
  var link = message_link()
  for frame in 0..101 by 2 { flip(edit link, 1152 * frame) }
  in_step = received(link)[1]
  expect in_step.bits == message() and in_step.reading.gaps == 0 and in_step.reports == []

  slipped = received(without_byte(link, 1450))[1]
  expect slipped.bits.size == 2385 and slipped.reports == []
  expect slipped.reading.gaps == 1 and not slipped.reading.has_ended
}
