// The rate that a line is measured at. An alarm that the link may have faked doesn't spoil it, and
// a real "too fast" leaves none.

import clockmux { Bits, Multiplexer, Reading, Receiver, Simulation }
import random
import ./helpers {
  GoodOffset, alarm_places, chunk_size, damage, flipped, is_doubtfully_fast, message, message_link,
  message_sources, mixed_link, next_frames, ppm_of, random_sources, received, received_by,
  whole_link,
}

test "a good clock is measured to within a bit, with no alarm" (offsets: [GoodOffset; 4]) {
  sources = random_sources(1, 30_000, [offsets[0], offsets[1], offsets[2], offsets[3]])
  var simulation = Simulation(sources)
  for line, stream in received(next_frames(edit simulation, 1000)) {
    expect stream.reading.alarm() is none
    expect stream.reading.offset_ppm() is some(ppm) and (ppm - F64(offsets[line])).abs() < 4.2
  }
}

test "a nominal clock is stuffed in every other frame" {
  var simulation = Simulation(random_sources(1, 1000, [0; 4])), receiver = Receiver()
  expect receiver.reading(0).offset_ppm() is none
  reading = received_by(edit receiver, next_frames(edit simulation, 10))[0].reading
  expect reading == Reading { frames: 10, bits: 2385, stuffed_frames: 5 }
  expect reading.bits_per_second(1_152_000.0) == 238_500.0
}

test "a stream that ends raises no alarm, and keeps its measured rate" {
  // The shorter stream ends one bit before its clock has run for ten frames.
  (bytes, bits) = each((302, 2384), (310, 2385))
  var simulation = Simulation(random_sources(1, bytes, [0; 4]))
  reading = received(next_frames(edit simulation, 50))[0].reading
  expect reading.alarm() is none and reading.frames == 10 and reading.bits == bits
}

test "a line keeps its rate when two or three copies of its alarm flag are flipped" {
  copies = each(2, 3)
  streams = received(flipped(message_link(), 50, [261, 517, 773][..copies]), chunk_size())
  expect streams[1].bits == message() and streams[1].reports == [damage(238, at: 11_925)]
  expect is_doubtfully_fast(streams[1]) and streams[1].reading.bits_per_frame() == 238.5
  expect streams[1].reading.bits_per_second(2_048_000.0 * 1152.0 / 238.5) == 2_048_000.0
  for line, stream in streams {
    expect ppm_of(stream) == "0.0" and (line == 1 or stream.reading.alarm() is none)
  }
}

test "a line keeps its rate through a false alarm in every frame that it filled" {
  var link = message_link()
  for frame in 0..100 { link = flipped(link, frame, [261, 517]) }
  stream = received(link, chunk_size())[1]
  expect stream.bits == message() and is_doubtfully_fast(stream) and ppm_of(stream) == "0.0"
  expect stream.reading.damaged_lanes == 100 and stream.reading.fast_frames == 100
}

test "a damaged lane counts in the rate with the size that was read" {
  stream = received(flipped(message_link(), 50, [257, 261, 513, 517]), chunk_size())[1]
  expect stream.reports == [damage(239, at: 11_925)] and is_doubtfully_fast(stream)
  expect stream.reading.bits == 23_851 and stream.reading.frames == 100 and ppm_of(stream) == "41.9"
}

test "a burst across two rows of flags costs no line its rate" {
  burst = List.filled_by(260, k => 260 + k)
  for stream in received(flipped(message_link(), 50, burst), chunk_size()) {
    expect stream.reports == [damage(238, at: 11_925)]
    expect is_doubtfully_fast(stream) and ppm_of(stream) == "0.0"
  }
}

test "with every line's alarm flipped, only the one that's really too fast has no rate" {
  link = flipped(mixed_link(), 50, alarm_places)
  streams = received(link, chunk_size())
  expect streams.map(ppm_of) == ["0.0", "1928.7", "-18701.9", "-"]
}

test "an undamaged lane that's too fast takes the rate away for the rest of the period" {
  faked = flipped(message_link(), 50, [263, 519])
  var receiver = Receiver()
  doubted = received_by(edit receiver, faked)[3]
  expect is_doubtfully_fast(doubted) and ppm_of(doubted) == "0.0"
  for link in [mixed_link(), faked] {
    stream = received_by(edit receiver, link)[3]
    expect stream.reading.alarm() == :too_fast and not stream.reading.is_alarm_doubtful()
    expect ppm_of(stream) == "-" and stream.reading.bits_per_frame() is none
    expect stream.reading.bits_per_second(1e6) is none
  }

  receiver.reset_readings()
  expect received_by(edit receiver, faked)[3] == doubted
}

test "a slow line keeps its rate when damage makes it look too fast" {
  stream = received(flipped(mixed_link(), 50, [266, 522]))[2]
  clean = received(mixed_link())[2].reading
  expect stream.reading.fast_frames == 1

  // A lane of 234 bits was read as 239.
  expect stream.reading.bits_per_frame() == F64(clean.bits + 5) / F64(clean.frames)
}

test "no flips of a good line's alarm flags change its rate, even at or after its end" (
  offsets: [GoodOffset; 4],
  seed: u32,
) {
  sources = random_sources(seed, 600, [offsets[0], offsets[1], offsets[2], offsets[3]])
  var simulation = Simulation(sources), rng = random.new(seed)
  var link = next_frames(edit simulation, 24)  // The lines end in the 21st.
  (clean, chance) = (received(link), rng.float())
  for line in 0..4 {
    for frame in 0..link.size / 144 {
      copies = [260 + line, 516 + line, 772 + line]
      link = flipped(link, frame, copies.filter(_ => rng.chance(chance)))
    }
  }

  for line, noisy in received(link) {
    expect noisy.reading.offset_ppm() is some(ppm) and clean[line].reading.offset_ppm() == ppm
  }
}

// Three frames. Line 1 overflows before the second, and only that one says so. Line 0 is good, line
// 2 is slow and line 3 is unused.
fn link_with_one_overflow() -> List<u8> {
  var mux = Multiplexer(), link = List<u8>()
  mux.end(3)
  for burst in [238, 400, 238] {
    for line, count in [238, burst, 236] { mux.feed_range(line, message(), 0, count) }
    link.extend(mux.next_frame())
  }

  link
}

test "no one flipped bit makes a real overflow suspect, or gives its line a rate" {
  link = link_with_one_overflow()
  for at in 0..1152 {
    reading = received(flipped(link, 1, [at]))[1].reading
    expect reading.fast_frames == 1 and reading.suspect_fast_frames == 0
    expect reading.is_alarm_doubtful() == (reading.damaged_lanes == 1)
    expect reading.bits_per_frame() is none
  }
}

test "a second flip anywhere in the frame makes it suspect, as any other doubtful alarm is" {
  // The first is in line 1's data, the number, the number's check or line 1's check.
  (link, first) = (link_with_one_overflow(), each(401, 1030, 1060, 1110))
  for second in 0..1152 {
    if second == first { continue }
    reading = received(flipped(link, 1, [first, second]))[1].reading
    expect reading.is_alarm_doubtful() and reading.suspect_fast_frames == 1
    expect reading.bits_per_frame() == (238.0 + 239.0 + 239.0) / 3.0
  }
}

test "an end that's made to say too slow adds nothing to the rate" {
  link = flipped(message_link(), 100, [261, 517])
  stream = received(link, chunk_size())[1]
  reading = stream.reading
  expect stream.bits == message() and stream.reports == [damage(70, at: 23_850)]
  expect not reading.has_ended and reading.slow_frames == 1
  expect reading.alarm() == :too_slow and reading.is_alarm_doubtful()
  expect ppm_of(stream) == "0.0"
  expect reading.bits == 23_850 and reading.frames == 100 and reading.stuffed_frames == 50

  // A faked "too fast" beside it makes no difference.
  expect ppm_of(received(flipped(link, 50, [261, 517]))[1]) == "0.0"
}

test "a lane that a burst makes short and too slow adds nothing to the rate" {
  var sources = message_sources()
  sources[1].bits = Bits.from_bytes(List.filled(23_920 / 8, u8(0)))
  burst = List.filled_by(264, k => 260 + k)
  stream = received(flipped(whole_link(sources), 50, burst), chunk_size())[1]
  expect stream.reports == [damage(112, at: 11_925)]
  expect stream.reading.alarm() == :too_slow and stream.reading.is_alarm_doubtful()
  expect ppm_of(stream) == "21.2" and stream.reading.bits == 23_612 and stream.reading.frames == 99
}

test "a slow line's lane counts in its rate with one flip, but not with two" {
  (flips, bits, frames, ppm) =
    each((0, 23_872, 102, "-18703.5"), (1, 23_872, 102, "-18703.5"), (2, 23_638, 101, "-18701.9"))
  stream = received(flipped(message_link([0, -20_000, 0, 0]), 50, [401, 405][..flips]))[1]
  reading = stream.reading
  expect ppm_of(stream) == ppm and reading.bits == bits and reading.frames == frames
  expect reading.slow_frames == 95
  expect reading.alarm() == :too_slow and not reading.is_alarm_doubtful()
}
