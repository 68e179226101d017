// Outvoted flags, and one flipped bit in a frame, change no length, alarm or rate.

import clockmux { Alarm, Bits, Multiplexer, Reading }
import random
import ./common { flip, frames_from, wrong_bits }
import ./helpers {
  message_link, owner_of, random_sources, received, whole_link, with_outvoted_flags,
}

test "flipping one copy of every flag in every frame changes nothing but a count" {
  link = whole_link(random_sources(1, 3000, [-9000, -700, 1500, 9000]))
  expected = received(link)
  frames = link.size / 144
  for line, stream in received(with_outvoted_flags(link, first_row: each(0..3))) {
    expect stream.bits == expected[line].bits
    expect stream.reading == Reading { ..expected[line].reading, outvoted_flags: 3 * frames }
  }
}

test "a flipped bit adds nothing to a stream that has ended" {
  var mux = Multiplexer()
  mux.feed(0, Bits.from_bytes([0b1010_0101]))
  for line in 0..4 { mux.end(line) }
  var link = frames_from(edit mux, 3)
  flip(edit link, 2 * 1152 + 400)
  for line, stream in received(link) {
    expect "{stream.bits}" == if line == 0 { "10100101" } else { "" }
    expect stream.reading.alarm() is none and stream.reading.offset_ppm() is none
  }
}

test "a flipped bit doesn't make a dead line too fast" {
  var mux = Multiplexer()
  var link = frames_from(edit mux, 10)
  flip(edit link, 4 * 1152 + 1023)
  for stream in received(link) {
    expect stream.reading.alarm() == :too_slow
    expect stream.bits.size == 0 and stream.reading.offset_ppm() == -1e6
  }
}

test "unused lines stay silent, whichever bit of each frame is flipped" {
  var mux = Multiplexer()
  for line in 0..4 { mux.end(line) }
  var link = frames_from(edit mux, 1152)
  for frame in 0..1152 { flip(edit link, 1152 * frame + frame) }
  for stream in received(link) {
    expect stream.bits.size == 0 and stream.reading.gaps == 0
    expect stream.reading.alarm() is none and stream.reading.offset_ppm() is none
  }
}

test "good and slow lines keep their lengths, rates and alarms with a flip in every frame" {
  sources = random_sources(1, 6000, [0, 2096, -3000, -500_000])
  var link = whole_link(sources), rng = random.new(each(1..=4))
  clean = received(link)
  for frame in 0..link.size / 144 { flip(edit link, 1152 * frame + rng.below(1152)) }
  for line, noisy in received(link) {
    alarm: Alarm? = if line < 2 { none } else { :too_slow }
    expect clean[line].bits == sources[line].bits and noisy.bits.size == 48_000
    expect clean[line].reading.alarm() == alarm and noisy.reading.alarm() == alarm
    expect noisy.reading.offset_ppm() == clean[line].reading.offset_ppm()
  }
}

test "streams still end where they should with a flip in every frame" (seed: u32) {
  var link = message_link(), rng = random.new(seed)
  for frame in 0..101 { flip(edit link, 1152 * frame + rng.below(1152)) }
  for stream in received(link, 1 + rng.below(300)) {
    expect stream.bits.size == 23_920 and stream.reading.has_ended
    expect stream.reading.offset_ppm() == 0.0
    expect stream.reading.gaps == 0 and stream.reading.alarm() is none
  }
}

// What a line does before one frame. Between them, these make it good, slow, fast, stopped, ending
// or unused.
type Burst = Int where 0 <= it <= 332
data Turn { arrivals: Burst, ends: Bool }
type Contents = zeros | ones | mixed

table chance_of_one(contents: Contents) -> F64 {
  :zeros => 0.0
  :ones  => 1.0
  :mixed => 0.5
}

test "a flip changes at most one bit of one stream" (
  turns: [Turn; 4],
  contents: Contents,
  seed: u32,
) {
  var mux = Multiplexer(), rng = random.new(seed)
  for line, turn in turns {
    var arrived = Bits()
    for _ in 0..turn.arrivals { arrived.push(rng.chance(chance_of_one(contents))) }
    mux.feed(line, arrived)
    if turn.ends { mux.end(line) }
  }

  frame = mux.next_frame()
  clean = received(frame)
  for at in 0..1152 {
    var damaged = copy frame, wrong = 0
    flip(edit damaged, at)
    for line, noisy in received(damaged) {
      expect noisy.bits.size == clean[line].bits.size
      is_own_flag = 256 <= at < 1024 and at % 256 < 12 and at % 4 == line
      is_damage = at >= 32 and not is_own_flag and (owner_of(at) is none or owner_of(at) == line)
      expect noisy.reading == Reading {
        ..clean[line].reading,
        outvoted_flags: Int(is_own_flag),
        damaged_lanes: Int(is_damage),
        damaged_slow_frames: Int(is_damage) * clean[line].reading.slow_frames,
        damaged_fast_frames: Int(is_damage) * clean[line].reading.fast_frames,
      }

      wrong += wrong_bits(clean[line].bits, noisy.bits)
    }

    expect wrong <= 1
  }
}
