// Damages one frame in millions of ways, and checks that nothing wrong comes out unreported.

import clockmux { Bits, Frame, Multiplexer, Receiver, Stream }
import random { Rng }
import ../tests/common { flip }

// Each size at which a lane's layout changes, and a line that has overflowed.
const arrivals = [[0, 55, 230, 233], [234, 235, 236, 237], [238, 271, 304, 120]]

fn frame_of(sizes: [Int; 4], chance_of_one: F64, edit rng: Rng) -> Frame {
  var mux = Multiplexer()
  for line, size in sizes {
    var arrived = Bits()
    for _ in 0..size { arrived.push(rng.chance(chance_of_one)) }
    mux.feed(line, arrived)
    if rng.chance(0.5) { mux.end(line) }
  }

  mux.next_frame()
}

fn received(frame: Frame) -> [Stream; 4] {
  var receiver = Receiver()
  _ = receiver.receive(frame)
  receiver.finish()
}

fn check_is_right_or_reported(damaged: Frame, clean: [Stream; 4]) {
  for line, stream in received(damaged) {
    if stream.reports.any(report => report is :jump(_)) { panic("a number was misread") }
    is_right =
      stream.bits == clean[line].bits and stream.reading.alarm() == clean[line].reading.alarm()
    if not is_right and stream.reports.is_empty() { panic("lane {line} is wrong, with no report") }
  }
}

fn try_every_two_flips(frame: Frame) {
  clean = received(frame)
  for second in 0..1152 {
    for first in 0..second {
      var damaged = frame
      flip(edit damaged, first)
      flip(edit damaged, second)
      check_is_right_or_reported(damaged, clean)
    }
  }
}

// A burst has eight bits of each lane, and each lane gets every pattern of those. The sync word is
// left alone, since a burst there gets the frame dropped.
fn try_bursts(frame: Frame, edit rng: Rng) {
  clean = received(frame)
  for start in 32..=1152 - 32 {
    masks = rng.bytes(4)
    for pattern in 0..256 {
      var damaged = frame
      for k in 0..32 {
        if (((pattern ^ masks[k % 4]) >> (k / 4)) & 1) == 1 { flip(edit damaged, start + k) }
      }

      check_is_right_or_reported(damaged, clean)
    }
  }
}

fn try_random_bits(frame: Frame, places: [Int], edit rng: Rng) {
  var passes = 0
  for _ in 0..1_000_000 {
    var damaged = frame
    drawn = rng.bytes(places.size / 8)
    for k, at in places {
      damaged[at / 8] ^= ((drawn[k / 8] <<% (k % 8)) & 0x80) >> (at % 8)
    }

    passes += Int(received(damaged)[0].reading.damaged_lanes == 0)
  }

  if passes > 100 { panic("random bits passed {passes} times in a million") }
}

fn main() {
  var rng = random.new(1)
  for sizes in arrivals {
    for chance_of_one in [0.0, 0.5, 1.0] {
      frame = frame_of(sizes, chance_of_one, edit rng)
      try_every_two_flips(frame)
      try_bursts(frame, edit rng)
    }
  }

  lane_0 = List.filled_by(248, place => 32 + 4 * place)
  number_and_check = List.filled_by(64, bit => 1024 + bit)
  full = frame_of([238; 4], 0.5, edit rng)
  for places in [lane_0, number_and_check] { try_random_bits(full, places, edit rng) }
}
