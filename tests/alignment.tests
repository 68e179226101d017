import clockmux { Bits, Multiplexer, Receiver, Report, Simulation }
import random
import ./common { flip }
import ./helpers {
  bits_of, next_frames, owner_of, random_sources, received, received_by, streams_in,
}
import ./model { bools_of, bytes_of, number_and_check }

const sync: [u8; 4] = [0x1a, 0xcf, 0xfc, 0x1d]

fn six_frames() -> List<u8> {
  var simulation = Simulation(random_sources(1, 300, [-2000, -50, 700, 2000]))
  next_frames(edit simulation, 6)
}

test "a receiver that joins at any bit gets every frame after that one" {
  link = six_frames()
  bools = bools_of(link)
  expected = streams_in(link[144..])
  for missed in 1..1152 {
    var receiver = Receiver()
    late = bytes_of(bools[missed..])
    var streams = bits_of(received_by(edit receiver, late, 1 + missed % 271, should_finish: false))
    expect not receiver.is_hunting()
    receiver.finish_into(edit streams)
    expect streams == expected and receiver.reading(0).gaps == 1
  }
}

test "a frame survives three wrong sync bits, and with four only it and the one before are lost" {
  link = six_frames()
  var damaged = copy link
  damaged[289] ^= 0b0111
  expect streams_in(damaged) == streams_in(link)

  damaged[291] ^= 1
  expected = streams_in(concat([link[..144], link[432..]]))
  for line, stream in received(damaged, 50) {
    expect stream.bits == expected[line] and stream.reading.gaps == 1
  }
}

test "a frame that lost or gained bytes is followed by a gap, even if no whole frame follows it" {
  link = six_frames()
  slipped =
    each(concat([link[..664], link[665..]]), concat([link[..780], "ten bytes!", link[780..]]))

  var receiver = Receiver()
  _ = received_by(edit receiver, slipped, each(1, 50, 1000), should_finish: false)
  for line in 0..4 { expect receiver.reading(line).gaps == 1 }
}

test "a slip of any part of a frame is a gap as soon as the next sync word is due" {
  bools = bools_of(six_frames())
  (at, has_lost_bits) = (each(1152 + 32, 1500, 2303), each(false, true))
  for size in 1..1152 {
    rest = if has_lost_bits {
      copy bools[at + size..]
    } else {
      bools[100..100 + size] + bools[at..]
    }

    link = bytes_of(bools[..at] + rest)
    var receiver = Receiver()
    _ = received_by(edit receiver, link[..2 * 144 + 4], 1 + size % 271, should_finish: false)
    expect receiver.is_hunting() and receiver.reading(size % 4).gaps == 1
  }
}

test "a hunt isn't fooled by a lone sync word" {
  link = six_frames()
  expect streams_in(concat(["junk", sync[..], "more junk", link[..]])) == streams_in(link)
}

// The frames of four lines that are all unused, dead or constant in the same way.
fn idle_frames() -> List<List<Bool>> {
  var frames = List<List<Bool>>()
  for size in [0, 238, 303, 320] {
    for (byte, has_ended) in [(0, false), (0, true), (0xff, false), (0xff, true)] {
      var mux = Multiplexer()
      for line in 0..4 {
        mux.feed_range(line, Bits.from_bytes([u8(byte); 40]), 0, size)
        if has_ended { mux.end(line) }
      }

      frames.push(bools_of(mux.next_frame()))
    }
  }

  frames
}

test "no stream can fake a sync word while the other three are unused, dead or constant" {
  (frames, wanted) = (idle_frames(), bools_of(sync))

  // Which bits of a number and its check change in the next frame depends only on how far the
  // carry goes, so these pairs stand for all numbers.
  steps = List.filled_by(32, n => (number_and_check((1 << n) - 1), number_and_check(1 << n)))

  for start in 1..1152 {
    places = List.filled_by(32, at => (start + at) % 1152)

    // A hunt needs the word in two frames in a row.
    always_changes = every (this, next) in steps {
      any at in places { owner_of(at) is none and this[at - 1024] != next[at - 1024] }
    }

    // Even if a line could choose every bit of its lane and its check, some other line would spoil
    // the word, whichever way it's idle.
    for forger in 0..4 {
      expect always_changes or any line in 0..4 {
        line != forger and every frame in frames {
          any k, at in places { owner_of(at) == line and frame[at] != wanted[k] }
        }
      }
    }
  }
}

test "four streams that spell the sync word together can fool a hunt, but not a receiver in step" {
  var mux = Multiplexer(), link = List<u8>(), sent = [Bits(); 4]
  for _ in 0..3 {
    for line, share in [u8(0x7d), 0x3d, 0x58, 0x9b] {
      mux.feed(line, Bits.from_bytes([share]))
      sent[line].extend(Bits.from_bytes([share]))
    }

    link.extend(mux.next_frame())
  }

  expect link[4..8] == sync[..] and streams_in(link) == sent
  var receiver = Receiver()
  streams = bits_of(received_by(edit receiver, link[1..], 50, should_finish: false))
  expect receiver.reading(0).gaps == 1 and streams == streams_in(link[4..])
  expect streams != streams_in(link[144..]) and receiver.reading(0).damaged_lanes == 2
}

test "a dead link gives no bits, and its gap outlasts a reset" {
  var receiver = Receiver()
  for stream in receiver.receive(List.filled(1000, each(u8(0), 0xff))) {
    expect stream.bits.size == 0 and stream.reading.gaps == 1
  }

  receiver.reset_readings()
  expect receiver.is_hunting() and receiver.reading(0).gaps == 1
}

type BitFault = flip(u16) | drop(u16) | insert(u16, Bool)
type BitFaults = List<BitFault> where it.size <= 8

test "a damaged link reads the same however it's cut" (faults: BitFaults, seed: u32) {
  var bools = bools_of(six_frames()), rng = random.new(seed)
  for fault in faults {
    match fault {
      :flip(at) => bools[at % bools.size] = not bools[at % bools.size]
      :drop(at) => _ = bools.remove(at % bools.size)
      :insert(at, bit) => bools.insert(at % bools.size, bit)
    }
  }

  link = bytes_of(bools)
  var whole = Receiver(), pieces = Receiver(), streams = [Bits(); 4], done = 0
  var reports = [List<Report>(); 4]
  while done < link.size {
    chunk = link[done..].first_items(rng.below(if rng.chance(0.8) { 4 } else { 400 }))
    pieces.receive_and_report(chunk, edit streams, edit reports)
    done += chunk.size
  }

  for line, stream in whole.receive(link) {
    expect stream.bits == streams[line] and stream.reading == pieces.reading(line)
    expect stream.reports == reports[line]
  }

  expect whole.finish() == pieces.finish()
}

test "a frame with any contents leaves the next ones intact" (contents: [u8; 140]) {
  link = six_frames()
  var receiver = Receiver()
  _ = receiver.receive(concat([sync[..], contents[..], link[..4]]))
  expect received_by(edit receiver, link[4..]).map(stream => stream.bits) == streams_in(link)
}
