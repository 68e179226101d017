// The receiver finds the frames by their sync words, wherever it joins the link.

import clockmux { Bits, Multiplexer, Receiver }
import ./helpers {
  bits_of, bools_of, bytes_of, chunk_size, message, message_link, owner_of, received, received_by,
  six_frames, streams_in,
}
import ./plain_multiplexer { number_and_check }

const sync: [u8; 4] = [0x1a, 0xcf, 0xfc, 0x1d]

test "a frame is held until the next sync word has passed, or the link is finished" {
  (link, size) = (message_link(), chunk_size())
  expect link.size == 14_544
  var receiver = Receiver(), streams = [Bits(); 4], done = 0
  for (end, bits) in [(147, 0), (148, 238), (14_544, 23_850)] {
    for chunk in link[done..end].chunks(size) { receiver.receive_into(chunk, edit streams) }
    expect streams.all(stream => stream.size == bits)
    for line in 0..4 { expect not receiver.reading(line).has_ended }
    done = end
  }

  for line, last in receiver.finish() {
    streams[line].extend(last.bits)
    expect last.bits.size == 70 and streams[line] == message()
    expect last.reading.frames == 100 and last.reading.offset_ppm() == 0.0
    expect last.reading.gaps == 0 and last.reading.alarm() is none and last.reading.has_ended
  }
}

test "a receiver that joins at any bit gets every frame after that one" {
  link = six_frames()
  bools = bools_of(link)
  expected = streams_in(link[144..])
  for missed in 1..1152 {
    var receiver = Receiver()
    late = bytes_of(bools[missed..])
    var streams = bits_of(received_by(edit receiver, late, 1 + missed % 271, should_finish: false))
    expect not receiver.is_hunting()
    receiver.finish_into(edit streams)
    expect streams == expected and receiver.reading(0).gaps == 1
  }
}

test "a frame survives three wrong sync bits, and with four only it and the one before are lost" {
  link = six_frames()
  var damaged = copy link
  damaged[289] ^= 0b0111
  expect streams_in(damaged) == streams_in(link)

  damaged[291] ^= 1
  expected = streams_in(concat([link[..144], link[432..]]))
  for line, stream in received(damaged, 50) {
    expect stream.bits == expected[line] and stream.reading.gaps == 1
  }
}

test "a hunt isn't fooled by a lone sync word" {
  link = six_frames()
  expect streams_in(concat(["junk", sync[..], "more junk", link[..]])) == streams_in(link)
}

// The frames of four lines that are all unused, dead or constant in the same way.
fn idle_frames() -> List<List<Bool>> {
  var frames = List<List<Bool>>()
  for size in [0, 238, 303, 320] {
    for (byte, has_ended) in [(0, false), (0, true), (0xff, false), (0xff, true)] {
      var mux = Multiplexer()
      for line in 0..4 {
        mux.feed_range(line, Bits.from_bytes([u8(byte); 40]), 0, size)
        if has_ended { mux.end(line) }
      }

      frames.push(bools_of(mux.next_frame()))
    }
  }

  frames
}

test "no stream can fake a sync word while the other three are unused, dead or constant" {
  (frames, wanted) = (idle_frames(), bools_of(sync))

  // Which bits of a number and its check change in the next frame depends only on how far the
  // carry goes, so these pairs stand for all numbers.
  steps = List.filled_by(32, n => (number_and_check((1 << n) - 1), number_and_check(1 << n)))

  for start in 1..1152 {
    places = List.filled_by(32, at => (start + at) % 1152)

    // A hunt needs the word in two frames in a row.
    always_changes = every (this, next) in steps {
      any at in places { owner_of(at) is none and this[at - 1024] != next[at - 1024] }
    }

    // Even if a line could choose every bit of its lane and its check, some other line would spoil
    // the word, whichever way it's idle.
    for forger in 0..4 {
      expect always_changes or any line in 0..4 {
        line != forger and every frame in frames {
          any k, at in places { owner_of(at) == line and frame[at] != wanted[k] }
        }
      }
    }
  }
}

test "four streams that spell the sync word together can fool a hunt, but not a receiver in step" {
  var mux = Multiplexer(), link = List<u8>(), sent = [Bits(); 4]
  for _ in 0..3 {
    for line, share in [u8(0x7d), 0x3d, 0x58, 0x9b] {
      mux.feed(line, Bits.from_bytes([share]))
      sent[line].extend(Bits.from_bytes([share]))
    }

    link.extend(mux.next_frame())
  }

  expect link[4..8] == sync[..] and streams_in(link) == sent
  var receiver = Receiver()
  streams = bits_of(received_by(edit receiver, link[1..], 50, should_finish: false))
  expect receiver.reading(0).gaps == 1 and streams == streams_in(link[4..])
  expect streams != streams_in(link[144..]) and receiver.reading(0).damaged_lanes == 2
}

test "a frame with any contents leaves the next ones intact" (contents: [u8; 140]) {
  link = six_frames()
  var receiver = Receiver()
  _ = receiver.receive(concat([sync[..], contents[..], link[..4]]))
  expect received_by(edit receiver, link[4..]).map(stream => stream.bits) == streams_in(link)
}
