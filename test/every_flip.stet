// Sends a stream of each length that a buffer holds, and flips each bit of its three frames in
// turn. That's 3.2 million links, which is too many for an ordinary test.

import clockmux { Bits, Multiplexer, Receiver }
import random
import ../tests/common { flip, frames_from, wrong_bits }

// Whether line 1 has all its bits with at most one wrong, and there's nothing else on the link.
fn is_delivered(sent: Bits, link: [u8]) -> Bool {
  var receiver = Receiver(), streams = [Bits(); 4]
  receiver.receive_into(link, edit streams)
  receiver.finish_into(edit streams)
  for line, stream in streams {
    size = if line == 1 { sent.size } else { 0 }
    if stream.size != size or receiver.reading(line).alarm() is not none { return false }
  }

  wrong_bits(sent, streams[1]) <= 1
}

fn check_every_flip(sent: Bits) {
  var mux = Multiplexer()
  mux.feed(1, sent)
  for line in 0..4 { mux.end(line) }
  var link = frames_from(edit mux, 3)
  for at in 0..8 * link.size {
    flip(edit link, at)
    if not is_delivered(sent, link) {
      panic("flipping bit {at} harms a stream of {sent.size} bits")
    }

    flip(edit link, at)
  }
}

fn main() {
  var rng = random.new(1), streams = [Bits(); 3]
  for _ in 0..=303 {
    for kind, next_bit in [false, true, rng.chance(0.5)] {
      check_every_flip(streams[kind])
      streams[kind].push(next_bit)
    }
  }
}
