// It makes no difference how the link is cut into chunks.

import clockmux { Bits, Multiplexer, Receiver, Report }
import random
import ./common { flip, frames_from }
import ./helpers { bools_of, bytes_of, flipped, message_link, mixed_link, received, six_frames }

// Sends some random bits on each line in a burst that just fits its buffer, and drains it.
fn bursts(seed: Int) -> (List<u8>, [Bits; 4]) {
  var rng = random.new(seed), mux = Multiplexer(), link = List<u8>(), sent = [Bits(); 4]
  for _ in 0..3 {
    for line in 0..4 {
      burst = Bits.from_bytes(rng.bytes(31 + 2 * line))
      mux.feed(line, burst)
      sent[line].extend(burst)
    }

    link.append(frames_from(edit mux, 2))
  }

  (link, sent)
}

test "a link can be cut in two anywhere" {
  (link, sent) = bursts(1)
  for cut in 0..=link.size {
    var receiver = Receiver(), streams = [Bits(); 4]
    receiver.receive_into(link[..cut], edit streams)
    receiver.receive_into([], edit streams)
    receiver.receive_into(link[cut..], edit streams)
    receiver.finish_into(edit streams)
    expect streams == sent
  }
}

test "chunks can have any size" {
  (link, sent) = bursts(2)
  for size in 1..=400 {
    var receiver = Receiver(), streams = [Bits(); 4]
    for chunk in link.chunks(size) { receiver.receive_into(chunk, edit streams) }
    receiver.finish_into(edit streams)
    expect streams == sent
  }
}

type BitFault = flip(u16) | drop(u16) | insert(u16, Bool)
type BitFaults = List<BitFault> where it.size <= 8

test "a damaged link reads the same however it's cut" (faults: BitFaults, seed: u32) {
  var bools = bools_of(six_frames()), rng = random.new(seed)
  for fault in faults {
    match fault {
      :flip(at) => bools[at % bools.size] = not bools[at % bools.size]
      :drop(at) => _ = bools.remove(at % bools.size)
      :insert(at, bit) => bools.insert(at % bools.size, bit)
    }
  }

  link = bytes_of(bools)
  var whole = Receiver(), pieces = Receiver(), streams = [Bits(); 4], done = 0
  var reports = [List<Report>(); 4]
  while done < link.size {
    chunk = link[done..].first_items(rng.below(if rng.chance(0.8) { 4 } else { 400 }))
    pieces.receive_and_report(chunk, edit streams, edit reports)
    done += chunk.size
  }

  for line, stream in whole.receive(link) {
    expect stream.bits == streams[line] and stream.reading == pieces.reading(line)
    expect stream.reports == reports[line]
  }

  expect whole.finish() == pieces.finish()
}

test "doing without the reports of a long chunk changes nothing else" {
  link = flipped(message_link(), 50, [401]) + mixed_link() + message_link()
  var receiver = Receiver(), streams = [Bits(); 4]
  receiver.receive_into(link, edit streams)
  receiver.finish_into(edit streams)
  for line, stream in received(link) {
    expect streams[line] == stream.bits and receiver.reading(line) == stream.reading
  }
}
