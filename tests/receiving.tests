import clockmux { Bits, Multiplexer, Receiver }
import random
import ./common { frames_from }

// Sends some random bits on each line in a burst that just fits its buffer, and drains it.
fn bursts(seed: Int) -> (List<u8>, [Bits; 4]) {
  var rng = random.new(seed), mux = Multiplexer(), link = List<u8>(), sent = [Bits(); 4]
  for _ in 0..3 {
    for line in 0..4 {
      burst = Bits.from_bytes(rng.bytes(31 + 2 * line))
      mux.feed(line, burst)
      sent[line].extend(burst)
    }

    link.append(frames_from(edit mux, 2))
  }

  (link, sent)
}

test "a link can be cut in two anywhere" {
  (link, sent) = bursts(1)
  for cut in 0..=link.size {
    var receiver = Receiver(), streams = [Bits(); 4]
    receiver.receive_into(link[..cut], edit streams)
    receiver.receive_into([], edit streams)
    receiver.receive_into(link[cut..], edit streams)
    receiver.finish_into(edit streams)
    expect streams == sent
  }
}

test "chunks can have any size" {
  (link, sent) = bursts(2)
  for size in 1..=400 {
    var receiver = Receiver(), streams = [Bits(); 4]
    for chunk in link.chunks(size) { receiver.receive_into(chunk, edit streams) }
    receiver.finish_into(edit streams)
    expect streams == sent
  }
}
