#!/bin/sh
# Releases a program that imports the package and relies on its claims. That proves them again, in a
# way that can fail even though `stet prove` passes here.
set -eu

package=$(cd "$(dirname "$0")/.." && pwd)
scratch=$(mktemp -d)
trap 'rm -rf "$scratch"' EXIT
cd "$scratch"
stet new importer tool empty
cd importer
stet add "$package" telecom/clockmux
rm -f src/main.tests

cat > src/main.stet <<'END'
must only panic explicitly

import telecom/clockmux { Bits, Multiplexer, Reading, Receiver }

fn relay(bytes: [u8], edit mux: Multiplexer, edit receiver: Receiver) -> Reading {
  claim mux.level(0) <= 64 and result == receiver.reading(0)

  mux.feed(0, Bits.from_bytes(bytes))
  _ = receiver.receive(mux.next_frame())
  receiver.finish()[0].reading
}

fn main() {
  var mux = Multiplexer(), receiver = Receiver()
  Console.print("{relay("hello", edit mux, edit receiver).bits}")
}
END

stet release
