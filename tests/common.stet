// The helpers that the scripts in test/ need too. A script can't import a .tests file.

import clockmux { Bits, Multiplexer }

pub fn flip(edit bytes: [u8], at: Size) { bytes[at / 8] ^= u8(0x80) >> (at % 8) }

// In how many places two streams of the same size differ.
pub fn wrong_bits(sent: Bits, heard: Bits) -> Int {
  var count = 0
  heard_bytes = heard.to_bytes()
  for at, byte in sent.to_bytes() { count += (byte ^ heard_bytes[at]).count_ones() }
  count
}

pub fn frames_from(edit mux: Multiplexer, count: Size) -> List<u8> {
  var link = List<u8>()
  for _ in 0..count { link.extend(mux.next_frame()) }
  link
}
