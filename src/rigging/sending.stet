// The frame that a multiplexer is about to send, and that frame with a flipped bit.

import ../bits { bit_in }
import ../frame { Frame }
import ../multiplexer { Multiplexer }
import ../plain { Cargo }

pub type FrameBit = Int where 0 <= it < 1152

pub fn frame_from(sender: Multiplexer) -> Frame {
  var mux = copy sender
  mux.next_frame()
}

pub spec fn next_cargos(mux: Multiplexer) -> [Cargo] {
  [mux.queue(0), mux.queue(1), mux.queue(2), mux.queue(3)].map(queue => queue.next_cargo())
}

pub fn flipped(sent: Frame, at: FrameBit) -> Frame {
  claim every bit in 0..1152 { bit_in(result, bit) == (bit_in(sent, bit) != (bit == at)) }

  var heard = sent
  heard[at / 8] ^= u8(0x80) >> (at % 8)
  heard
}
