// One line's share of a frame, on its way from a multiplexer to a receiver.

import ../bits { bits_in }
import ../frame { Line }
import ../multiplexer { Multiplexer }
import ../plain { Cargo, Listener, jump_between }
import ../receiver { Receiver }
import ./hearing { pending }
import ./sending { frame_from }

pub spec data Trip {
  // The multiplexer's next frame, and what that carries for the line.
  sent: List<Bool>,
  cargo: Cargo,

  // The receiver before a chunk, and the bits that it has to read with that chunk.
  earlier: Listener,
  link: List<Bool>,

  // How far the frame's number is from the one that the receiver expects.
  jump: Int,
}

pub spec fn trip_of(mux: Multiplexer, receiver: Receiver, chunk: [u8], line: Line) -> Trip {
  earlier = receiver.listener(line, [])
  Trip {
    sent: bits_in(frame_from(mux)),
    cargo: mux.queue(line).next_cargo(),
    earlier,
    link: pending(receiver, chunk),
    jump: jump_between(earlier.expected_number, mux.number()),
  }
}

// The frame as it arrives.
pub spec fn Trip.heard(self) -> [Bool] {
  require @link.size >= 1152

  @link[..1152]
}

// The receiver once it has reported any jump that's due.
pub spec fn Trip.due(self) -> Listener { @earlier.after_jump(@jump) }
