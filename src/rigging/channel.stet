// One line from end to end, with no frames and no other lines.

import ../plain { Queue, Tally }

pub spec data Channel {
  queue: Queue = Queue {},
  delivered: List<Bool> = [],
  tally: Tally = Tally {},

  // How far the sender's next number is from the one that the receiver expects.
  jump: Int = 0,
}

pub spec fn Channel.after_frame(self) -> Channel {
  cargo = @queue.next_cargo()
  Channel {
    queue: @queue.after_sending(),
    delivered: @delivered + cargo.bits,
    tally: @tally.after_jump(@jump, false).after_cargo(cargo),
  }
}

pub spec fn Channel.has_no_alarm(self) -> Bool {
  @tally.fast_frames <= 0 and @tally.slow_frames <= 0
}
