// Runs any calls of a multiplexer on a rig, and says what they make of each line.

import ../bits { Bits }
import ../frame { Line, line_count }
import ../plain { Queue }
import ./channel { Channel }
import ./rig { Rig }

// A frame that's sent reaches the receiver in chunks of the given sizes.
pub type Call = feed(Line, Bits) | end(Line) | send(List<Size>)

pub fn run(calls: [Call]) -> Rig {
  claim result.mux.number() == frames_in(calls) % (1 << 32)
  claim every line in 0..line_count { result.channel(line) == channel_after(calls, line) }
  claim every line in 0..line_count {
    result.far_end.has_delivered(line, channel_after(before_last_frame(calls), line))
  }

  claim every line in 0..line_count { result.has_no_report(line) }

  var ends = Rig {}
  for done, call in calls {
    invariant every line in 0..line_count {
      ends.channel(line) == channel_after(calls[..done], line)
    }

    invariant every line in 0..line_count { ends.has_no_report(line) }
    invariant ends.mux.number() == frames_in(calls[..done]) % (1 << 32)

    match call {
      :feed(line, arrived) => ends.mux.feed(line, arrived)
      :end(line) => ends.mux.end(line)
      :send(chunk_sizes) => ends.send_frame(chunk_sizes)
    }
  }

  ends
}

pub spec fn channel_after(calls: [Call], line: Line) -> Channel {
  call = calls.last() else return Channel {}
  earlier = channel_after(calls[..calls.size - 1], line)
  if not concerns(call, line) { return earlier }
  match call {
    :feed(_, arrived) => Channel { ..earlier, queue: earlier.queue.after_feeding(arrived.list()) }
    :end(_) => Channel { ..earlier, queue: Queue { ..earlier.queue, has_ended: true } }
    :send(_) => earlier.after_frame()
  }
}

pub spec fn concerns(call: Call, line: Line) -> Bool {
  match call {
    :feed(called_line, _) | :end(called_line) => called_line == line
    :send(_) => true
  }
}

pub spec fn before_last_frame(calls: [Call]) -> [Call] {
  call = calls.last() else return []
  earlier = calls[..calls.size - 1]
  if call is :send(_) { earlier } else { before_last_frame(earlier) }
}

pub spec fn frames_in(calls: [Call]) -> Int { calls.count(call => call is :send(_)) }
