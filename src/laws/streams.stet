// What comes out of the receiver after any calls at all of the multiplexer.

import ../bits
import ../frame { Line }
import ../plain { Queue }
import ../receiver { Stream }
import ../rigging/calls { Call, before_last_frame, channel_after, concerns, run }
import ../rigging/rig { Rig }

// If the link is finished two frames after a line ends, the receiver has just the bits that it was
// fed, or else says that it was too fast.
pub fn a_stream_comes_out_bit_for_bit(calls: [Call], line: Line) -> Rig {
  spec fed = calls.flat_map(call => bits_fed(call, line))

  claim result.far_end.reading(line).alarm() == :too_fast
    or result.far_end.streams[line].list() == fed

  claim result.far_end.reading(line).gaps == 0 and result.mux.level(line) == 0
  claim result.far_end.reading(line).has_ended and result.mux.has_sent_end(line)

  var ends = run(calls)
  proof a_channel_only_loses_bits_by_overflowing(calls, line)
  ends.mux.end(line)
  ends.send_frame([])
  ends.send_frame([])
  ends.far_end.finish()
  ends
}

// So a sender can stop as soon as the multiplexer says that a line's end has been sent.
pub fn an_end_that_was_sent_arrives(calls: [Call], line: Line) -> Rig {
  spec fed = calls.flat_map(call => bits_fed(call, line))

  claim if result.mux.has_sent_end(line) {
    reading = result.far_end.reading(line)
    reading.has_ended
      and (reading.alarm() == :too_fast or result.far_end.streams[line].list() == fed)
  }

  var ends = run(calls)
  proof a_channel_only_loses_bits_by_overflowing(calls, line)
  proof a_channel_only_ends_when_it_is_empty(calls, line)
  ends.far_end.finish()
  ends
}

// The link is cut at any byte: after the frames of these calls, and `extra` bytes of the next. A
// line that has ended and isn't too fast then has all that it was fed before the last frame
// delivered, and its sender had really ended it.
pub fn a_line_that_has_ended_is_whole(calls: [Call], extra: Size, line: Line) -> Stream {
  spec delivered = if 0 < extra < 4 { before_last_frame(calls) } else { calls }
  spec earlier = before_last_frame(delivered)

  proved require extra < 144

  claim result.reading.gaps == Int(extra > 0)
  claim if result.reading.has_ended and result.reading.alarm() != :too_fast {
    result.bits.list() == earlier.flat_map(call => bits_fed(call, line))
      and channel_after(earlier, line).queue.has_ended
  }

  var ends = run(calls)
  proof a_channel_only_loses_bits_by_overflowing(delivered, line)
  proof a_channel_only_ends_when_it_is_empty(delivered, line)
  next = ends.mux.next_frame()
  ends.far_end.cut_short(next, extra, line)
}

// Two runs give a line the same bits and the same reading, whatever they do to the other lines.
pub fn no_line_disturbs_another(calls: [Call], other_calls: [Call], line: Line) -> Bool {
  proved require calls.filter(call => concerns(call, line))
    == other_calls.filter(call => concerns(call, line))

  claim result

  var first = run(calls).far_end, second = run(other_calls).far_end
  first.finish()
  second.finish()
  proof {
    a_channel_ignores_other_lines(calls, line)
    a_channel_ignores_other_lines(other_calls, line)
    bits.strings_are_equal_if_their_bits_are(first.streams[line], second.streams[line])
  }

  first.streams[line] == second.streams[line] and first.reading(line) == second.reading(line)
}

spec fn bits_fed(call: Call, line: Line) -> [Bool] {
  if call is :feed(fed_line, arrived) and fed_line == line { arrived.list() } else { [] }
}

proof fn a_channel_only_loses_bits_by_overflowing(calls: [Call], line: Line) {
  spec channel = channel_after(calls, line)

  claim channel.tally.fast_frames >= 0 and channel.tally.gaps == 0 and channel.jump == 0
  claim if channel.queue.has_overflowed { channel.queue.bits.size == 303 }
  claim channel.tally.fast_frames > 0
    or channel.queue.has_overflowed
    or channel.delivered + channel.queue.bits == calls.flat_map(call => bits_fed(call, line))

  if calls.size > 0 {
    a_channel_only_loses_bits_by_overflowing(calls[..calls.size - 1], line)
  }
}

proof fn a_channel_only_ends_when_it_is_empty(calls: [Call], line: Line) {
  spec channel = channel_after(calls, line)
  spec earlier = before_last_frame(calls)

  claim if channel.queue.has_sent_end {
    channel.queue == Queue { has_ended: true, has_sent_end: true } and channel.tally.has_ended
  }

  claim if channel.tally.has_ended and channel.tally.fast_frames == 0 {
    channel.delivered == earlier.flat_map(call => bits_fed(call, line))
      and channel_after(earlier, line).queue.has_ended
  }

  if calls.size > 0 {
    a_channel_only_loses_bits_by_overflowing(calls[..calls.size - 1], line)
    a_channel_only_ends_when_it_is_empty(calls[..calls.size - 1], line)
  }
}

proof fn a_channel_ignores_other_lines(calls: [Call], line: Line) {
  claim channel_after(calls, line)
    == channel_after(calls.filter(call => concerns(call, line)), line)

  if calls.size > 0 { a_channel_ignores_other_lines(calls[..calls.size - 1], line) }
}
