// When a line gets a report, and where it points. The law about wrong lanes is in flips.stet.

import ../bits { bits_in }
import ../frame { Frame, Line }
import ../plain { Listener, Notice, has_trailer, sync_bit }
import ../receiver { Receiver, Stream }
import ../report { notices_of }
import ../rigging/calls { Call, frames_in, run }
import ../rigging/far_end { FarEnd }

// The link can stop at any byte: after the frames of these calls, and `extra` bytes of the next.
pub fn an_undamaged_link_gives_no_report(calls: [Call], extra: Size, line: Line) -> Stream {
  proved require extra < 144

  claim result.reports.size == 0 and not result.reading.is_alarm_doubtful()
  claim result.reading.damaged_lanes == 0 and result.reading.skipped_frames == 0

  // So a line that's too fast never has a rate.
  claim result.reading.suspect_fast_frames == 0
  claim (result.reading.bits_per_frame() is none)
    == (result.reading.frames == 0
      or result.reading.has_restarted
      or result.reading.alarm() == :too_fast)

  var ends = run(calls)
  next = ends.mux.next_frame()
  ends.far_end.cut_short(next, extra, line)
}

// Whatever frames came before, the receiver hears two undamaged ones from anywhere in a link. This
// returns what it had delivered between them.
pub fn lost_or_repeated_frames_are_reported(
  edit far_end: FarEnd,
  before_first: [Call],
  before_second: [Call],
  line: Line,
) -> FarEnd {
  spec lost = frames_in(before_second) - frames_in(before_first) - 1

  proved require lost != 0 and -(1 << 31) <= lost < 1 << 31

  claim notices_of(far_end.reports[line])
    == notices_of(result.reports[line])
      + [Notice { is_jump: true, position: result.so_far(line).position, size: lost }]

  claim far_end.reading(line).gaps == result.reading(line).gaps + 1
  claim far_end.reading(line).skipped_frames
    == min(result.reading(line).skipped_frames + max(lost, 0), Int.max_value())

  proof wrapping_keeps_a_jump(frames_in(before_first), frames_in(before_second))
  far_end.hear(frame_after(before_first), [])
  far_end.hear(frame_after(before_second), [])
  between = copy far_end
  far_end.finish()
  between
}

// A position starts at 0, as `Receiver.new` and `finish` claim. This covers any bytes at all.
pub fn a_position_counts_the_bits_delivered(
  edit receiver: Receiver,
  chunk: [u8],
  line: Line,
) -> Stream {
  spec earlier = (old receiver).listener(line, [])

  claim receiver.listener(line, []).position == earlier.position + result.bits.size

  proof a_listener_counts_its_bits(Listener { ..earlier, unread: earlier.unread + bits_in(chunk) })
  receiver.receive(chunk)[line]
}

// The frame that a new multiplexer sends after these calls.
fn frame_after(calls: [Call]) -> Frame {
  claim every at in 0..32 { bits_in(result)[at] == sync_bit(at) }
  claim has_trailer(bits_in(result), u32(frames_in(calls) % (1 << 32)))

  var ends = run(calls)
  ends.mux.next_frame()
}

proof fn a_listener_counts_its_bits(listener: Listener) {
  decreases 2 * listener.unread.size + Int(not listener.is_hunting)

  spec end = listener.caught_up()

  claim end.position - listener.position == end.bits.size - listener.bits.size

  if listener.can_step() { a_listener_counts_its_bits(listener.after_step()) }
}

proof fn wrapping_keeps_a_jump(first: Int, second: Int) {
  require first >= 0 and second >= 0 and -(1 << 31) <= second - first - 1 < 1 << 31

  claim plain.jump_between(u32(first % (1 << 32)) +% 1, u32(second % (1 << 32)))
    == second - first - 1
}
