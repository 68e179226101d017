// A real multiplexer and a real receiver on an undamaged link, for laws to run.

import ../bits { Bits, bits_in }
import ../frame { Frame, Line, line_count }
import ../multiplexer { Multiplexer }
import ../plain { Listener, Queue, Tally, jump_between, sync_bit }
import ../reading { Reading }
import ../receiver { Receiver, Stream }
import ../report { Report, notices_of }
import ./chunks { receive_in_chunks }

// Whether a receiver is in step, and holds either nothing or one whole frame.
pub spec fn is_between_frames(receiver: Receiver) -> Bool {
  not receiver.is_hunting() and receiver.listener(0, []).unread.size is 0 | 1152
}

// A receiver that has only heard whole frames, and all that it has delivered.
pub type FarEnd {
  receiver: Receiver,
  pub readonly streams: [Bits; line_count],
  pub readonly reports: [List<Report>; line_count],
}
  claim is_between_frames(@receiver)

// A line as it is now, without the frame that's held.
pub spec fn FarEnd.so_far(self, line: Line) -> Listener {
  @receiver.listener_with(line, @streams[line], @reports[line])
}

// A line as it will be once that frame is delivered.
pub spec fn FarEnd.listener(self, line: Line) -> Listener { @so_far(line).after_release() }

pub fn FarEnd.new() -> FarEnd {
  claim every line in 0..line_count { result.so_far(line) == Listener { line } }

  FarEnd {
    receiver: Receiver(),
    streams: [Bits(); line_count],
    reports: [List<Report>(); line_count],
  }
}

pub fn FarEnd.reading(self, line: Line) -> Reading { @receiver.reading(line) }

pub fn FarEnd.hear(edit self, sent: Frame, chunk_sizes: [Size]) {
  proved require every at in 0..32 { bits_in(sent)[at] == sync_bit(at) }
  claim every line in 0..line_count {
    @so_far(line) == Listener { ..(old self).listener(line), unread: bits_in(sent) }
  }

  prove every line in 0..line_count {
    @so_far(line).after_hearing(bits_in(sent))
      == Listener { ..@listener(line), unread: bits_in(sent) }
  } by {
    plain.a_sync_word_releases_the_held_frame(@so_far(line), bits_in(sent))
  }

  receive_in_chunks(edit @receiver, sent, chunk_sizes, edit @streams, edit @reports)
}

pub fn FarEnd.finish(edit self) {
  claim every line in 0..line_count {
    @so_far(line) == (old self).listener(line).after_finishing()
      and @listener(line) == @so_far(line)
  }

  claim every line in 0..line_count {
    @streams[line].list() == (old self).listener(line).bits
      and @reading(line).tally() == (old self).listener(line).tally
  }

  @receiver.finish_and_report(edit @streams, edit @reports)
}

// Hears the first bytes of one more frame, and then finishes the link.
pub fn FarEnd.cut_short(self, sent: Frame, size: Size, line: Line) -> Stream {
  // Part of a sync word neither confirms the frame that's held nor lets it pass for the last.
  spec kept = if 0 < size < 4 { @so_far(line) } else { @listener(line) }

  proved require size < 144 and every at in 0..32 { bits_in(sent)[at] == sync_bit(at) }

  claim result.bits.list() == kept.bits and notices_of(result.reports) == kept.notices
  claim result.reading.tally() == Tally { ..kept.tally, gaps: kept.tally.gaps + Int(size > 0) }

  proof {
    (held, more) = (@so_far(line), bits_in(sent[..size]))
    if size >= 4 {
      plain.a_sync_word_releases_the_held_frame(held, more)
    } else if held.unread.size > 0 {
      plain.sync_errors_need_only_32_bits(held.unread, 0, held.unread + more, 0)
    }
  }

  var receiver = copy @receiver, streams = copy @streams, reports = copy @reports
  receiver.receive_and_report(sent[..size], edit streams, edit reports)
  receiver.finish_and_report(edit streams, edit reports)
  Stream { bits: streams[line], reading: receiver.reading(line), reports: reports[line] }
}

// One line from end to end, with no frames and no other lines.
pub spec data Channel {
  queue: Queue = Queue {},
  delivered: List<Bool> = [],
  tally: Tally = Tally {},

  // How far the sender's next number is from the one that the receiver expects.
  jump: Int = 0,
}

pub spec fn Channel.after_frame(self) -> Channel {
  cargo = @queue.next_cargo()
  Channel {
    queue: @queue.after_sending(),
    delivered: @delivered + cargo.bits,
    tally: @tally.after_jump(@jump, false).after_cargo(cargo),
  }
}

pub spec fn Channel.has_no_alarm(self) -> Bool {
  @tally.fast_frames <= 0 and @tally.slow_frames <= 0
}

pub spec fn FarEnd.channel(self, line: Line, queue: Queue, number: u32) -> Channel {
  listener = @listener(line)
  jump = jump_between(listener.expected_number, number)
  Channel { queue, delivered: listener.bits, tally: listener.tally, jump }
}

pub spec fn FarEnd.has_delivered(self, line: Line, channel: Channel) -> Bool {
  @so_far(line).bits == channel.delivered and @so_far(line).tally == channel.tally
}

pub data Rig { mux: Multiplexer = Multiplexer(), far_end: FarEnd = FarEnd() }

pub spec fn Rig.channel(self, line: Line) -> Channel {
  @far_end.channel(line, @mux.queue(line), @mux.number())
}

// Whether a line has no report or count of damage, and neither the frame that's held nor a jump
// will bring one.
pub spec fn Rig.has_no_report(self, line: Line) -> Bool {
  listener = @far_end.listener(line)
  listener.notices.size == 0
    and listener.tally.damaged_lanes == 0
    and listener.tally.damaged_slow_frames == 0
    and listener.tally.damaged_fast_frames == 0
    and listener.tally.suspect_slow_frames == 0
    and listener.tally.suspect_fast_frames == 0
    and listener.tally.skipped_frames == 0
    and @channel(line).jump == 0
}

pub fn Rig.send_frame(edit self, chunk_sizes: [Size]) {
  claim @mux.number() == (old @mux).number() +% 1
  claim every line in 0..line_count { @channel(line) == (old self).channel(line).after_frame() }
  claim every line in 0..line_count { @far_end.has_delivered(line, (old self).channel(line)) }
  claim every line in 0..line_count {
    if (old self).has_no_report(line) { @has_no_report(line) }
  }

  sent = @mux.next_frame()
  @far_end.hear(sent, chunk_sizes)
  prove every line in 0..line_count {
    @channel(line) == (old self).channel(line).after_frame()
  } by {
    plain.an_undamaged_lane_reads_back((old @mux).queue(line).next_cargo(), line)
  }
}
