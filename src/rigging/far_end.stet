// A real receiver that hears whole frames, which can be damaged anywhere but in their sync words.

import ../bits { Bits, bits_in }
import ../frame { Frame, Line, line_count }
import ../plain { Listener, Queue, Tally, jump_between, sync_bit }
import ../reading { Reading }
import ../receiver { Receiver, Stream }
import ../report { Report, notices_of }
import ./channel { Channel }
import ./hearing { is_between_frames, receive_in_chunks }

// A receiver that has only heard whole frames, and all that it has delivered.
pub type FarEnd {
  receiver: Receiver,
  pub readonly streams: [Bits; line_count],
  pub readonly reports: [List<Report>; line_count],
}
  claim is_between_frames(@receiver)

// A line as it is now, without the frame that's held.
pub spec fn FarEnd.so_far(self, line: Line) -> Listener {
  @receiver.listener_with(line, @streams[line], @reports[line])
}

// A line as it will be once that frame is delivered.
pub spec fn FarEnd.listener(self, line: Line) -> Listener { @so_far(line).after_release() }

pub fn FarEnd.new() -> FarEnd {
  claim every line in 0..line_count { result.so_far(line) == Listener { line } }

  FarEnd {
    receiver: Receiver(),
    streams: [Bits(); line_count],
    reports: [List<Report>(); line_count],
  }
}

pub fn FarEnd.reading(self, line: Line) -> Reading { @receiver.reading(line) }

pub fn FarEnd.hear(edit self, heard: Frame, chunk_sizes: [Size]) {
  proved require every at in 0..32 { bits_in(heard)[at] == sync_bit(at) }
  claim every line in 0..line_count {
    @so_far(line) == Listener { ..(old self).listener(line), unread: bits_in(heard) }
  }

  prove every line in 0..line_count {
    @so_far(line).after_hearing(bits_in(heard))
      == Listener { ..@listener(line), unread: bits_in(heard) }
  } by {
    plain.a_sync_word_releases_the_held_frame(@so_far(line), bits_in(heard))
  }

  receive_in_chunks(edit @receiver, heard, chunk_sizes, edit @streams, edit @reports)
}

pub fn FarEnd.finish(edit self) {
  claim every line in 0..line_count {
    @so_far(line) == (old self).listener(line).after_finishing()
      and @listener(line) == @so_far(line)
  }

  claim every line in 0..line_count {
    @streams[line].list() == (old self).listener(line).bits
      and @reading(line).tally() == (old self).listener(line).tally
  }

  @receiver.finish_and_report(edit @streams, edit @reports)
}

// Hears the first bytes of one more frame, and then finishes the link.
pub fn FarEnd.cut_short(self, heard: Frame, size: Size, line: Line) -> Stream {
  // Part of a sync word neither confirms the frame that's held nor lets it pass for the last.
  spec kept = if 0 < size < 4 { @so_far(line) } else { @listener(line) }

  proved require size < 144 and every at in 0..32 { bits_in(heard)[at] == sync_bit(at) }

  claim result.bits.list() == kept.bits and notices_of(result.reports) == kept.notices
  claim result.reading.tally() == Tally { ..kept.tally, gaps: kept.tally.gaps + Int(size > 0) }

  proof {
    (held, more) = (@so_far(line), bits_in(heard[..size]))
    if size >= 4 {
      plain.a_sync_word_releases_the_held_frame(held, more)
    } else if held.unread.size > 0 {
      plain.sync_errors_need_only_32_bits(held.unread, 0, held.unread + more, 0)
    }
  }

  var receiver = copy @receiver, streams = copy @streams, reports = copy @reports
  receiver.receive_and_report(heard[..size], edit streams, edit reports)
  receiver.finish_and_report(edit streams, edit reports)
  Stream { bits: streams[line], reading: receiver.reading(line), reports: reports[line] }
}

pub spec fn FarEnd.channel(self, line: Line, queue: Queue, number: u32) -> Channel {
  listener = @listener(line)
  jump = jump_between(listener.expected_number, number)
  Channel { queue, delivered: listener.bits, tally: listener.tally, jump }
}

pub spec fn FarEnd.has_delivered(self, line: Line, channel: Channel) -> Bool {
  @so_far(line).bits == channel.delivered and @so_far(line).tally == channel.tally
}
