// Ways to pass bytes to a real receiver, each with what the plain version makes of them.

import ../bits { Bits, bits_in }
import ../frame { Frame, Line, line_count }
import ../plain { Listener, holds_one_frame, sync_bit, sync_errors }
import ../receiver { Receiver, Stream }
import ../report { Report }

// Whether a receiver is in step, and holds either nothing or one whole frame.
pub spec fn is_between_frames(receiver: Receiver) -> Bool {
  not receiver.is_hunting() and receiver.listener(0, []).unread.size is 0 | 1152
}

// The bits that the receiver has to read, once it has this chunk.
pub spec fn pending(receiver: Receiver, chunk: [u8]) -> [Bool] {
  receiver.listener(0, []).unread + bits_in(chunk)
}

// Whether this chunk completes one frame whose sync word passes. The frame can start at any bit,
// and may end a hunt.
pub spec fn delivers_a_frame(receiver: Receiver, chunk: [u8], is_last: Bool) -> Bool {
  link = pending(receiver, chunk)
  holds_one_frame(link, is_last)
    and sync_errors(link, 0) <= 3
    and (not receiver.is_hunting() or (not is_last and plain.starts_a_frame(link, true)))
}

// Passes on a chunk, and finishes the link if it's the last.
pub fn hear(edit receiver: Receiver, chunk: [u8], is_last: Bool, line: Line) -> Stream {
  spec heard = (old receiver).listener(line, []).after_hearing(bits_in(chunk))

  claim result.reading == receiver.reading(line)
  claim receiver.listener_with(line, result.bits, result.reports)
    == if is_last { heard.after_finishing() } else { heard }

  var streams = [Bits(); line_count], reports = [List<Report>(); line_count]
  receiver.receive_and_report(chunk, edit streams, edit reports)
  if is_last { receiver.finish_and_report(edit streams, edit reports) }
  Stream { bits: streams[line], reading: receiver.reading(line), reports: reports[line] }
}

// Passes on a frame with at most one flipped bit, and returns what the frame before it carried.
pub fn hold(
  edit receiver: Receiver,
  heard: Frame,
  at: ProofOnly<Int>,
  line: Line,
  chunk_sizes: [Size] = [],
) -> Stream {
  spec earlier = (old receiver).listener(line, [])

  proved require is_between_frames(receiver)
  proved require every bit in 0..32 { bit == at or bits_in(heard)[bit] == sync_bit(bit) }

  claim result.reading == receiver.reading(line)
  claim receiver.listener_with(line, result.bits, result.reports)
    == Listener { ..earlier.after_release(), unread: bits_in(heard) }

  proof {
    plain.one_flip_is_one_sync_error(bits_in(heard), at)
    plain.a_sync_word_releases_the_held_frame(earlier, bits_in(heard))
  }

  var streams = [Bits(); line_count], reports = [List<Report>(); line_count]
  receive_in_chunks(edit receiver, heard, chunk_sizes, edit streams, edit reports)
  Stream { bits: streams[line], reading: receiver.reading(line), reports: reports[line] }
}

// Passes on a chunk of each size, and then the rest of the link.
pub fn receive_in_chunks(
  edit receiver: Receiver,
  link: [u8],
  sizes: [Size],
  edit streams: [Bits; line_count],
  edit reports: [List<Report>; line_count],
) {
  claim every line in 0..line_count {
    receiver.listener_with(line, streams[line], reports[line])
      == (old receiver).listener_with(line, (old streams)[line], (old reports)[line])
        .after_hearing(bits_in(link))
  }

  var done: Size = 0
  for wanted in sizes {
    invariant every line in 0..line_count {
      receiver.listener_with(line, streams[line], reports[line])
          .after_hearing(bits_in(link[done..]))
        == (old receiver).listener_with(line, (old streams)[line], (old reports)[line])
          .after_hearing(bits_in(link))
    }

    size = min(wanted, link.size - done)
    spec (chunk, rest) = (bits_in(link[done..done + size]), bits_in(link[done + size..]))
    proof bits.bytes_split_as_their_bits_do(link[done..], size)
    prove every line in 0..line_count {
      listener = receiver.listener_with(line, streams[line], reports[line])
      listener.after_hearing(chunk).after_hearing(rest)
        == listener.after_hearing(bits_in(link[done..]))
    } by {
      plain.a_cut_makes_no_difference(
        receiver.listener_with(line, streams[line], reports[line]),
        chunk,
        rest,
      )
    }

    receiver.receive_and_report(link[done..done + size], edit streams, edit reports)
    done += size
  }

  receiver.receive_and_report(link[done..], edit streams, edit reports)
}
