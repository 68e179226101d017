// It makes no difference how the link is cut into chunks. These laws cover a receiver in any state,
// and any bytes at all.

import ../bits { Bits, bits_in }
import ../frame { Line, line_count }
import ../plain
import ../receiver { Receiver }
import ../report { Report, reports_are_equal_if_their_notices_are }
import ../rigging/hearing { receive_in_chunks }

pub fn chunks_make_no_difference(start: Receiver, link: [u8], sizes: [Size], line: Line) -> Bool {
  claim result

  var whole = copy start, pieces = copy start, streams = [Bits(); line_count]
  var reports = [List<Report>(); line_count]
  expected = whole.receive(link)
  receive_in_chunks(edit pieces, link, sizes, edit streams, edit reports)
  proof bits.strings_are_equal_if_their_bits_are(streams[line], expected[line].bits)
  proof reports_are_equal_if_their_notices_are(reports[line], expected[line].reports)
  is_same_so_far = streams[line] == expected[line].bits
    and reports[line] == expected[line].reports
    and pieces.reading(line) == expected[line].reading
    and pieces.is_hunting() == whole.is_hunting()

  (last, expected_last) = (pieces.finish()[line], whole.finish()[line])
  proof bits.strings_are_equal_if_their_bits_are(last.bits, expected_last.bits)
  proof reports_are_equal_if_their_notices_are(last.reports, expected_last.reports)
  is_same_so_far and last == expected_last
}

// So a law about either call holds for the other.
pub fn receive_returns_what_receive_into_appends(
  start: Receiver,
  chunk: [u8],
  earlier: Bits,
  line: Line,
) -> Bool {
  claim result

  var returning = copy start, appending = copy start
  var joined = copy earlier, streams = [earlier; line_count]
  joined.extend(returning.receive(chunk)[line].bits)
  appending.receive_into(chunk, edit streams)
  proof {
    listener = start.listener(line, [])
    plain.earlier_bits_make_no_difference(
      plain.Listener { ..listener, unread: listener.unread + bits_in(chunk) },
      earlier.list(),
      [],
    )
    bits.strings_are_equal_if_their_bits_are(streams[line], joined)
  }

  streams[line] == joined and appending.reading(line) == returning.reading(line)
}

pub fn finish_returns_what_finish_into_appends(start: Receiver, earlier: Bits, line: Line) -> Bool {
  claim result

  var returning = copy start, appending = copy start
  var joined = copy earlier, streams = [earlier; line_count]
  joined.extend(returning.finish()[line].bits)
  appending.finish_into(edit streams)
  proof bits.strings_are_equal_if_their_bits_are(streams[line], joined)
  streams[line] == joined and appending.reading(line) == returning.reading(line)
}

// So a law about the calls that report holds for those that don't.
pub fn doing_without_reports_changes_nothing_else(
  start: Receiver,
  chunk: [u8],
  is_last: Bool,
  earlier: [Bits; line_count],
  line: Line,
) -> ProofOnly<Bool> {
  claim result

  var quiet = copy start, quiet_streams = copy earlier
  var reporting = copy start, streams = copy earlier, reports = [List<Report>(); line_count]
  quiet.receive_into(chunk, edit quiet_streams)
  reporting.receive_and_report(chunk, edit streams, edit reports)
  if is_last {
    quiet.finish_into(edit quiet_streams)
    reporting.finish_and_report(edit streams, edit reports)
  }

  proof_only(
    quiet.listener(line, quiet_streams[line].list())
      == reporting.listener(line, streams[line].list())
  )
}
