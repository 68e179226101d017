// When a receiver that's in step counts a gap, and what it drops. This covers any bytes at all.

import ../bits { bits_in }
import ../frame { Line }
import ../plain { Listener, Tally, number_in, sync_errors }
import ../receiver { Receiver, Stream }

// So the call that brings a bad sync word reports it, whether or not anything more arrives.
pub fn only_a_bad_sync_word_or_a_jump_is_a_gap(edit receiver: Receiver, chunk: [u8], line: Line) {
  spec earlier = (old receiver).listener(line, [])
  spec link = earlier.unread + bits_in(chunk)

  proved require not receiver.is_hunting()

  claim if has_every_sync_word(link) {
    receiver.reading(line).gaps == earlier.tally.gaps + jumps_in(link, earlier.expected_number)
      and not receiver.is_hunting()
  } else {
    receiver.reading(line).gaps > earlier.tally.gaps
  }

  proof a_listener_checks_every_sync_word(Listener { ..earlier, unread: link })
  _ = receiver.receive(chunk)
}

// A finish counts a gap just when its frame is a jump, or the link stops partway through a frame or
// a sync word. In that last case it gives no bits. A second finish changes nothing.
pub fn only_a_broken_end_is_a_gap(edit receiver: Receiver, line: Line) -> Stream {
  spec earlier = (old receiver).listener(line, [])
  spec held = earlier.unread.size
  spec is_broken = not earlier.is_hunting and held > 0 and not (1152 <= held < 1160)
  spec is_jump = not earlier.is_hunting
    and 1152 <= held < 1160
    and (number_in(earlier.unread[..1152]) else earlier.expected_number) != earlier.expected_number

  claim result.reading.gaps == earlier.tally.gaps + Int(is_broken or is_jump)
  claim if is_broken or earlier.is_hunting or held == 0 {
    result.bits.size == 0
      and result.reports.size == 0
      and result.reading.tally() == Tally { ..earlier.tally, gaps: result.reading.gaps }
  }

  claim receiver.listener(line, []) == Listener { line, tally: result.reading.tally() }

  last = receiver.finish()[line]
  _ = receiver.finish()
  last
}

// Whatever is in a frame that's followed by a bad sync word, all that it leaves behind is a gap.
pub fn a_slipped_frame_counts_for_nothing(
  edit receiver: Receiver,
  chunk: [u8],
  line: Line,
) -> Stream {
  spec earlier = (old receiver).listener(line, [])
  spec link = earlier.unread + bits_in(chunk)
  spec tally = Tally { ..earlier.tally, gaps: earlier.tally.gaps + 1 }

  proved require not receiver.is_hunting() and link.size >= 1152 + 32
  proved require sync_errors(link, 0) <= 3 and sync_errors(link, 1152) > 3

  // The hunt starts at the bad word, and can't find a frame until another has had time to arrive.
  claim receiver.listener_with(line, result.bits, result.reports)
    == Listener { ..earlier, unread: [], is_hunting: true, tally }.after_hearing(link[1152..])

  claim if link.size < 2304 + 32 {
    result.bits.size == 0 and result.reports.size == 0 and result.reading.tally() == tally
  }

  proof {
    plain.sync_errors_need_only_32_bits(link, 1152, link[1152..], 0)
    dropped = Listener { ..earlier, unread: link[1152..] }
    prove Listener { ..earlier, unread: link }.caught_up() == dropped.caught_up()
  }

  receiver.receive(chunk)[line]
}

// Whether a sync word with at most three wrong bits comes every 1152 bits, as far as the link goes.
spec fn has_every_sync_word(link: [Bool]) -> Bool {
  decreases link.size

  link.size < 32
    or (sync_errors(link, 0) <= 3 and (link.size < 1152 or has_every_sync_word(link[1152..])))
}

// How many of the frames that a sync word follows have a good number that isn't the expected one.
spec fn jumps_in(link: [Bool], expected: u32) -> Int {
  decreases link.size

  if link.size < 1152 + 32 { return 0 }
  number = number_in(link[..1152]) else expected
  Int(number != expected) + jumps_in(link[1152..], number +% 1)
}

proof fn a_listener_checks_every_sync_word(listener: Listener) {
  decreases 2 * listener.unread.size + Int(not listener.is_hunting)

  spec end = listener.caught_up()

  claim end.tally.gaps >= listener.tally.gaps
  claim listener.is_hunting
    or if has_every_sync_word(listener.unread) {
      end.tally.gaps == listener.tally.gaps + jumps_in(listener.unread, listener.expected_number)
        and not end.is_hunting
    } else {
      end.tally.gaps > listener.tally.gaps
    }

  if listener.can_step() { a_listener_checks_every_sync_word(listener.after_step()) }
}
