// Facts about the plain version, for the receiver's proofs and the laws in src/laws/. Most are
// about how a link is cut into chunks.

part of plain

pub proof fn sync_errors_need_only_32_bits(
  link: [Bool],
  start: Int,
  other: [Bool],
  other_start: Int,
) {
  require every at in 0..32 { link.get(start + at) == other.get(other_start + at) }

  claim sync_errors(link, start) == sync_errors(other, other_start)
}

proof fn a_step_ignores_later_bits(listener: Listener, later: [Bool]) {
  require listener.can_step()

  spec next = listener.after_step()

  claim Listener { ..listener, unread: listener.unread + later }.after_step()
    == Listener { ..next, unread: next.unread + later }

  unread = listener.unread
  sync_errors_need_only_32_bits(unread, 0, unread + later, 0)

  // A step can also look at the sync word after the frame.
  if unread.size >= 1152 + 32 {
    sync_errors_need_only_32_bits(unread, 1152, unread + later, 1152)
  }
}

pub proof fn catching_up_can_wait(listener: Listener, later: [Bool]) {
  decreases 2 * listener.unread.size + Int(not listener.is_hunting)

  claim listener.caught_up().after_hearing(later) == listener.after_hearing(later)

  if listener.can_step() {
    a_step_ignores_later_bits(listener, later)
    catching_up_can_wait(listener.after_step(), later)
  }
}

pub proof fn a_cut_makes_no_difference(listener: Listener, first: [Bool], second: [Bool]) {
  claim listener.after_hearing(first).after_hearing(second)
    == listener.after_hearing(first + second)

  catching_up_can_wait(Listener { ..listener, unread: listener.unread + first }, second)
}

pub proof fn earlier_bits_make_no_difference(
  listener: Listener,
  earlier: [Bool],
  notices: [Notice],
) {
  decreases 2 * listener.unread.size + Int(not listener.is_hunting)

  spec end = listener.caught_up()

  claim Listener {
    ..listener,
    bits: earlier + listener.bits,
    notices: notices + listener.notices,
  }.caught_up() == Listener { ..end, bits: earlier + end.bits, notices: notices + end.notices }

  if listener.can_step() {
    earlier_bits_make_no_difference(listener.after_step(), earlier, notices)
  }
}

pub proof fn notices_can_be_dropped_at_a_cut(listener: Listener, first: [Bool], second: [Bool]) {
  spec middle = listener.after_hearing(first)

  claim middle.without_notices().after_hearing(second).without_notices()
    == listener.after_hearing(first + second).without_notices()

  a_cut_makes_no_difference(listener, first, second)
  earlier_bits_make_no_difference(
    Listener { ..middle, unread: middle.unread + second, notices: [] },
    [],
    middle.notices,
  )
}

pub proof fn words_are_equal_if_their_bits_are(first: u32, second: u32) {
  claim (every at in 0..32 { word_bit(first, at) == word_bit(second, at) })
    == (first == second) by bits
}
