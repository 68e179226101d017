// How the plain receiver holds and delivers a frame, whether or not it's damaged.

part of plain

// Whether the bits are one frame and then enough to confirm it. That's the next sync word, which
// passes, or else the end of the link.
pub spec fn holds_one_frame(link: [Bool], is_last: Bool) -> Bool {
  if is_last {
    1152 <= link.size < 1152 + 8
  } else {
    1152 + 32 <= link.size < 2304 + 32 and sync_errors(link, 1152) <= 3
  }
}

pub proof fn a_listener_takes_one_frame(listener: Listener, more: [Bool], is_last: Bool) {
  spec link = listener.unread + more
  spec heard = Listener { ..listener, unread: link }

  require holds_one_frame(link, is_last) and sync_errors(link, 0) <= 3
  require if listener.is_hunting { not is_last and starts_a_frame(link, true) }

  claim listener.after_hearing(more) == if is_last { heard } else { heard.after_frame() }

  if not is_last { sync_errors_need_only_32_bits(link, 1152, link[1152..], 0) }
}

// A listener that's between frames, once any frame that it holds is delivered.
pub spec fn Listener.after_release(self) -> Listener {
  if @unread.size == 1152 { @after_frame() } else { self }
}

// A listener that's between frames hears up to one more, whose sync word passes.
pub proof fn a_sync_word_releases_the_held_frame(listener: Listener, more: [Bool]) {
  require not listener.is_hunting and listener.unread.size is 0 | 1152 and not listener.can_step()
  require 32 <= more.size <= 1152 and sync_errors(more, 0) <= 3

  claim listener.after_hearing(more) == Listener { ..listener.after_release(), unread: more }

  link = listener.unread + more
  if listener.unread.size > 0 {
    sync_errors_need_only_32_bits(link, 0, listener.unread, 0)
    a_listener_takes_one_frame(listener, more, false)
  }
}
