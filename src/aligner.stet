// Finds where frames start on the link, which can be at any bit.

part aligner_lemmas

import ./bits { bit_in, bits_in, fits_in_memory }
import ./frame { frame_bits, sync_bits, sync_word }
import ./plain { bits_needed, starts_a_frame, sync_bit, sync_errors }

// Where a frame is expected, this many bits of its sync word may be wrong. Other bits pass for it
// about once in a million tries.
const max_sync_errors = 3

// With this many bytes at hand, an Aligner can always move on: they hold a frame and the next sync
// word, whichever bit of the first byte it starts at.
pub const window_bytes = (frame_bits + sync_bits) / 8 + 1

pub type Aligner { pub readonly is_hunting: Bool = false }

// A frame starts here, or one does but the sync word after it is bad, or the one that should
// doesn't, or this is one more bit to hunt past.
pub type Verdict = frame | slipped | lost | skip | need_more

// It starts out expecting a frame, so that a link that's heard from its start needs no hunt.
pub fn Aligner.new() -> Aligner { Aligner {} }

// Judges the link at bit `at`.
pub inline fn Aligner.judge(edit self, bytes: [u8], at: Size) -> Verdict {
  spec unread = bits_in(bytes)[min(at, 8 * bytes.size)..]

  claim if unread.size < bits_needed(unread, old @is_hunting) {
    result == :need_more and @is_hunting == old @is_hunting
  } else if starts_a_frame(unread, old @is_hunting) {
    result == :frame and not @is_hunting
  } else if not old @is_hunting and sync_errors(unread, 0) <= 3 {
    result == :slipped and not @is_hunting
  } else {
    @is_hunting and if old @is_hunting { result == :skip } else { result == :lost }
  }

  available = 8 * bytes.size - at
  if not @is_hunting {
    // A bad sync word is reported at once, since the rest of its frame may never come.
    if available < sync_bits { return :need_more }
    proof comparing_words_is_plain(bytes, at, 0)
    if not passes_for_sync(word_at(bytes, at)) {
      @is_hunting = true
      return :lost
    }

    // Only the next sync word can show that a frame didn't lose or gain bits.
    if available < frame_bits + sync_bits { return :need_more }
    proof comparing_words_is_plain(bytes, at, frame_bits)
    return if passes_for_sync(word_at(bytes, at + frame_bits)) { :frame } else { :slipped }
  }

  // The streams may happen to spell the sync word, so a hunt needs two exact ones, a frame apart.
  if available < frame_bits + sync_bits { return :need_more }
  proof comparing_words_is_plain(bytes, at, 0)
  proof comparing_words_is_plain(bytes, at, frame_bits)
  if word_at(bytes, at) != sync_word or word_at(bytes, at + frame_bits) != sync_word {
    return :skip
  }

  @is_hunting = false
  :frame
}

inline fn passes_for_sync(word: u32) -> Bool { (word ^ sync_word).count_ones() <= max_sync_errors }

inline fn word_at(bytes: [u8], at: Size) -> u32 {
  require at + 32 <= 8 * bytes.size

  word = bytes.load_be32(at / 8)
  shift = at % 8
  if shift == 0 { word } else { (word <<% shift) | u32(bytes[at / 8 + 4] >> (8 - shift)) }
}
