// Any rate that's given is the line's own, however often it's ended and started again. This goes by
// the bits that the multiplexer was fed, and not by how the receiver is meant to count.

import ../bits { bits_in }
import ../frame { Line }
import ../multiplexer { Multiplexer }
import ../plain { Cargo, Tally, cargo_in, has_several_flips, lane_of }
import ../reading { Reading }
import ../receiver { Receiver }
import ../rigging/calls { Call }
import ../rigging/hearing { hold, is_between_frames }
import ../rigging/sending { FrameBit, flipped, next_cargos }

// Besides any call, a frame can be sent with one of its bits flipped, or the readings can be reset.
pub type Step = call(Call) | send_flipped(FrameBit) | reset

pub fn a_rate_is_what_the_line_was_fed(
  steps: [Step],
  is_finished: Bool,
  line: Line,
) -> (Reading, ProofOnly<Ledger>) {
  claim result.0.bits_per_frame() is none or -64 <= result.0.bits - result.1.fed_for_counted <= 64

  // A line isn't refused for a restart unless its counted frames have another between them.
  claim result.0.has_restarted == (result.1.counted_span > result.0.frames)

  var mux = Multiplexer(), receiver = Receiver()
  spec var ledger = Ledger {}

  // What the line's buffer had left after the last frame delivered, and after the last one sent.
  spec var left = (0, 0)
  for step in steps {
    spec tally = receiver.listener(line, []).tally

    invariant is_between_frames(receiver) and 0 <= left.0 <= 64 and 0 <= left.1 <= 64
    invariant mux.queue(line).has_overflowed or mux.level(line) == left.1 + ledger.fed_for_next
    invariant holds_back(receiver, line, left.0 + ledger.fed_for_held - left.1)
    invariant accounts_for(tally, ledger.fed_for_counted, left.0)
    invariant 0 <= tally.frames <= ledger.counted_span <= ledger.span
    invariant if ledger.span > 0 {
      tally.frames > 0 and receiver.listener(line, []).unread.size > 0
    }

    invariant tally.has_stopped == (ledger.span > tally.frames)
    invariant tally.has_restarted == (ledger.counted_span > tally.frames)

    spec counted = receiver.reading(line).frames
    match step {
      :call(:feed(fed_line, arrived)) => {
        mux.feed(fed_line, arrived)
        spec more = if fed_line == line { arrived.size } else { 0 }
        spec ledger = Ledger { ..ledger, fed_for_next: ledger.fed_for_next + more }
      }
      :call(:end(ended_line)) => mux.end(ended_line)
      :call(:send(chunk_sizes)) => send(edit mux, edit receiver, none, chunk_sizes, line)
      :send_flipped(at) => send(edit mux, edit receiver, at, [], line)
      :reset => {
        receiver.reset_readings()
        spec ledger = Ledger { ..ledger, fed_for_counted: 0, span: 0, counted_span: 0 }
      }
    }

    if step is :call(:send(_)) | :send_flipped(_) {
      spec ledger = ledger.after_delivery(receiver.reading(line).frames > counted)
      spec left = (left.1, mux.queue(line).bits.size)
    }
  }

  spec counted = receiver.reading(line).frames
  if is_finished { _ = receiver.finish() }
  reading = receiver.reading(line)
  (reading, proof_only(ledger.after_delivery(reading.frames > counted)))
}

pub spec data Ledger {
  // The bits that a line was fed. Those for a frame are the ones that came since the frame before.
  fed_for_counted: Int = 0,
  fed_for_held: Int = 0,
  fed_for_next: Int = 0,

  // The frames from the period's first counted one to its latest, and to its last counted one.
  span: Int = 0,
  counted_span: Int = 0,
}

spec fn Ledger.after_delivery(self, is_counted: Bool) -> Ledger {
  span = @span + Int(@span > 0 or is_counted)
  Ledger {
    fed_for_counted: @fed_for_counted + if is_counted { @fed_for_held } else { 0 },
    fed_for_held: @fed_for_next,
    span,
    counted_span: if is_counted { span } else { @counted_span },
  }
}

// Whether the receiver has this many of the line's bits still to deliver, or else an overflow's
// alarm, in a frame that shows at most one flip.
spec fn holds_back(receiver: Receiver, line: Line, size: Int) -> Bool {
  held = receiver.listener(line, []).unread
  if held.size != 1152 { return size == 0 }

  cargo = cargo_in(lane_of(held, line))
  not has_several_flips(held)
    and (cargo.bits.size == size or (cargo.has_alarm and cargo.bits.size >= 238))
}

// Until the line ends, what it had in its buffer at first makes up the difference.
spec fn accounts_for(tally: Tally, fed: Int, left: Int) -> Bool {
  if tally.has_restarted or tally.fast_frames > tally.suspect_fast_frames { return true }
  if tally.fast_frames < tally.suspect_fast_frames { return false }
  if tally.frames == 0 { return tally.bits == 0 and fed == 0 }
  if tally.has_stopped { -64 <= tally.bits - fed <= 64 } else { 0 <= tally.bits + left - fed <= 64 }
}

fn send(
  edit mux: Multiplexer,
  edit receiver: Receiver,
  flip: FrameBit?,
  chunk_sizes: [Size],
  line: Line,
) {
  spec queue = (old mux).queue(line)

  proved require is_between_frames(receiver)

  claim is_between_frames(receiver) and mux.queue(line) == queue.after_sending()
  claim receiver.listener(line, []).tally == (old receiver).listener(line, []).after_release().tally
  claim is_read_as(receiver.listener(line, []).unread, line, queue.next_cargo())

  sent = mux.next_frame()
  heard = if flip is some(at) { flipped(sent, at) } else { sent }
  spec at = if flip is some(bit) { Int(bit) } else { -1 }
  proof {
    plain.a_cargo_survives_one_flip(queue.next_cargo(), line, bits_in(sent), bits_in(heard), at)
    plain.one_flip_is_not_several(next_cargos(old mux), bits_in(sent), bits_in(heard), at)
  }

  _ = hold(edit receiver, heard, proof_only(at), line, chunk_sizes)
}

spec fn is_read_as(held: [Bool], line: Line, sent: Cargo) -> Bool {
  if held.size != 1152 or has_several_flips(held) { return false }

  cargo = cargo_in(lane_of(held, line))
  cargo.bits.size == sent.bits.size and cargo.has_alarm == sent.has_alarm
}
