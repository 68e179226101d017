// What a suspect lane can't do to a reading. These laws cover any bytes and any calls at all.

import ../bits { bits_in }
import ../frame { Line }
import ../plain { Listener, Tally, has_suspect_lane }
import ../reading { Reading }
import ../receiver { Receiver }
import ../rigging/hearing { delivers_a_frame, hear, pending }

pub type Event = receive(List<u8>) | finish | reset

// An alarm that isn't doubtful stays just so through a suspect lane. Only a "too fast" in a lane
// that isn't suspect can change it.
pub fn a_suspect_lane_leaves_a_sure_alarm(
  events: [Event],
  chunk: [u8],
  is_last: Bool,
  line: Line,
) -> (Receiver, Reading) {
  claim {
    (receiver, later) = result
    earlier = receiver.reading(line)
    is_suspect = delivers_a_frame(receiver, chunk, is_last)
      and has_suspect_lane(pending(receiver, chunk)[..1152], line)
    has_overflowed = later.fast_frames - later.suspect_fast_frames
      > earlier.fast_frames - earlier.suspect_fast_frames
    if has_sure_alarm(earlier) and (is_suspect or not has_overflowed) {
      has_sure_alarm(later) and later.alarm() == earlier.alarm()
    }
  }

  earlier = receiver_after(events, line)
  proof {
    if delivers_a_frame(earlier, chunk, is_last) {
      plain.a_listener_takes_one_frame(earlier.listener(line, []), bits_in(chunk), is_last)
    }
  }

  var receiver = copy earlier
  (earlier, reading_after(edit receiver, chunk, is_last, line))
}

// Each counted frame has 238 or 239 bits, unless it said "too slow" in a lane that isn't suspect.
// So suspect lanes alone can't take a rate outside the tolerance.
pub fn suspect_lanes_make_no_rate_too_slow(events: [Event], line: Line) -> Reading {
  claim {
    short_frames = result.slow_frames - result.suspect_slow_frames
    238 * (result.frames - short_frames) <= result.bits <= 239 * result.frames
  }

  receiver_after(events, line).reading(line)
}

spec fn has_sure_alarm(reading: Reading) -> Bool {
  reading.alarm() is not none and not reading.is_alarm_doubtful()
}

// Whether the counts have grown as some more lanes could make them.
spec fn has_grown(earlier: Tally, later: Tally) -> Bool {
  (frames, slow) = (later.frames - earlier.frames, later.slow_frames - earlier.slow_frames)
  suspect_slow = later.suspect_slow_frames - earlier.suspect_slow_frames
  suspect_fast = later.suspect_fast_frames - earlier.suspect_fast_frames
  damaged_slow = later.damaged_slow_frames - earlier.damaged_slow_frames
  damaged_fast = later.damaged_fast_frames - earlier.damaged_fast_frames
  0 <= suspect_slow <= damaged_slow <= slow
    and 0 <= suspect_fast <= damaged_fast <= later.fast_frames - earlier.fast_frames
    and 238 * (frames - slow + suspect_slow) <= later.bits - earlier.bits <= 239 * frames
}

fn receiver_after(events: [Event], line: Line) -> Receiver {
  claim has_grown(Tally {}, result.reading(line).tally())

  var receiver = Receiver()
  for event in events {
    invariant has_grown(Tally {}, receiver.reading(line).tally())

    match event {
      :receive(chunk) => _ = reading_after(edit receiver, chunk, false, line)
      :finish => _ = receiver.finish()
      :reset => receiver.reset_readings()
    }
  }

  receiver
}

fn reading_after(edit receiver: Receiver, chunk: [u8], is_last: Bool, line: Line) -> Reading {
  spec earlier = (old receiver).listener(line, [])

  claim result == receiver.reading(line) and has_grown(earlier.tally, result.tally())

  proof a_tally_only_grows(Listener { ..earlier, unread: earlier.unread + bits_in(chunk) })
  hear(edit receiver, chunk, is_last, line).reading
}

proof fn a_tally_only_grows(listener: Listener) {
  decreases 2 * listener.unread.size + Int(not listener.is_hunting)

  claim has_grown(listener.tally, listener.caught_up().tally)

  if listener.can_step() { a_tally_only_grows(listener.after_step()) }
}
