// A "too fast" that the link may have faked costs a line no rate, and a real one does.

import clockmux { Multiplexer }
import ./helpers { flip, message, received }

fn flipped(take link: List<u8>, frame: Int, places: [Int]) -> List<u8> {
  for at in places { flip(edit link, 1152 * frame + at) }
  link
}

// Three frames. Line 1 overflows before the second, and only that one says so. Line 0 is good, line
// 2 is slow and line 3 is unused.
fn link_with_one_overflow() -> List<u8> {
  var mux = Multiplexer(), link = List<u8>()
  mux.end(3)
  for burst in [238, 400, 238] {
    for line, count in [238, burst, 236] { mux.feed_range(line, message(), 0, count) }
    link.extend(mux.next_frame())
  }

  link
}

test "no one flipped bit makes a real overflow suspect" {
  link = link_with_one_overflow()
  for at in 0..1152 {
    reading = received(flipped(link, 1, [at]))[1].reading
    expect reading.fast_frames == 1 and reading.suspect_fast_frames == 0
  }
}

test "a second flip anywhere in the frame does" {
  // The first is in line 1's data, the number, the number's check or line 1's check.
  (link, first) = (link_with_one_overflow(), each(401, 1030, 1060, 1110))
  for second in 0..1152 {
    if second == first { continue }
    reading = received(flipped(link, 1, [first, second]))[1].reading
    expect reading.is_alarm_doubtful() and reading.suspect_fast_frames == 1
  }
}
