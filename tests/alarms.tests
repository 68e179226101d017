// Which alarm a line shows when its lanes have raised both.

import clockmux { Multiplexer, Simulation }
import ./common { frames_from }
import ./helpers { chunk_size, flipped, message, message_sources, next_frames, received }

// Line 1's clock is stopped.
fn dead_link(frames: Size) -> List<u8> {
  var simulation = Simulation(message_sources([0, -1_000_000, 0, 0]))
  next_frames(edit simulation, frames)
}

test "a dead line is too slow, though a suspect lane says that it's too fast" {
  reading = received(flipped(dead_link(200), 50, [265, 521]), chunk_size())[1].reading
  expect reading.slow_frames == 199 and reading.fast_frames == 1
  expect reading.alarm() == :too_slow and not reading.is_alarm_doubtful()
}

test "a slow lane with one flip outranks a suspect fast one, but a suspect slow lane doesn't" {
  (fast, flips) = (each(0, 1), each(1, 2))
  link = flipped(flipped(dead_link(2), fast, [265, 521]), 1 - fast, [401, 405][..flips])
  reading = received(link)[1].reading
  expect reading.slow_frames == 1 and reading.fast_frames == 1 and reading.is_alarm_doubtful()
  expect reading.alarm() == if flips == 1 { :too_slow } else { :too_fast }
}

test "a line that overflows and then dies is too fast, unless the lane that says so is suspect" {
  var mux = Multiplexer()
  for line in [0, 2, 3] { mux.end(line) }
  mux.feed_range(1, message(), 0, 304)
  link = frames_from(edit mux, 10)

  one_flip = received(flipped(link, 0, [401]))[1].reading
  expect one_flip.alarm() == :too_fast and one_flip.is_alarm_doubtful()
  expect one_flip.offset_ppm() is none

  two_flips = received(flipped(link, 0, [401, 405]))[1].reading
  expect two_flips.alarm() == :too_slow and not two_flips.is_alarm_doubtful()
}
