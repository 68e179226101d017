// What the receiver reports about a clock that feeds a multiplexer. The other lines can be in any
// state. In frame n, the line delivers its stream from `positions[n]` up to `positions[n + 1]`.
// A channel includes the frame that the receiver holds, so it's what a finish would give.

import ../bits { Bits }
import ../frame { Line }
import ./rig { Channel, Rig }

pub type Schedule { pub readonly stream: Bits, pub readonly positions: List<Size> }
  claim @positions.size > 0
  claim every n in 1..@positions.size { @positions[n - 1] <= @positions[n] <= @stream.size }

fn Schedule.frames(self) -> Size { @positions.size - 1 }

spec fn Schedule.bits_between(self, from: Int, to: Int) -> Int {
  require 0 <= from <= to < @positions.size

  @positions[to] - @positions[from]
}

fn Schedule.run_frame(self, n: Size, line: Line, edit ends: Rig) {
  require n < @frames()

  spec earlier = (old ends).channel(line)
  spec arrived = @stream.list()[@positions[n]..@positions[n + 1]]

  claim ends.channel(line)
    == Channel { ..earlier, queue: earlier.queue.after_feeding(arrived) }.after_frame()

  ends.mux.feed_range(line, @stream, @positions[n], @positions[n + 1])
  ends.send_frame([])
}

pub fn a_good_clock_raises_no_alarm(edit ends: Rig, line: Line, clock: Schedule) {
  proved require ends.mux.level(line) <= 32 and ends.channel(line).has_no_alarm()
  proved require every n in 0..clock.frames() { 238 <= clock.bits_between(n, n + 1) <= 239 }

  claim ends.mux.level(line) <= 32
  claim ends.far_end.reading(line).alarm() is none and ends.channel(line).has_no_alarm()
  claim ends.channel(line).tally.frames == (old ends).channel(line).tally.frames + clock.frames()

  for n in 0..clock.frames() {
    invariant ends.mux.level(line) <= 32 and ends.channel(line).has_no_alarm()
    invariant ends.channel(line).tally.frames == (old ends).channel(line).tally.frames + n

    clock.run_frame(n, line, edit ends)
  }
}

// A line that starts with its reserve may be 16 bits outside those rates over any run of frames.
pub fn jitter_raises_no_alarm(edit ends: Rig, line: Line, clock: Schedule) {
  proved require ends.mux.level(line) == 16 and ends.channel(line).has_no_alarm()
  proved require every to in 0..=clock.frames() {
    every from in 0..to {
      238 * (to - from) - 16 <= clock.bits_between(from, to) <= 239 * (to - from) + 16
    }
  }

  claim ends.far_end.reading(line).alarm() is none and ends.channel(line).has_no_alarm()
  claim ends.channel(line).tally.frames == (old ends).channel(line).tally.frames + clock.frames()

  // Since the level was last at 16, every frame has carried 239 bits, or every one 238.
  spec var since = 0
  for n in 0..clock.frames() {
    spec excess = ends.mux.level(line) - 16

    invariant 0 <= since <= n and excess <= 16 and ends.channel(line).has_no_alarm()
    invariant if excess > 0 { excess <= clock.bits_between(since, n) - 239 * (n - since) }
    invariant if excess < 0 { excess >= clock.bits_between(since, n) - 238 * (n - since) }
    invariant ends.channel(line).tally.frames == (old ends).channel(line).tally.frames + n

    spec earlier = ends.mux.level(line) - 16
    clock.run_frame(n, line, edit ends)
    spec later = ends.mux.level(line) - 16
    spec since = if (earlier > 0 and later > 0) or (earlier < 0 and later < 0) { since } else { n }
  }
}

// Any clock at all is either measured to within 32 bits or called too fast, and one that's over 32
// bits outside the tolerance has raised the right alarm.
pub fn a_running_clock_is_measured(edit ends: Rig, line: Line, clock: Schedule) {
  spec earlier = (old ends).channel(line).tally
  spec frames = clock.frames()
  spec fed = clock.bits_between(0, frames)

  proved require ends.mux.level(line) <= 32 and not ends.mux.queue(line).has_ended

  claim ends.channel(line).tally.frames == earlier.frames + frames
  claim ends.channel(line).tally.fast_frames > earlier.fast_frames
    or -32 <= ends.channel(line).tally.bits - earlier.bits - fed <= 32

  claim if fed > 239 * frames + 32 { ends.channel(line).tally.fast_frames > earlier.fast_frames }
  claim if fed < 238 * frames - 32 { ends.channel(line).tally.slow_frames > earlier.slow_frames }

  for n in 0..clock.frames() {
    spec now = ends.channel(line).tally
    spec counted = now.bits - earlier.bits
    spec gone = (old ends).mux.level(line) + clock.bits_between(0, n) - ends.mux.level(line)

    invariant ends.mux.level(line) <= 32 and not ends.mux.queue(line).has_ended
    invariant now.frames == earlier.frames + n and counted <= 239 * n and counted <= gone
    invariant now.fast_frames >= earlier.fast_frames and now.slow_frames >= earlier.slow_frames
    invariant now.fast_frames > earlier.fast_frames or counted == gone
    invariant now.slow_frames > earlier.slow_frames or counted >= 238 * n

    clock.run_frame(n, line, edit ends)
  }
}
