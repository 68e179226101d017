// What the receiver reports about a clock that feeds a multiplexer. The other lines can be in any
// state. A channel includes the frame that the receiver holds, so it's what a finish would give.

import ../bits
import ../frame { Line }
import ../gauge { reserve_bits }
import ../rigging/channel { Channel }
import ../rigging/rig { Rig }
import ../rigging/schedule { Schedule }

pub fn a_good_clock_raises_no_alarm(edit ends: Rig, line: Line, clock: Schedule) {
  proved require ends.mux.level(line) <= 64 and ends.channel(line).has_no_alarm()
  proved require every n in 0..clock.frames() { 238 <= clock.bits_between(n, n + 1) <= 239 }

  claim ends.mux.level(line) <= 64
  claim ends.far_end.reading(line).alarm() is none and ends.channel(line).has_no_alarm()
  claim ends.channel(line).tally.frames == (old ends).channel(line).tally.frames + clock.frames()

  for n in 0..clock.frames() {
    invariant ends.mux.level(line) <= 64 and ends.channel(line).has_no_alarm()
    invariant ends.channel(line).tally.frames == (old ends).channel(line).tally.frames + n

    clock.run_frame(n, line, edit ends)
  }
}

// A line that starts with its reserve may be 32 bits outside those rates over any run of frames.
pub fn jitter_raises_no_alarm(edit ends: Rig, line: Line, clock: Schedule) {
  proved require ends.mux.level(line) == 32 and ends.channel(line).has_no_alarm()
  proved require every to in 0..=clock.frames() {
    every from in 0..to {
      238 * (to - from) - 32 <= clock.bits_between(from, to) <= 239 * (to - from) + 32
    }
  }

  claim ends.far_end.reading(line).alarm() is none and ends.channel(line).has_no_alarm()
  claim ends.channel(line).tally.frames == (old ends).channel(line).tally.frames + clock.frames()

  // Since the level was last at 32, every frame has carried 239 bits, or every one 238.
  spec var since = 0
  for n in 0..clock.frames() {
    spec excess = ends.mux.level(line) - 32

    invariant 0 <= since <= n and excess <= 32 and ends.channel(line).has_no_alarm()
    invariant if excess > 0 { excess <= clock.bits_between(since, n) - 239 * (n - since) }
    invariant if excess < 0 { excess >= clock.bits_between(since, n) - 238 * (n - since) }
    invariant ends.channel(line).tally.frames == (old ends).channel(line).tally.frames + n

    spec earlier = ends.mux.level(line) - 32
    clock.run_frame(n, line, edit ends)
    spec later = ends.mux.level(line) - 32
    spec since = if (earlier > 0 and later > 0) or (earlier < 0 and later < 0) { since } else { n }
  }
}

// After its reserve, a line is up to 16 bits ahead of or behind a steady clock within the
// tolerance, in every frame until its stream runs out. The stream can have any length.
pub fn a_line_that_jitters_comes_out_whole(
  edit ends: Rig,
  line: Line,
  clock: Schedule,
  offset_ppm: Int,
  phase: Int,
) {
  spec size = clock.stream.size

  proved require ends.channel(line) == Channel { jump: ends.channel(line).jump }
  proved require -2096 <= offset_ppm <= 2096 and 0 <= phase < 2_000_000
  proved require clock.positions[0] == min(reserve_bits, size)
  proved require clock.positions[clock.frames()] == size
  proved require every n in 1..=clock.frames() {
    due = reserve_bits + steady_bits(n, offset_ppm, phase)
    min(due - 16, size) <= clock.positions[n] <= due + 16
  }

  claim ends.far_end.streams[line] == clock.stream
  claim ends.far_end.reading(line).alarm() is none and ends.far_end.reading(line).has_ended

  ends.mux.feed_range(line, clock.stream, 0, clock.positions[0])
  for n in 0..clock.frames() {
    spec channel = ends.channel(line)
    spec steady = steady_bits(n, offset_ppm, phase)

    invariant channel.delivered + channel.queue.bits == clock.stream.list()[..clock.positions[n]]
    invariant channel.has_no_alarm() and not channel.queue.has_overflowed

    // Stuffing keeps the link within 16 bits of the steady clock, too.
    invariant clock.positions[n] == size or -16 <= channel.delivered.size - steady <= 16

    prove 238 <= steady_bits(n + 1, offset_ppm, phase) - steady <= 239
    ends.mux.feed_range(line, clock.stream, clock.positions[n], clock.positions[n + 1])
    if clock.positions[n + 1] == clock.stream.size { ends.mux.end(line) }
    ends.send_frame([])
  }

  ends.mux.end(line)
  ends.send_frame([])
  prove ends.channel(line).delivered + ends.channel(line).queue.bits == clock.stream.list()
  prove ends.channel(line).has_no_alarm() and ends.mux.level(line) <= 64
  ends.send_frame([])
  prove ends.channel(line).delivered == clock.stream.list()
  prove ends.channel(line).has_no_alarm() and ends.channel(line).tally.has_ended
  ends.far_end.finish()
  proof bits.strings_are_equal_if_their_bits_are(ends.far_end.streams[line], clock.stream)
}

// Any clock at all is either measured to within 64 bits or called too fast, and one that's over 64
// bits outside the tolerance has raised the right alarm.
pub fn a_running_clock_is_measured(edit ends: Rig, line: Line, clock: Schedule) {
  spec earlier = (old ends).channel(line).tally
  spec frames = clock.frames()
  spec fed = clock.bits_between(0, frames)

  proved require ends.mux.level(line) <= 64 and not ends.mux.queue(line).has_ended

  claim ends.channel(line).tally.frames == earlier.frames + frames
  claim ends.channel(line).tally.fast_frames > earlier.fast_frames
    or -64 <= ends.channel(line).tally.bits - earlier.bits - fed <= 64

  claim if fed > 239 * frames + 64 { ends.channel(line).tally.fast_frames > earlier.fast_frames }
  claim if fed < 238 * frames - 64 { ends.channel(line).tally.slow_frames > earlier.slow_frames }

  for n in 0..clock.frames() {
    spec now = ends.channel(line).tally
    spec counted = now.bits - earlier.bits
    spec gone = (old ends).mux.level(line) + clock.bits_between(0, n) - ends.mux.level(line)

    invariant ends.mux.level(line) <= 64 and not ends.mux.queue(line).has_ended
    invariant now.frames == earlier.frames + n and counted <= 239 * n and counted <= gone
    invariant now.fast_frames >= earlier.fast_frames and now.slow_frames >= earlier.slow_frames
    invariant now.fast_frames > earlier.fast_frames or counted == gone
    invariant now.slow_frames > earlier.slow_frames or counted >= 238 * n

    clock.run_frame(n, line, edit ends)
  }
}

// How many bits a steady clock has sent after this many frames. Its phase is how far into a bit it
// starts, in two-millionths.
spec fn steady_bits(frames: Int, offset_ppm: Int, phase: Int) -> Int {
  (phase + frames * 477 * (1_000_000 + offset_ppm)) / 2_000_000
}
