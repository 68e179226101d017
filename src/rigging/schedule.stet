// Feeds one line of a rig by a clock of any kind.

import ../bits { Bits }
import ../frame { Line }
import ./channel { Channel }
import ./rig { Rig }

// In frame n, the line delivers its stream from `positions[n]` up to `positions[n + 1]`.
pub type Schedule { pub readonly stream: Bits, pub readonly positions: List<Size> }
  claim @positions.size > 0
  claim every n in 1..@positions.size { @positions[n - 1] <= @positions[n] <= @stream.size }

pub fn Schedule.frames(self) -> Size { @positions.size - 1 }

pub spec fn Schedule.bits_between(self, from: Int, to: Int) -> Int {
  require 0 <= from <= to < @positions.size

  @positions[to] - @positions[from]
}

pub fn Schedule.run_frame(self, n: Size, line: Line, edit ends: Rig) {
  require n < @frames()

  spec earlier = (old ends).channel(line)
  spec arrived = @stream.list()[@positions[n]..@positions[n + 1]]

  claim ends.channel(line)
    == Channel { ..earlier, queue: earlier.queue.after_feeding(arrived) }.after_frame()

  ends.mux.feed_range(line, @stream, @positions[n], @positions[n + 1])
  ends.send_frame([])
}
