// A real multiplexer and a real receiver on an undamaged link, for laws to run.

import ../frame { Line, line_count }
import ../multiplexer { Multiplexer }
import ../plain
import ./channel { Channel }
import ./far_end { FarEnd }

pub data Rig { mux: Multiplexer = Multiplexer(), far_end: FarEnd = FarEnd() }

pub spec fn Rig.channel(self, line: Line) -> Channel {
  @far_end.channel(line, @mux.queue(line), @mux.number())
}

// Whether a line has no report or count of damage, and neither the frame that's held nor a jump
// will bring one.
pub spec fn Rig.has_no_report(self, line: Line) -> Bool {
  listener = @far_end.listener(line)
  listener.notices.size == 0
    and listener.tally.damaged_lanes == 0
    and listener.tally.damaged_slow_frames == 0
    and listener.tally.damaged_fast_frames == 0
    and listener.tally.suspect_slow_frames == 0
    and listener.tally.suspect_fast_frames == 0
    and listener.tally.skipped_frames == 0
    and @channel(line).jump == 0
}

pub fn Rig.send_frame(edit self, chunk_sizes: [Size]) {
  claim @mux.number() == (old @mux).number() +% 1
  claim every line in 0..line_count { @channel(line) == (old self).channel(line).after_frame() }
  claim every line in 0..line_count { @far_end.has_delivered(line, (old self).channel(line)) }
  claim every line in 0..line_count {
    if (old self).has_no_report(line) { @has_no_report(line) }
  }

  sent = @mux.next_frame()
  @far_end.hear(sent, chunk_sizes)
  prove every line in 0..line_count {
    @channel(line) == (old self).channel(line).after_frame()
  } by {
    plain.an_undamaged_lane_reads_back((old @mux).queue(line).next_cargo(), line)
  }
}
