// The frame's format and both of its ends, a bit at a time. Nothing here runs: the real code claims
// to do the same. It shares no function or constant with that code, so a slip there can't move it.

// What one frame carries for one line.
pub spec data Cargo { bits: List<Bool>, has_alarm: Bool }

pub spec fn sync_bit(at: Int) -> Bool {
  0 <= at < 32 and ((u32(0x1acf_fc1d) >> (31 - at)) & 1) == 1
}

// A line's 256 bits of the frame that starts at bit `start` of the link.
pub spec fn lane_of(link: [Bool], start: Int, line: Int) -> [Bool] {
  opaque

  require 0 <= start <= link.size - 1024 and 0 <= line < 4

  claim result.size == 256
  claim every place in 0..256 { result[place] == link[start + 4 * place + line] }

  range_list(0, 256).map(place => link.get(start + 4 * place + line) else false)
}

// The data, then 10111 if the lane is partial, and then zeros.
pub spec fn Cargo.payload_bit(self, at: Int) -> Bool {
  @bits.get(at) else (@bits.size < 238 and at - @bits.size is 0 | 2 | 3 | 4)
}

pub spec fn Cargo.lane_bit(self, line: Int, place: Int) -> Bool {
  row = place / 64
  is_partial = @bits.size < 238
  match place {
    0..=7 => sync_bit(4 * place + line)
    64 | 128 | 192 => if is_partial { @payload_bit(238 + row) } else { @bits.size == 238 }
    65 | 129 | 193 => @has_alarm
    66 | 130 | 194 => is_partial
    else => @payload_bit(place - 8 - 3 * row)
  }
}

pub spec fn Cargo.lane(self, line: Int) -> [Bool] {
  opaque

  claim result.size == 256
  claim every place in 0..256 { result[place] == @lane_bit(line, place) }

  range_list(0, 256).map(place => @lane_bit(line, place))
}

// One line at the sending end.
pub spec data Queue { bits: List<Bool> = [], has_overflowed: Bool = false, has_ended: Bool = false }

pub spec fn Queue.after_feeding(self, arrived: [Bool]) -> Queue {
  all = @bits + arrived
  Queue {
    bits: all[..min(all.size, 271)],
    has_overflowed: @has_overflowed or all.size > 271,
    has_ended: @has_ended and arrived.size == 0,
  }
}

pub spec fn Queue.next_cargo(self) -> Cargo {
  size = if @bits.size >= 239 + 16 { 239 } else { min(@bits.size, 238) }
  Cargo { bits: @bits[..size], has_alarm: @has_overflowed or (size < 238 and not @has_ended) }
}

pub spec fn Queue.after_sending(self) -> Queue {
  Queue { bits: @bits[@next_cargo().bits.size..], has_ended: @has_ended }
}

// What a `Reading` counts, with no limit on its numbers.
pub spec data Tally {
  frames: Int = 0,
  bits: Int = 0,
  stuffed_frames: Int = 0,
  slow_frames: Int = 0,
  fast_frames: Int = 0,
  outvoted_flags: Int = 0,
  gaps: Int = 0,
}

pub spec fn Tally.after_lane(self, size: Int, has_alarm: Bool, outvoted_flags: Int) -> Tally {
  is_running = size >= 238 or has_alarm
  Tally {
    frames: @frames + Int(is_running),
    bits: @bits + if is_running { size } else { 0 },
    stuffed_frames: @stuffed_frames + Int(is_running and size < 239),
    slow_frames: @slow_frames + Int(has_alarm and size < 238),
    fast_frames: @fast_frames + Int(has_alarm and size >= 238),
    outvoted_flags: @outvoted_flags + outvoted_flags,
    gaps: @gaps,
  }
}
