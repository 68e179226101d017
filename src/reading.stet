// What the receiver has measured about one line.

import ./counts { add_to }
import ./frame { frame_bits }
import ./lane { LineState, Load, LoadSize, full_size, stuffed_size }
import ./plain { Tally }

pub type Alarm = too_slow | too_fast

// What the link did to a lane. One that's suspect is damaged too.
internal type Condition = intact | damaged | suspect

pub data Reading {
  // The frames that count toward the rate, and the bits that they carried. A frame counts if the
  // line filled it, or if it says "too slow" in a lane that isn't suspect.
  frames: Int = 0,
  bits: Int = 0,
  stuffed_frames: Int = 0,

  // The frames that the line couldn't fill, and those before which its buffer had overflowed.
  slow_frames: Int = 0,
  fast_frames: Int = 0,

  // The lanes that failed their check, or whose frame's number did. Their alarms count like any
  // other's, so the next two say how many of them were slow or fast.
  damaged_lanes: Int = 0,
  damaged_slow_frames: Int = 0,
  damaged_fast_frames: Int = 0,

  // How many of those were suspect. A damaged lane is suspect if its frame shows more than one
  // flipped bit, which is what it takes to fake an alarm or an end.
  suspect_slow_frames: Int = 0,
  suspect_fast_frames: Int = 0,

  // The flag bits that disagreed with their other two copies.
  outvoted_flags: Int = 0,

  // How often the receiver didn't find a frame where it expected one, or found one whose number
  // jumped. Each time, all the streams miss or repeat some of what was sent.
  gaps: Int = 0,

  // The sum of the forward jumps, which stops at the largest Int.
  skipped_frames: Int = 0,

  // Whether the latest frame said that the stream was over. A link that's cut between two frames
  // has no gap, so only this tells it from a whole one. A reset leaves it as it is.
  has_ended: Bool = false,

  // Whether an end has followed a counted frame in this period, in a lane that isn't suspect. This
  // has nothing to do with a stopped clock, which shows as the alarm `:too_slow`.
  has_stopped: Bool = false,

  // Whether another frame has been counted since such an end.
  has_restarted: Bool = false,
}

internal spec fn Reading.tally(self) -> Tally {
  Tally {
    frames: @frames,
    bits: @bits,
    stuffed_frames: @stuffed_frames,
    slow_frames: @slow_frames,
    fast_frames: @fast_frames,
    damaged_lanes: @damaged_lanes,
    damaged_slow_frames: @damaged_slow_frames,
    damaged_fast_frames: @damaged_fast_frames,
    suspect_slow_frames: @suspect_slow_frames,
    suspect_fast_frames: @suspect_fast_frames,
    outvoted_flags: @outvoted_flags,
    gaps: @gaps,
    skipped_frames: @skipped_frames,
    has_ended: @has_ended,
    has_stopped: @has_stopped,
    has_restarted: @has_restarted,
  }
}

// The line's alarm, if any frame carried one. If it had both, this is the one that lost bits,
// unless only suspect lanes raised that, and a lane that isn't suspect raised the other.
pub fn Reading.alarm(self) -> Alarm? {
  claim (result is none) == (@fast_frames <= 0 and @slow_frames <= 0)
  claim (result == :too_slow)
    == (@slow_frames > 0
      and (@fast_frames <= 0
        or (@fast_frames == @suspect_fast_frames and @slow_frames > @suspect_slow_frames)))

  if @slow_frames <= 0 {
    return if @fast_frames > 0 { :too_fast } else { none }
  }

  is_outranked = @fast_frames == @suspect_fast_frames and @slow_frames > @suspect_slow_frames
  if @fast_frames > 0 and not is_outranked { :too_fast } else { :too_slow }
}

// Whether the line shows an alarm that only damaged lanes raised, so that it may be the link's
// fault.
pub fn Reading.is_alarm_doubtful(self) -> Bool {
  claim result
    == if @alarm() == :too_fast {
      @damaged_fast_frames == @fast_frames
    } else {
      @slow_frames > 0 and @damaged_slow_frames == @slow_frames
    }

  alarm = @alarm() else return false
  match alarm {
    :too_slow => @damaged_slow_frames == @slow_frames
    :too_fast => @damaged_fast_frames == @fast_frames
  }
}

// How much faster than nominal the line ran, in parts per million.
pub fn Reading.offset_ppm(self) -> F64? {
  claim (result is none) == (@frames == 0 or @has_restarted or @fast_frames > @suspect_fast_frames)

  // A clock with this offset sends the measured number of bits in a frame.
  claim if result is some(ppm) and @bits_per_frame() is some(mean) and 0.0 <= mean <= 240.0 {
    (238.5 * (1.0 + ppm / 1e6) - mean).abs() <= 1e-9
  }

  nominal = F64(stuffed_size + full_size) / 2.0
  measured = try @bits_per_frame()
  (measured - nominal) / nominal * 1e6
}

// The line's rate, given the link's. The link is the only clock that the receiver has.
pub fn Reading.bits_per_second(self, link_bits_per_second: F64) -> F64? {
  claim identical(result, @bits_per_frame().map(mean => mean * link_bits_per_second / 1152.0))

  measured = try @bits_per_frame()
  measured * link_bits_per_second / F64(frame_bits)
}

// Returns none before the first frame, and after an overflow, since nobody counts dropped bits. An
// alarm that the link may have faked isn't taken for an overflow. It's also none after a restart,
// since each end empties the line's buffer in a frame that isn't counted.
pub fn Reading.bits_per_frame(self) -> F64? {
  claim (result is none) == (@frames == 0 or @has_restarted or @fast_frames > @suspect_fast_frames)
  claim if result is some(mean) { identical(mean, F64(@bits) / F64(@frames)) }

  if @frames == 0 or @has_restarted or @fast_frames > @suspect_fast_frames { return none }
  F64(@bits) / F64(@frames)
}

// An end says nothing about the line's clock. A suspect lane that's read as partial could have had
// any size.
inline fn counts_toward_rate(state: LineState, condition: Condition) -> Bool {
  match state {
    :good | :too_fast => true
    :too_slow => condition != :suspect
    :ended => false
  }
}

internal inline fn Reading.record(
  edit self,
  load: Load,
  outvoted_flags: Int,
  condition: Condition,
) {
  claim (@slow_frames + @fast_frames > old @slow_frames + old @fast_frames) == load.has_alarm
  claim {
    earlier = (old self).tally()
    checked = if condition == :intact {
      earlier
    } else {
      earlier.after_damage(load.size, load.has_alarm)
    }

    @tally() == checked.after_lane(load.size, load.has_alarm, outvoted_flags, condition == :suspect)
  }

  state = load.state()
  @has_ended = state == :ended
  add_to(edit @outvoted_flags, outvoted_flags)
  match state {
    :good => {}
    :too_slow => add_to(edit @slow_frames, 1)
    :too_fast => add_to(edit @fast_frames, 1)
    :ended => if @frames > 0 and condition != :suspect { @has_stopped = true }
  }

  if counts_toward_rate(state, condition) { @count_frame(load.size) }
  if condition != :intact { @count_damage(state, condition == :suspect) }
}

inline fn Reading.count_frame(edit self, size: LoadSize) {
  if @has_stopped { @has_restarted = true }
  add_to(edit @frames, 1)
  add_to(edit @bits, size)
  add_to(edit @stuffed_frames, Int(size < full_size))
}

inline fn Reading.count_damage(edit self, state: LineState, is_suspect: Bool) {
  add_to(edit @damaged_lanes, 1)
  match state {
    :too_slow => {
      add_to(edit @damaged_slow_frames, 1)
      add_to(edit @suspect_slow_frames, Int(is_suspect))
    }
    :too_fast => {
      add_to(edit @damaged_fast_frames, 1)
      add_to(edit @suspect_fast_frames, Int(is_suspect))
    }
    :good | :ended => {}
  }
}

internal inline fn Reading.record_gap(edit self) { add_to(edit @gaps, 1) }

internal inline fn Reading.record_jump(edit self, frames: i32, ends_a_hunt: Bool) {
  require frames != 0

  claim @tally() == (old self).tally().after_jump(frames, ends_a_hunt)

  if not ends_a_hunt { @record_gap() }  // A hunt counted its gap when it began.
  if frames > 0 { @skipped_frames = @skipped_frames.saturating_add(frames) }
}
