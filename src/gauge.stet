// The level of a line's buffer, and all that is decided from it: when to stuff, when to drop bits
// and when to raise the alarm.

import ./lane { Load, full_size, stuffed_size }

// How far a line can be ahead of or behind a steady clock within the tolerance, with no alarm.
const jitter_bits = 16

// The level that stuffing steers a buffer toward, as measured just after a frame. Stuffing follows
// a line that stays at one extreme of its jitter, so the reserve has to cover a swing to the other.
pub const reserve_bits = 2 * jitter_bits
pub const buffer_bits = full_size + 2 * reserve_bits

pub type Level = Int where 0 <= it <= buffer_bits

pub type Gauge {
  pub readonly level: Level = 0,
  pub readonly has_overflowed: Bool = false,
  pub readonly has_ended: Bool = false,
  pub readonly has_sent_end: Bool = false,
}
  // So an overflow is always reported in a full lane, which tells it from a line that's too slow.
  claim if @has_overflowed { @level == buffer_bits }
  claim if @has_sent_end { @has_ended and @level == 0 }

pub fn Gauge.new() -> Gauge { Gauge {} }

// Counts bits that have arrived, and returns how many of them fit. The rest are dropped.
pub inline fn Gauge.admit(edit self, count: Size) -> Level {
  claim result <= count and @level == old @level + result
  claim @has_overflowed == (old @has_overflowed or result < count)

  admitted = min(count, buffer_bits - @level)
  @level += admitted
  if admitted < count { @has_overflowed = true }
  if count > 0 { (@has_ended, @has_sent_end) = (false, false) }
  admitted
}

// Notes that no more bits are expected, so that running dry isn't a fault.
pub fn Gauge.end(edit self) {
  claim @level == old @level and @has_overflowed == old @has_overflowed

  @has_ended = true
}

// Decides what the next frame carries, and counts those bits as sent.
pub inline fn Gauge.release(edit self) -> Load {
  claim @level == old @level - result.size and @level <= 2 * reserve_bits
  claim if old @has_overflowed { result.has_alarm and result.size == full_size }
  claim if result.size < stuffed_size { @level == 0 and result.has_alarm != @has_ended }

  uses_slot = @level >= full_size + reserve_bits
  size = min(stuffed_size + Int(uses_slot), @level)
  has_alarm = @has_overflowed or (size < stuffed_size and not @has_ended)
  @level -= size
  @has_overflowed = false
  load = Load { size, has_alarm }
  if load.is_an_end() { @has_sent_end = true }
  load
}
