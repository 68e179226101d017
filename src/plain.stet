// The frame's format and both of its ends, a bit at a time. Nothing here runs: the real code claims
// to do the same. It shares no function or constant with that code, so a slip there can't move it.

part plain_checks, plain_crc_lemmas, plain_damage, plain_delivery, plain_detection, plain_lemmas
part plain_lone_flip

type Line = Int where 0 <= it < 4
pub type Place = Int where 0 <= it < 256
pub type PayloadBit = Int where 0 <= it < 242

// What one frame carries for one line.
pub spec data Cargo { bits: List<Bool>, has_alarm: Bool }

pub spec fn sync_bit(at: Int) -> Bool {
  0 <= at < 32 and ((u32(0x1acf_fc1d) >> (31 - at)) & 1) == 1
}

// A line's 256 bits of a frame.
pub spec fn lane_of(frame: [Bool], line: Line) -> [Bool] {
  opaque

  require frame.size == 1152

  claim result.size == 256
  claim every place in 0..256 { result[place] == frame[4 * place + line] }

  range_list(0, 256).map(place => frame.get(4 * place + line) else false)
}

// The data, then 10111 if the lane is partial, and then zeros.
pub spec fn Cargo.payload_bit(self, at: Int) -> Bool {
  @bits.get(at) else (@bits.size < 238 and at - @bits.size is 0 | 2 | 3 | 4)
}

// The flags S, A and P are numbered 0, 1 and 2.
pub spec fn Cargo.flag_bit(self, row: Int, flag: Int) -> Bool {
  is_partial = @bits.size < 238
  match flag {
    0 => if is_partial { @payload_bit(238 + row) } else { @bits.size == 238 }
    1 => @has_alarm
    else => is_partial
  }
}

pub spec fn Cargo.lane_bit(self, line: Int, place: Int) -> Bool {
  (row, column) = (place / 64, place % 64)
  if place < 8 { return sync_bit(4 * place + line) }
  if column < 3 { @flag_bit(row, column) } else { @payload_bit(place - 8 - 3 * row) }
}

pub spec fn Cargo.lane(self, line: Int) -> [Bool] {
  opaque

  claim result.size == 256
  claim every place in 0..256 { result[place] == @lane_bit(line, place) }

  range_list(0, 256).map(place => @lane_bit(line, place))
}

// Where a lane has each bit of its payload. The last three are the places of S.
pub spec fn place_of(bit: PayloadBit) -> Place {
  match bit {
    0..=55 => bit + 8
    56..=116 => bit + 11
    117..=177 => bit + 14
    178..=238 => bit + 17
    else => 64 * (bit - 238)
  }
}

pub spec fn vote(lane: [Bool], flag: Int) -> Bool {
  require lane.size == 256 and 0 <= flag < 3

  Int(lane[64 + flag]) + Int(lane[128 + flag]) + Int(lane[192 + flag]) >= 2
}

// Whether the payload has 10111 from `at` on, with at most one bit wrong.
pub spec fn spells_mark(lane: [Bool], at: Int) -> Bool {
  opaque

  require lane.size == 256 and 0 <= at < 238

  wrong = Int(not lane[place_of(at)])
    + Int(lane[place_of(at + 1)])
    + Int(not lane[place_of(at + 2)])
    + Int(not lane[place_of(at + 3)])
    + Int(not lane[place_of(at + 4)])
  wrong <= 1
}

// Where the last mark starts, up to `at`, or 0 if there's none.
pub spec fn last_mark(lane: [Bool], at: Int) -> Int {
  require lane.size == 256 and 0 <= at < 238

  claim 0 <= result <= at and (result == 0 or spells_mark(lane, result))
  claim every later in result + 1..=at { not spells_mark(lane, later) }

  if at == 0 or spells_mark(lane, at) { at } else { last_mark(lane, at - 1) }
}

pub spec fn size_in(lane: [Bool]) -> Int {
  require lane.size == 256

  if vote(lane, 2) { last_mark(lane, 237) } else if vote(lane, 0) { 238 } else { 239 }
}

pub spec fn cargo_in(lane: [Bool]) -> Cargo {
  opaque

  require lane.size == 256

  claim result.bits.size == size_in(lane) and result.has_alarm == vote(lane, 1)
  claim every at in 0..size_in(lane) { result.bits[at] == lane[place_of(at)] }

  payload = lane[8..64] + lane[67..128] + lane[131..192] + lane[195..]
  Cargo { bits: payload[..size_in(lane)], has_alarm: vote(lane, 1) }
}

// How many copies of a flag aren't as this cargo would have them.
spec fn wrong_copies(lane: [Bool], cargo: Cargo, flag: Int) -> Int {
  require lane.size == 256 and 0 <= flag < 3

  Int(lane[64 + flag] != cargo.flag_bit(1, flag))
    + Int(lane[128 + flag] != cargo.flag_bit(2, flag))
    + Int(lane[192 + flag] != cargo.flag_bit(3, flag))
}

pub spec fn is_disputed(lane: [Bool], cargo: Cargo, flag: Int) -> Bool {
  require lane.size == 256 and 0 <= flag < 3

  0 < wrong_copies(lane, cargo, flag) < 3
}

pub spec fn disputes_in(lane: [Bool]) -> Int {
  opaque

  require lane.size == 256

  cargo = cargo_in(lane)
  Int(is_disputed(lane, cargo, 0))
    + Int(is_disputed(lane, cargo, 1))
    + Int(is_disputed(lane, cargo, 2))
}

// One line at the sending end.
pub spec data Queue {
  bits: List<Bool> = [],
  has_overflowed: Bool = false,
  has_ended: Bool = false,
  has_sent_end: Bool = false,
}

pub spec fn Queue.after_feeding(self, arrived: [Bool]) -> Queue {
  all = @bits + arrived
  Queue {
    bits: all[..min(all.size, 303)],
    has_overflowed: @has_overflowed or all.size > 303,
    has_ended: @has_ended and arrived.size == 0,
    has_sent_end: @has_sent_end and arrived.size == 0,
  }
}

pub spec fn Queue.next_cargo(self) -> Cargo {
  size = if @bits.size >= 239 + 32 { 239 } else { min(@bits.size, 238) }
  Cargo { bits: @bits[..size], has_alarm: @has_overflowed or (size < 238 and not @has_ended) }
}

pub spec fn Queue.after_sending(self) -> Queue {
  cargo = @next_cargo()
  Queue {
    bits: @bits[cargo.bits.size..],
    has_ended: @has_ended,
    has_sent_end: @has_sent_end or (cargo.bits.size < 238 and not cargo.has_alarm),
  }
}

// A simulated line, and the queue that it feeds. Its phase is in two-millionths of a bit.
pub spec data Talker {
  unsent: List<Bool>,
  offset_ppm: Int,
  phase: Int = 0,
  queue: Queue = Queue {},
}

pub spec fn Talker.after_feeding(self, due: Int) -> Talker {
  count = min(max(due, 0), @unsent.size)
  queue = @queue.after_feeding(@unsent[..count])
  Talker {
    ..self,
    unsent: @unsent[count..],
    queue: Queue { ..queue, has_ended: queue.has_ended or count == @unsent.size },
  }
}

// In a frame's time, a clock sends 238.5 * (1 + offset_ppm / 1,000,000) bits.
pub spec fn Talker.after_tick(self) -> Talker {
  elapsed = @phase + 477 * (1_000_000 + @offset_ppm)
  Talker { ..self, phase: elapsed % 2_000_000 }.after_feeding(elapsed / 2_000_000)
}

// What a `Reading` holds, with no limit on its numbers.
pub spec data Tally {
  frames: Int = 0,
  bits: Int = 0,
  stuffed_frames: Int = 0,
  slow_frames: Int = 0,
  fast_frames: Int = 0,
  damaged_lanes: Int = 0,
  damaged_slow_frames: Int = 0,
  damaged_fast_frames: Int = 0,
  suspect_slow_frames: Int = 0,
  suspect_fast_frames: Int = 0,
  outvoted_flags: Int = 0,
  gaps: Int = 0,
  skipped_frames: Int = 0,
  has_ended: Bool = false,
  has_stopped: Bool = false,
  has_restarted: Bool = false,
}

pub spec fn Tally.after_lane(
  self,
  size: Int,
  has_alarm: Bool,
  outvoted_flags: Int,
  is_suspect: Bool,
) -> Tally {
  is_an_end = size < 238 and not has_alarm
  is_counted = size >= 238 or (has_alarm and not is_suspect)
  Tally {
    ..self,
    frames: @frames + Int(is_counted),
    bits: @bits + if is_counted { size } else { 0 },
    stuffed_frames: @stuffed_frames + Int(is_counted and size < 239),
    slow_frames: @slow_frames + Int(has_alarm and size < 238),
    fast_frames: @fast_frames + Int(has_alarm and size >= 238),
    suspect_slow_frames: @suspect_slow_frames + Int(is_suspect and has_alarm and size < 238),
    suspect_fast_frames: @suspect_fast_frames + Int(is_suspect and has_alarm and size >= 238),
    outvoted_flags: @outvoted_flags + outvoted_flags,
    has_ended: is_an_end,
    has_stopped: @has_stopped or (@frames > 0 and is_an_end and not is_suspect),
    has_restarted: @has_restarted or (@has_stopped and is_counted),
  }
}

// A lane that arrives just as it was sent.
pub spec fn Tally.after_cargo(self, cargo: Cargo) -> Tally {
  @after_lane(cargo.bits.size, cargo.has_alarm, 0, false)
}

pub spec fn Tally.after_damage(self, size: Int, has_alarm: Bool) -> Tally {
  Tally {
    ..self,
    damaged_lanes: @damaged_lanes + 1,
    damaged_slow_frames: @damaged_slow_frames + Int(has_alarm and size < 238),
    damaged_fast_frames: @damaged_fast_frames + Int(has_alarm and size >= 238),
  }
}

// A jump of 0 is none.
pub spec fn Tally.after_jump(self, frames: Int, ends_a_hunt: Bool) -> Tally {
  Tally {
    ..self,
    gaps: @gaps + Int(frames != 0 and not ends_a_hunt),
    skipped_frames: if frames > 0 {
      min(@skipped_frames + frames, 0x7fff_ffff_ffff_ffff)
    } else {
      @skipped_frames
    },
  }
}

// What a `Report` says. Its size is in frames for a jump, and in bits for a damaged lane.
pub spec data Notice { is_jump: Bool, position: Int, size: Int }

// How many of the 32 bits from `start` on differ from the sync word.
pub spec fn sync_errors(link: [Bool], start: Int) -> Int {
  opaque

  range_list(0, 32).count(at => link.get(start + at) != sync_bit(at))
}

pub spec fn bits_needed(link: [Bool], is_hunting: Bool) -> Int {
  if is_hunting or sync_errors(link, 0) <= 3 { 1152 + 32 } else { 32 }
}

pub spec fn starts_a_frame(link: [Bool], is_hunting: Bool) -> Bool {
  if is_hunting {
    sync_errors(link, 0) == 0 and sync_errors(link, 1152) == 0
  } else {
    sync_errors(link, 0) <= 3 and sync_errors(link, 1152) <= 3
  }
}

// A whole receiver, which only keeps what it hears of one line.
pub spec data Listener {
  line: Line,
  unread: List<Bool> = [],
  is_hunting: Bool = false,
  expected_number: u32 = 0,
  position: Int = 0,
  bits: List<Bool> = [],
  notices: List<Notice> = [],
  tally: Tally = Tally {},
}

pub spec fn Listener.without_notices(self) -> Listener { Listener { ..self, notices: [] } }

pub spec fn Listener.can_step(self) -> Bool { @unread.size >= bits_needed(@unread, @is_hunting) }

pub spec fn Listener.after_jump(self, frames: Int) -> Listener {
  notice = Notice { is_jump: true, position: @position, size: frames }
  Listener {
    ..self,
    notices: if frames == 0 { @notices } else { @notices + [notice] },
    tally: @tally.after_jump(frames, @is_hunting),
  }
}

pub spec fn Listener.after_lane(
  self,
  cargo: Cargo,
  disputes: Int,
  has_damage: Bool,
  is_suspect: Bool,
) -> Listener {
  size = cargo.bits.size
  notice = Notice { is_jump: false, position: @position, size }
  tally = if has_damage { @tally.after_damage(size, cargo.has_alarm) } else { @tally }
  Listener {
    ..self,
    position: @position + size,
    bits: @bits + cargo.bits,
    notices: if has_damage { @notices + [notice] } else { @notices },
    tally: tally.after_lane(size, cargo.has_alarm, disputes, is_suspect),
  }
}

pub spec fn Listener.after_its_lane(self, frame: [Bool]) -> Listener {
  require frame.size == 1152

  lane = lane_of(frame, @line)
  @after_lane(
    cargo_in(lane),
    disputes_in(lane),
    is_damaged(frame, @line),
    has_suspect_lane(frame, @line),
  )
}

pub spec fn Listener.after_frame(self) -> Listener {
  require @unread.size >= 1152

  frame = @unread[..1152]
  number = number_in(frame) else @expected_number
  heard = @after_jump(jump_between(@expected_number, number)).after_its_lane(frame)
  Listener { ..heard, unread: @unread[1152..], is_hunting: false, expected_number: number +% 1 }
}

pub spec fn Listener.after_step(self) -> Listener {
  require @can_step()

  if starts_a_frame(@unread, @is_hunting) {
    @after_frame()
  } else if @is_hunting {
    Listener { ..self, unread: @unread[1..] }
  } else if sync_errors(@unread, 0) <= 3 {
    // The frame is dropped, and the next step finds the bad word that follows it.
    Listener { ..self, unread: @unread[1152..] }
  } else {
    Listener { ..self, is_hunting: true, tally: Tally { ..@tally, gaps: @tally.gaps + 1 } }
  }
}

pub spec fn Listener.caught_up(self) -> Listener {
  decreases 2 * @unread.size + Int(not @is_hunting)

  claim not result.can_step()

  if @can_step() { @after_step().caught_up() } else { self }
}

pub spec fn Listener.after_hearing(self, more: [Bool]) -> Listener {
  Listener { ..self, unread: @unread + more }.caught_up()
}

pub spec fn Listener.after_finishing(self) -> Listener {
  last = if @is_hunting or @unread.size == 0 {
    self
  } else if 1152 <= @unread.size < 1152 + 8 {
    @after_frame()
  } else {
    Listener { ..self, tally: Tally { ..@tally, gaps: @tally.gaps + 1 } }
  }

  Listener { line: @line, bits: last.bits, notices: last.notices, tally: last.tally }
}
