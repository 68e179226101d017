// The receiving end, which takes the link in chunks of any size and gives back the streams.

import ./aligner { Aligner, window_bytes }
import ./bits { Bits, bits_in }
import ./counts { add_to }
import ./frame { Frame, Line, frame_at, frame_bits, line_count, sync_bits }
import ./heard_lane { HeardLane, read_lanes }
import ./lone_flip { shows_several_flips }
import ./plain { Listener, Notice, Tally }
import ./reading { Condition, Reading }
import ./report { Damage, Jump, Report, notices_of }
import ./trailer { number_of }

// `receive_into` drops its reports after each piece of this size, so that a huge, damaged chunk
// doesn't pile them up.
const piece_bytes = 16_384

// The bits of a line that one chunk completed, all that has been measured about it so far, and the
// reports that came with those bits.
pub data Stream { bits: Bits, reading: Reading, reports: List<Report> = [] }

pub type Receiver {
  decoder: Decoder = Decoder {},

  // The bytes that earlier chunks left over, with room to add a window from the next one.
  held: [u8; 2 * window_bytes] = [0; 2 * window_bytes],
  held_size: HeldSize = 0,
}
  claim @held_size > 0 or @decoder.bit_offset == 0

  // It has done all that it can with the bytes that it holds.
  claim not @listener(0, []).can_step()

type Decoder {
  aligner: Aligner = Aligner(),
  readings: [Reading; line_count] = [Reading {}; line_count],
  expected_number: u32 = 0,

  // How many bits each line has delivered from this link.
  positions: [Int; line_count] = [0; line_count],

  // How many bits of the next byte are already done with.
  bit_offset: BitOffset = 0,
}

type BitOffset = Int where 0 <= it < 8
type HeldSize = Int where 0 <= it < window_bytes

// One line of the receiver as claims see it, given the bits that it has delivered.
internal spec fn Receiver.listener(self, line: Line, delivered: [Bool]) -> Listener {
  @decoder.listener(line, bits_in(@held[..@held_size])[@decoder.bit_offset..], delivered, [])
}

// The same, given its reports too.
internal spec fn Receiver.listener_with(
  self,
  line: Line,
  delivered: Bits,
  reports: [Report],
) -> Listener {
  Listener { ..@listener(line, delivered.list()), notices: notices_of(reports) }
}

spec fn Decoder.listener(
  self,
  line: Line,
  unread: [Bool],
  delivered: [Bool],
  notices: [Notice],
) -> Listener {
  Listener {
    line,
    unread,
    is_hunting: @aligner.is_hunting,
    expected_number: @expected_number,
    position: @positions[line],
    bits: delivered,
    notices,
    tally: @readings[line].tally(),
  }
}

// The same, from all four lines' outputs, with nothing left to read.
spec fn Decoder.listener_with(
  self,
  line: Line,
  streams: [Bits; line_count],
  reports: [List<Report>; line_count],
) -> Listener {
  @listener(line, [], streams[line].list(), notices_of(reports[line]))
}

pub fn Receiver.new() -> Receiver {
  claim every line in 0..line_count { result.listener(line, []) == Listener { line } }

  Receiver {}
}

// Takes the next bytes of the link, and returns what they complete of each line's stream. A frame
// is held until the sync word after it has passed, so the last one needs `finish`.
pub fn Receiver.receive(edit self, chunk: [u8]) -> [Stream; line_count] {
  claim terminates
  claim never panics except [counts.add_to]
  claim every line, stream in result {
    @listener_with(line, stream.bits, stream.reports)
      == (old self).listener(line, []).after_hearing(bits_in(chunk))
  }

  claim every line, stream in result { stream.reading == @reading(line) }

  var streams = [Bits(); line_count], reports = [List<Report>(); line_count]
  @receive_and_report(chunk, edit streams, edit reports)
  @with_readings(streams, reports)
}

// Says that no more of the link is coming, and returns what its last frame carried. If the link
// stops anywhere but at the end of a frame, what's held is dropped and counts as a gap. The
// receiver then listens as a new one does, but keeps its readings.
pub fn Receiver.finish(edit self) -> [Stream; line_count] {
  claim terminates
  claim never panics except [counts.add_to]
  claim every line, stream in result {
    @listener_with(line, stream.bits, stream.reports)
      == (old self).listener(line, []).after_finishing()
  }

  claim every line, stream in result { stream.reading == @reading(line) }

  var streams = [Bits(); line_count], reports = [List<Report>(); line_count]
  @finish_and_report(edit streams, edit reports)
  @with_readings(streams, reports)
}

fn Receiver.with_readings(
  self,
  take streams: [Bits; line_count],
  take reports: [List<Report>; line_count],
) -> [Stream; line_count] {
  claim every line, stream in result {
    stream.bits == (old streams)[line]
      and stream.reports == (old reports)[line]
      and stream.reading == @reading(line)
  }

  var received = [Stream { bits: Bits(), reading: Reading {} }; line_count]
  for line in 0..line_count {
    swap(edit received[line].bits, edit streams[line])
    swap(edit received[line].reports, edit reports[line])
    received[line].reading = @reading(line)
  }

  received
}

// What has been measured about a line since the start, or since `reset_readings`.
pub fn Receiver.reading(self, line: Line) -> Reading {
  claim result.tally() == @listener(line, []).tally

  @decoder.readings[line]
}

// Starts a new period of measurement, which also clears the alarms. A gap that's still open counts
// in the new period too, and a line that has ended stays so.
pub fn Receiver.reset_readings(edit self) {
  claim every line in 0..line_count {
    earlier = (old self).listener(line, [])
    tally = Tally { gaps: Int(earlier.is_hunting), has_ended: earlier.tally.has_ended }
    @listener(line, []) == Listener { ..earlier, tally }
  }

  gaps = Int(@is_hunting())
  for edit reading in @decoder.readings { reading = Reading { gaps, has_ended: reading.has_ended } }
}

// Whether the receiver has lost the frames, and hasn't found them again yet.
pub fn Receiver.is_hunting(self) -> Bool {
  claim result == @listener(0, []).is_hunting

  @decoder.aligner.is_hunting
}

// Like `receive`, but appends to the caller's streams, so that their memory can be reused. It
// gives no reports.
pub fn Receiver.receive_into(edit self, chunk: [u8], edit streams: [Bits; line_count]) {
  claim terminates
  claim never panics except [counts.add_to]
  claim every line in 0..line_count {
    @listener(line, streams[line].list())
      == (old self).listener(line, (old streams)[line].list())
        .after_hearing(bits_in(chunk))
        .without_notices()
  }

  if @hold_if_tiny(chunk) { return }  // Even making empty lists would cost more than this does.

  var done: Size = 0
  while done < chunk.size {
    invariant every line in 0..line_count {
      @listener(line, streams[line].list()).after_hearing(bits_in(chunk[done..])).without_notices()
        == (old self).listener(line, (old streams)[line].list())
          .after_hearing(bits_in(chunk))
          .without_notices()
    }

    size = min(chunk.size - done, piece_bytes)
    spec (piece, rest) = (bits_in(chunk[done..done + size]), bits_in(chunk[done + size..]))
    proof bits.bytes_split_as_their_bits_do(chunk[done..], size)
    prove every line in 0..line_count {
      listener = @listener(line, streams[line].list())
      listener.after_hearing(piece).without_notices().after_hearing(rest).without_notices()
        == listener.after_hearing(bits_in(chunk[done..])).without_notices()
    } by {
      plain.notices_can_be_dropped_at_a_cut(@listener(line, streams[line].list()), piece, rest)
    }

    var unwanted = [List<Report>(); line_count]
    @receive_and_report(chunk[done..done + size], edit streams, edit unwanted)
    done += size
  }
}

// Like `receive_into`, and also appends each line's reports to its list.
pub fn Receiver.receive_and_report(
  edit self,
  chunk: [u8],
  edit streams: [Bits; line_count],
  edit reports: [List<Report>; line_count],
) {
  claim terminates
  claim never panics except [counts.add_to]
  claim every line in 0..line_count {
    earlier = (old self).listener_with(line, (old streams)[line], (old reports)[line])
    @listener_with(line, streams[line], reports[line]) == earlier.after_hearing(bits_in(chunk))
  }

  if @hold_if_tiny(chunk) { return }

  // Only a frame that straddles two chunks is put together in the buffer.
  var start = 0
  if @held_size > 0 {
    added = min(chunk.size, window_bytes)
    size = @held_size + added
    @held[@held_size..size].copy_from(chunk[..added])
    used = @decoder.decode(@held[..size], edit streams, edit reports)

    // So far it has heard the bytes that were added to the buffer.
    proof {
      prove @held[..size][..@held_size] == (old @held)[..@held_size]
      prove @held[..size][@held_size..] == chunk[..added]
      bits.bytes_split_as_their_bits_do(@held[..size], @held_size)
    }

    prove every line in 0..line_count {
      @decoder.listener(
        line,
        bits_in(@held[used..size])[@decoder.bit_offset..],
        streams[line].list(),
        notices_of(reports[line]),
      )
        == (old self).listener_with(line, (old streams)[line], (old reports)[line])
          .after_hearing(bits_in(chunk[..added]))
    }

    if added == chunk.size {
      @held.copy_items(used, 0, size - used)
      @held_size = size - used
      return
    }

    start = used - @held_size

    // What's left in the buffer is also in the chunk, so it can go on from there.
    proof {
      prove @held[used..size] == chunk[start..][..added - start]
      bits.bytes_split_as_their_bits_do(chunk, added)
      bits.bytes_split_as_their_bits_do(chunk[start..], added - start)
    }

    prove every line in 0..line_count {
      @decoder.listener(
        line,
        bits_in(chunk[start..])[@decoder.bit_offset..],
        streams[line].list(),
        notices_of(reports[line]),
      ).caught_up()
        == (old self).listener_with(line, (old streams)[line], (old reports)[line])
          .after_hearing(bits_in(chunk))
    } by {
      earlier = (old self).listener_with(line, (old streams)[line], (old reports)[line])
      plain.a_cut_makes_no_difference(earlier, bits_in(chunk[..added]), bits_in(chunk[added..]))
    }
  }

  rest = chunk[start + @decoder.decode(chunk[start..], edit streams, edit reports)..]
  @held[..rest.size].copy_from(rest)
  @held_size = rest.size
  prove @held[..@held_size] == rest
  prove not @listener_with(0, streams[0], reports[0]).can_step()
}

// Entering the decoder costs more than a tiny chunk does. Until there may be a frame and the next
// sync word, only the first word needs a look, and only once. Returns whether it took the chunk.
inline fn Receiver.hold_if_tiny(edit self, chunk: [u8]) -> Bool {
  if @held_size + chunk.size >= (frame_bits + sync_bits) / 8 { return false }

  awaits_sync = 8 * @held_size - @decoder.bit_offset < sync_bits
  @held[@held_size..@held_size + chunk.size].copy_from(chunk)
  @held_size += chunk.size
  proof bits.bytes_split_as_their_bits_do(@held[..@held_size], old @held_size)
  if awaits_sync and @decoder.aligner.judge(@held[..@held_size], @decoder.bit_offset) is :lost {
    @decoder.count_gap()
  }

  true
}

// Like `finish`, but appends to the caller's streams. It gives no reports.
pub fn Receiver.finish_into(edit self, edit streams: [Bits; line_count]) {
  claim terminates
  claim never panics except [counts.add_to]
  claim every line in 0..line_count {
    @listener(line, streams[line].list())
      == (old self).listener(line, (old streams)[line].list()).after_finishing().without_notices()
  }

  var unwanted = [List<Report>(); line_count]
  @finish_and_report(edit streams, edit unwanted)
}

// Like `finish_into`, and also appends each line's reports to its list.
pub fn Receiver.finish_and_report(
  edit self,
  edit streams: [Bits; line_count],
  edit reports: [List<Report>; line_count],
) {
  claim terminates
  claim never panics except [counts.add_to]
  claim every line in 0..line_count {
    earlier = (old self).listener_with(line, (old streams)[line], (old reports)[line])
    @listener_with(line, streams[line], reports[line]) == earlier.after_finishing()
  }

  // A link that doesn't start on a byte has up to seven bits of padding after its last frame.
  held_bits = 8 * @held_size - @decoder.bit_offset
  if not @is_hunting() and held_bits > 0 {
    if frame_bits <= held_bits < frame_bits + 8 {
      @decoder.deliver(
        @held[..@held_size],
        @decoder.bit_offset,
        edit streams,
        edit reports,
        ends_a_hunt: false,
      )
    } else {
      @decoder.count_gap()
    }
  }

  self = Receiver { decoder: Decoder { readings: @decoder.readings } }
}

// Decodes as much of `bytes` as it can, and returns how many of them it has finished with.
simd fn Decoder.decode(
  edit self,
  bytes: [u8],
  edit streams: [Bits; line_count],
  edit reports: [List<Report>; line_count],
) -> Size {
  require not bytes.is_empty()

  spec link = bits_in(bytes)

  claim 0 <= bytes.size - result < window_bytes
  claim result < bytes.size or @bit_offset == 0
  claim every line in 0..line_count {
    @listener(
      line,
      bits_in(bytes[result..])[@bit_offset..],
      streams[line].list(),
      notices_of(reports[line]),
    )
      == (old self).listener(
        line,
        link[old @bit_offset..],
        (old streams)[line].list(),
        notices_of((old reports)[line]),
      ).caught_up()
  }

  var at: Size = @bit_offset
  loop {
    decreases 2 * (8 * bytes.size - at) + Int(not @aligner.is_hunting)
    invariant every line in 0..line_count {
      @listener(line, link[at..], streams[line].list(), notices_of(reports[line])).caught_up()
        == (old self).listener(
          line,
          link[old @bit_offset..],
          (old streams)[line].list(),
          notices_of((old reports)[line]),
        ).caught_up()
    }

    spec (earlier, unread, delivered, reported) = (self, link[at..], streams, reports)

    was_hunting = @aligner.is_hunting
    match @aligner.judge(bytes, at) {
      :frame => {
        @deliver(bytes, at, edit streams, edit reports, ends_a_hunt: was_hunting)
        at += frame_bits
      }
      :slipped => at += frame_bits  // The next pass finds the bad word, and counts the gap.
      :lost => @count_gap()
      :skip => at += 1
      :need_more => break
    }

    prove every line in 0..line_count {
      @listener(line, link[at..], streams[line].list(), notices_of(reports[line]))
        == earlier.listener(line, unread, delivered[line].list(), notices_of(reported[line]))
          .after_step()
    }
  }

  proof bits.bytes_split_as_their_bits_do(bytes, at / 8)
  @bit_offset = at % 8
  at / 8
}

// Hands out the frame that starts at bit `at`, and counts it in the readings.
inline fn Decoder.deliver(
  edit self,
  bytes: [u8],
  at: Size,
  edit streams: [Bits; line_count],
  edit reports: [List<Report>; line_count],
  ends_a_hunt: Bool,
) {
  require at + frame_bits <= 8 * bytes.size and not @aligner.is_hunting

  spec link = bits_in(bytes)

  claim @aligner == old @aligner and @bit_offset == old @bit_offset
  claim every line in 0..line_count {
    earlier = (old self).listener(
      line,
      link[at..],
      (old streams)[line].list(),
      notices_of((old reports)[line]),
    )
    @listener(line, link[at + frame_bits..], streams[line].list(), notices_of(reports[line]))
      == Listener { ..earlier, is_hunting: ends_a_hunt }.after_frame()
  }

  heard = frame_at(bytes, at)
  number = number_of(heard)
  prove bits_in(heard) == link[at..][..frame_bits]
  proof trailer.the_number_is_plain(heard)

  @follow_number(number, ends_a_hunt, edit reports)
  @deliver_lanes(heard, number is not none, edit streams, edit reports)
}

// Moves the expected number on past a frame, and reports a jump on every line if the frame has
// another. A damaged number is taken to be the expected one.
inline fn Decoder.follow_number(
  edit self,
  heard_number: u32?,
  ends_a_hunt: Bool,
  edit reports: [List<Report>; line_count],
) {
  claim @aligner == old @aligner and @bit_offset == old @bit_offset and @positions == old @positions
  claim @expected_number == (heard_number else old @expected_number) +% 1
  claim every line in 0..line_count {
    earlier = (old self).listener(line, [], [], notices_of((old reports)[line]))
    frames = plain.jump_between(old @expected_number, heard_number else old @expected_number)
    later = Listener { ..earlier, is_hunting: ends_a_hunt }.after_jump(frames)
    @readings[line].tally() == later.tally and notices_of(reports[line]) == later.notices
  }

  number = heard_number else @expected_number
  jump = i32.wrap(number -% @expected_number)
  prove jump == plain.jump_between(@expected_number, number)
  @expected_number = number +% 1
  if jump == 0 { return }

  for line in 0..line_count {
    @readings[line].record_jump(jump, ends_a_hunt)
    reports[line].push(:jump(Jump { position: @positions[line], frames: jump }))
  }
}

inline fn Decoder.deliver_lanes(
  edit self,
  heard: Frame,
  has_number: Bool,
  edit streams: [Bits; line_count],
  edit reports: [List<Report>; line_count],
) {
  spec frame = bits_in(heard)

  proved require has_number == (plain.number_in(frame) is not none)

  claim @aligner == old @aligner and @bit_offset == old @bit_offset
  claim every line in 0..line_count {
    @listener_with(line, streams, reports)
      == (old self).listener_with(line, old streams, old reports).after_its_lane(frame)
  }

  lanes = read_lanes(heard, has_number)
  condition_if_damaged = condition_of_damaged(heard, lanes)
  for line, lane in lanes {
    invariant every other in 0..line_count {
      earlier = (old self).listener_with(other, old streams, old reports)
      @listener_with(other, streams, reports)
        == if other < line { earlier.after_its_lane(frame) } else { earlier }
    }

    size = lane.load.size
    condition = if lane.is_damaged { condition_if_damaged } else { :intact }
    if lane.is_damaged {
      reports[line].push(:damage(Damage { position: @positions[line], bits: size }))
    }

    @readings[line].record(lane.load, lane.outvoted_count(), condition)
    streams[line].push_block(lane.bits(), size)
    add_to(edit @positions[line], size)
  }
}

// Whether a frame's damaged lanes are suspect. A filled lane with no alarm counts the same either
// way, so the flips are only looked for if some other lane is damaged.
inline fn condition_of_damaged(heard: Frame, lanes: [HeardLane; line_count]) -> Condition {
  matters = lanes.any(lane => lane.load.state() != :good and lane.is_damaged)
  if matters and shows_several_flips(heard, lanes) { :suspect } else { :damaged }
}

inline fn Decoder.count_gap(edit self) {
  for edit reading in @readings { reading.record_gap() }
}
