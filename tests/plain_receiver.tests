// Compares the receiver with a plain one, which reads the whole link one bit at a time. It shares
// no code with the package, or with the version in src/plain.stet that the proofs go by.

import clockmux { Bits, Reading, Receiver, Report }
import random { Rng }
import ./helpers { bools_of, bytes_of }
import ./plain_multiplexer { PlainLine, lane_check, number_and_check, plain_frame }

data PlainStream {
  bits: List<Bool> = [],
  reading: Reading = Reading {},
  reports: List<Report> = [],
}

data Heard {
  streams: List<PlainStream> = List.filled(4, PlainStream {}),
  is_hunting: Bool = false,
  held: List<Bool> = [],
  expected: Int = 0,
}

const sync = bools_of([0x1a, 0xcf, 0xfc, 0x1d])
const end_mark = [true, false, true, true, true]

fn mismatches_at(bits: [Bool], start: Size, pattern: [Bool]) -> Int {
  var count = 0
  for at, bit in pattern { count += Int(bits[start + at] != bit) }
  count
}

fn vote(copies: [Bool]) -> Bool { copies.count(bit => bit) >= 2 }

fn size_before_mark(payload: [Bool]) -> Size {
  for size in reverse 0..238 {
    if mismatches_at(payload, size, end_mark) <= 1 { return size }
  }

  0
}

// What a lane was read as, what its check covers, and the check that came with it.
data CheckedLane {
  size: Int,
  has_alarm: Bool,
  payload: List<Bool>,
  flags: List<Bool>,
  check: List<Bool>,
}

fn PlainStream.read_lane(edit self, lane: [Bool], check: [Bool], has_number: Bool) -> CheckedLane {
  var payload = List<Bool>(), flags = List.filled(3, List<Bool>())
  for place in 8..256 {
    if place % 64 < 3 { flags[place % 64].push(lane[place]) } else { payload.push(lane[place]) }
  }

  (is_stuffed, has_alarm, is_partial) = (vote(flags[0]), vote(flags[1]), vote(flags[2]))
  size = if is_partial { size_before_mark(payload + flags[0]) } else { 239 - Int(is_stuffed) }
  @bits.extend(payload[..size])

  // The part of a mark that's in the places of S is no disagreement.
  var sent_s = List.filled(3, size == 238)
  if is_partial {
    for at in 239..size + 5 {
      flags[0][at - 239] = not flags[0][at - 239]
      sent_s[at - 239] = true
    }
  }

  checked = CheckedLane { size, has_alarm, payload, flags: sent_s + [has_alarm, is_partial], check }
  if not has_number or lane_check(payload, checked.flags) != check {
    @reports.push(helpers.damage(size, at: @bits.size - size))
    @reading.damaged_lanes += 1
    if has_alarm and is_partial { @reading.damaged_slow_frames += 1 }
    if has_alarm and not is_partial { @reading.damaged_fast_frames += 1 }
  }

  @reading.outvoted_flags += flags.count(copies => copies.has(true) and copies.has(false))
  checked
}

fn measure(edit reading: Reading, lane: CheckedLane, is_suspect: Bool) {
  is_partial = lane.size < 238
  if lane.has_alarm and is_partial {
    reading.slow_frames += 1
    reading.suspect_slow_frames += Int(is_suspect)
  } else if lane.has_alarm {
    reading.fast_frames += 1
    reading.suspect_fast_frames += Int(is_suspect)
  }

  reading.has_ended = is_partial and not lane.has_alarm
  if is_partial and is_suspect { return }
  if not reading.has_ended {
    reading.frames += 1
    reading.bits += lane.size
    if lane.size < 239 { reading.stuffed_frames += 1 }
    reading.has_restarted = reading.has_stopped
  } else if reading.frames > 0 {
    reading.has_stopped = true
  }
}

// How many flips it takes to make these bits pass, or 2 if one isn't enough. It tries each.
fn flips_to_pass(take bits: List<Bool>, passes: fn([Bool]) -> Bool) -> Int {
  if passes(bits) { return 0 }
  for at in 0..bits.size {
    invert(edit bits, at)
    if passes(bits) { return 1 }
    invert(edit bits, at)
  }

  2
}

fn has_one_flip(frame: [Bool], lanes: [CheckedLane], outvoted_flags: Int) -> Bool {
  var flips = mismatches_at(frame, 0, sync) + outvoted_flags
  flips += flips_to_pass(frame[1024..1088], bits => number_and_check(number_in(bits)) == bits)
  for lane in lanes {
    if flips > 1 { return false }
    flips += flips_to_pass(lane.payload + lane.check, bits => {
      lane_check(bits[..239], lane.flags) == bits[239..]
    })
  }

  flips == 1
}

fn number_in(bits: [Bool]) -> Int { bytes_of(bits[..32]).load_le32(0) }

fn Heard.read_frame(edit self, frame: [Bool], ends_a_hunt: Bool) {
  number = number_in(frame[1024..])
  has_number = number_and_check(number) == frame[1024..1088]
  var jump = if has_number { (number - @expected).floor_mod(1 << 32) } else { 0 }
  if jump >= 1 << 31 { jump -= 1 << 32 }
  @expected += jump + 1
  if jump != 0 and not ends_a_hunt { @count_gap() }
  earlier = @streams.map(stream => stream.reading)
  var lanes = List<CheckedLane>(), outvoted_flags = 0
  for line in 0..4 {
    edit stream = @streams[line]
    if jump != 0 {
      stream.reports.push(helpers.jump(jump, at: stream.bits.size))
    }

    stream.reading.skipped_frames += max(jump, 0)
    lane = List.filled_by(256, place => frame[4 * place + line])
    lanes.push(stream.read_lane(lane, frame[1088 + 16 * line..][..16], has_number))
    outvoted_flags += stream.reading.outvoted_flags - earlier[line].outvoted_flags
  }

  for line in 0..4 {
    edit reading = @streams[line].reading
    is_damaged = reading.damaged_lanes > earlier[line].damaged_lanes
    is_suspect = is_damaged and not has_one_flip(frame, lanes, outvoted_flags)
    measure(edit reading, lanes[line], is_suspect)
  }
}

fn Heard.count_gap(edit self) {
  for edit stream in @streams { stream.reading.gaps += 1 }
}

fn plain_receive(link: [Bool]) -> Heard {
  var heard = Heard {}, at = 0, hunt_end = -1
  while link.size - at >= if heard.is_hunting { 1184 } else { 32 } {
    if heard.is_hunting {
      heard.is_hunting = link[at..at + 32] != sync or link[at + 1152..at + 1184] != sync
      if heard.is_hunting { at += 1 } else { hunt_end = at }
    } else if mismatches_at(link, at, sync) > 3 {
      heard.is_hunting = true
      heard.count_gap()
    } else if link.size - at < 1184 {
      break
    } else {
      if mismatches_at(link, at + 1152, sync) <= 3 { heard.read_frame(link[at..], at == hunt_end) }
      at += 1152
    }
  }

  heard.held = link[at..]
  heard
}

fn Heard.finish(edit self) {
  held = replace(edit @held, [])
  if not replace(edit @is_hunting, false) {
    if held.size / 8 == 144 { @read_frame(held, false) } else if held.size > 0 { @count_gap() }
  }

  @expected = 0
}

fn noise(size: Size, edit rng: Rng) -> List<Bool> {
  chance = [0.0, 0.5, 0.5, 1.0][rng.below(4)]
  List.filled_by(size, _ => rng.chance(chance))
}

// Lanes of any size, but mostly near the sizes at which the layout changes.
fn any_frame(edit number: Int, edit rng: Rng) -> List<Bool> {
  var lines = List.filled(4, PlainLine {})
  for edit line in lines {
    size = if rng.chance(0.5) { 233 + rng.below(7) } else { rng.below(362) }
    line.feed(noise(size, edit rng))
    line.has_ended = rng.chance(0.3)
  }

  frame = plain_frame(edit lines, number)
  number += 1
  bools_of(frame)
}

type FrameFault =
  | intact
  | sync_flips
  | flag_flips
  | few_flips
  | any_flips
  | burst
  | lost_bits
  | added_bits
  | false_sync
  | near_jump
  | far_jump

type FrameFaults = List<FrameFault> where it.size <= 8

fn invert(edit frame: [Bool], at: Size) { frame[at] = not frame[at] }

fn faulty_frame(fault: FrameFault, edit number: Int, edit rng: Rng) -> List<Bool> {
  var frame = any_frame(edit number, edit rng)
  match fault {
    :intact => {}
    :sync_flips => for _ in 0..=rng.below(5) { invert(edit frame, rng.below(32)) }
    :flag_flips => for _ in 0..=rng.below(16) {
      invert(edit frame, 256 * (1 + rng.below(3)) + rng.below(12))
    }
    :few_flips => for _ in 0..=rng.below(2) { invert(edit frame, rng.below(1152)) }
    :any_flips => for _ in 0..=rng.below(100) { invert(edit frame, rng.below(1152)) }
    :burst => frame[rng.below(1121)..][..32].copy_from(noise(32, edit rng))
    :lost_bits => frame.truncate(rng.below(1152))
    :added_bits => frame.extend(noise(1 + rng.below(40), edit rng))
    :false_sync => frame.extend(noise(1 + rng.below(40), edit rng) + sync)
    :near_jump => number += rng.below(9) - 4
    :far_jump => number += (1 << 31) + rng.below(3) - 1
  }

  frame
}

fn Heard.agrees_with(
  self,
  receiver: Receiver,
  streams: [Bits; 4],
  reports: [List<Report>; 4],
) -> Bool {
  receiver.is_hunting() == @is_hunting and every line, stream in @streams {
    receiver.reading(line) == stream.reading
      and reports[line] == stream.reports
      and bools_of(streams[line].to_bytes())[..streams[line].size] == stream.bits
  }
}

test "the receiver hears what the plain one does, in any chunks" (faults: FrameFaults, seed: u32) {
  var rng = random.new(seed), bools = List<Bool>(), number = 0
  for fault in faults {
    bools.extend(faulty_frame(fault, edit number, edit rng))
    for _ in 0..rng.below(3) { bools.extend(any_frame(edit number, edit rng)) }
  }

  link = bytes_of(bools)
  var receiver = Receiver(), streams = [Bits(); 4], reports = [List<Report>(); 4], done = 0
  while done < link.size {
    chunk = link[done..].first_items(rng.below(if rng.chance(0.7) { 4 } else { 400 }))
    for line, stream in receiver.receive(chunk) {
      streams[line].extend(stream.bits)
      reports[line].extend(stream.reports)
    }

    done += chunk.size
  }

  var heard = plain_receive(bools_of(link))
  expect heard.agrees_with(receiver, streams, reports)

  heard.finish()
  for line, stream in receiver.finish() {
    streams[line].extend(stream.bits)
    reports[line].extend(stream.reports)
  }

  expect heard.agrees_with(receiver, streams, reports)
}
