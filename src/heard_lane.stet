// Reads the four lanes of a frame that has arrived, and checks them.

import ./bits { Block, bits_in, bits_of, is_zero_from }
import ./checks { crc16_of_each }
import ./frame { Frame, Line, line_count, split }
import ./lane {
  Lane, Load, checked_block, checking_is_plain, load_of, outvoted_flags, unpack, unpacking_is_plain,
}
import ./plain { Cargo, Crc, cargo_in, check_in, checked_bits, disputes_in, lane_of }
import ./trailer { lane_check_of }

pub data HeardLane {
  rows: Lane,
  load: Load,

  // The bits in which its check differs from the one that's due.
  mismatch: u16 = 0,

  // Whether it fails its check, or its frame's number does.
  is_damaged: Bool = false,
}

pub inline fn HeardLane.bits(self) -> Block { unpack(@rows, @load.size) }

pub inline fn HeardLane.outvoted_count(self) -> Int { outvoted_flags(@rows, @load.size) }

// Whether this is what the plain version reads from a line's lane of the frame.
pub spec fn HeardLane.is_read_from(self, heard: Frame, line: Line) -> Bool {
  places = lane_of(bits_in(heard), line)
  (message, check) = (checked_bits(places), check_in(bits_in(heard), line))
  cargo_in(places) == Cargo { bits: bits_of(@bits(), @load.size), has_alarm: @load.has_alarm }
    and is_zero_from(@bits(), @load.size)
    and @outvoted_count() == disputes_in(places)
    and u32(@mismatch) << 16 == Crc.crc16.mismatch(message, check)
    and @is_damaged == plain.is_damaged(bits_in(heard), line)
}

pub inline fn read_lanes(heard: Frame, has_number: Bool) -> [HeardLane; line_count] {
  proved require has_number == (plain.number_in(bits_in(heard)) is not none)

  claim every line in 0..line_count { result[line].is_read_from(heard, line) }

  var lanes = [HeardLane { rows: [0; 4], load: Load { size: 0, has_alarm: false } }; line_count]
  var checked = [[u64(0); 4]; line_count]
  for line, rows in split(heard) { lanes[line] = HeardLane { rows, load: load_of(rows) } }
  for line, lane in lanes { checked[line] = checked_block(lane.rows, lane.load) }

  // The four checks are worked out together, in one vector.
  due_checks = crc16_of_each(checked)
  for line, due in due_checks {
    lanes[line].mismatch = due ^ lane_check_of(heard, line)
    lanes[line].is_damaged = not has_number or lanes[line].mismatch != 0
  }

  prove every line, lane in lanes { lane.is_read_from(heard, line) } by {
    reading_a_lane_is_plain(heard, line, lane, due_checks[line])
  }

  lanes
}

proof fn reading_a_lane_is_plain(heard: Frame, line: Line, lane: HeardLane, due: u16) {
  require lane.rows == split(heard)[line] and lane.load == load_of(lane.rows)
  require u32(due) << 16
    == Crc.crc16.register(bits_of(checked_block(lane.rows, lane.load), 256), 256)
  require lane.mismatch == due ^ lane_check_of(heard, line)
  require lane.is_damaged == (plain.number_in(bits_in(heard)) is none or lane.mismatch != 0)

  claim lane.is_read_from(heard, line)

  frame.splitting_finds_a_lane(heard, line)
  unpacking_is_plain(lane.rows)
  checking_is_plain(lane.rows, lane.load, bits_of(lane.rows, 256))
  trailer.a_lane_check_is_plain(heard, line, due)
  trailer.a_lanes_mismatch_is_plain(heard, line, due)
}
