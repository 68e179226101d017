// Tells a frame with one flipped bit from one with worse damage. One flip can't fake an alarm.
//
// A check's mismatch is the bits in which it differs from the one that's due. A CRC is linear, so
// each flip makes the same mismatch whatever was sent.

part lone_flip_lemmas

import ./aligner
import ./bits { Block, bits_in }
import ./checks { crc16_of_each, crc32 }
import ./frame { Frame, Line, line_count, sync_word }
import ./heard_lane { HeardLane }
import ./lane { full_size }
import ./plain { Crc, has_several_flips, lane_flips, number_flips }
import ./trailer { number_mismatch_of }

// The mismatch from a flip in each bit of a number, and of a lane's payload. The flags that a check
// covers are left out, since it takes two flips to change one.
const number_mismatches = List.filled_by(32, bit => crc32(u32(1) << (31 - bit)) ^ crc32(0))
const payload_mismatches = List.filled_by(full_size, mismatch_from_payload_bit)

fn mismatch_from_payload_bit(bit: Int) -> u16 {
  require 0 <= bit < full_size

  var blocks: [Block; 4] = [[0; 4]; 4]
  blocks[0][bit / 64] = u64(1) << (63 - bit % 64)
  due = crc16_of_each(blocks)
  due[0] ^ due[1]
}

// Whether it takes more than one flipped bit to account for a frame's sync word, flags and checks.
pub inline fn shows_several_flips(heard: Frame, lanes: [HeardLane; line_count]) -> Bool {
  proved require every line, lane in lanes { lane.is_read_from(heard, line) }

  claim result == has_several_flips(bits_in(heard))

  proof {
    aligner.the_sync_errors_are_plain(heard)
    the_numbers_flips_are_plain(heard)
  }

  prove every line, lane in lanes {
    lane.outvoted_count() + flips_in_lane(lane.mismatch) == lane_flips(bits_in(heard), line)
  } by {
    a_lanes_flips_are_plain(heard, line, lane)
  }

  var flips = (heard.load_be32(0) ^ sync_word).count_ones()
  for lane in lanes { flips += lane.outvoted_count() }
  for lane in lanes {
    if flips > 1 { return true }  // This saves searching a table.
    flips += flips_in_lane(lane.mismatch)
  }

  flips + flips_in_number(number_mismatch_of(heard)) > 1
}

// These two return 2 for any damage that takes more than one flip.
fn flips_in_lane(mismatch: u16) -> Int {
  claim result == Crc.crc16.flips_for(u32(mismatch) << 16)

  proof the_tables_are_plain()
  if mismatch == 0 { return 0 }
  if mismatch.count_ones() == 1 or payload_mismatches.has(mismatch) { 1 } else { 2 }
}

fn flips_in_number(mismatch: u32) -> Int {
  claim result == Crc.crc32.flips_for(mismatch)

  proof the_tables_are_plain()
  if mismatch == 0 { return 0 }
  if mismatch.count_ones() == 1 or number_mismatches.has(mismatch) { 1 } else { 2 }
}
