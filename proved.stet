// Laws about several calls. This file is only here for its proofs, and users can't import it.
// The laws here are about one lane or one gauge. Those in src/laws/ go from end to end.

// A claim says nothing about a call that panics.
must only panic explicitly

import ./src/bits { Block, bit_of }
import ./src/gauge { Gauge }
import ./src/lane {
  Lane, Load, differs_only_at, flag_mask, flags_for, load_of, pack, stuffed_size, unpack,
  voted_flags,
}
import ./src/laws/chunks
import ./src/laws/clocks
import ./src/laws/false_alarms
import ./src/laws/flips
import ./src/laws/gaps
import ./src/laws/offsets
import ./src/laws/rates
import ./src/laws/reports
import ./src/laws/streams
import ./src/laws/suspects
import ./src/plain { Place, place_of }

// Whether no flag differs in more than one of its three copies. The other bits can be anything.
spec fn has_one_flip_per_flag(sent: Lane, received: Lane) -> Bool {
  first = (sent[1] ^ received[1]) & flag_mask
  second = (sent[2] ^ received[2]) & flag_mask
  third = (sent[3] ^ received[3]) & flag_mask
  (first & second) == 0 and (first & third) == 0 and (second & third) == 0
}

pub proof fn one_flipped_flag_changes_nothing(load: Load, block: Block, received: Lane) {
  require has_one_flip_per_flag(pack(load, block), received)

  // The three longest partial lanes have some of their end mark in the places of S.
  claim 235 <= load.size <= 237 or voted_flags(received) == flags_for(load)
  claim (voted_flags(received) & ~lane.stuff_flag) == (flags_for(load) & ~lane.stuff_flag)
  claim (load_of(received).size < stuffed_size) == (load.size < stuffed_size)
  claim load_of(received).has_alarm == load.has_alarm

  // The size of a partial lane is given by its end mark, which the next law covers.
  claim if load.size >= stuffed_size { load_of(received) == load }
}

// This covers a lane of any size and contents. A line's length, alarm and rate all come from its
// loads.
pub proof fn one_flipped_bit_changes_no_load(load: Load, block: Block, received: Lane, at: Place) {
  require differs_only_at(pack(load, block), received, at)

  claim load_of(received) == load

  lane.the_load_survives(load, block, received, at)
}

// A lane gives back its data and then zeros. The only bit that can be wrong is the flipped one.
pub proof fn one_flipped_bit_changes_no_other(
  load: Load,
  block: Block,
  received: Lane,
  at: Place,
  bit: Place,
) {
  require differs_only_at(pack(load, block), received, at)
  require bit >= load.size or place_of(bit) != at

  claim bit_of(unpack(received, load.size), bit) == (bit < load.size and bit_of(block, bit))

  lane.unpacking_finds_each_bit(received, load.size, bit)
  if bit < load.size { lane.packing_places_each_bit(load, block, bit) }
}

// In these laws, `arrivals` has the number of bits that a line delivers during each frame. They
// state their limits as plain numbers, so that a slip in the code's constants can't move them.

// A clock within the tolerance delivers 238 or 239 bits a frame, in any pattern. The buffer may
// start with anything up to twice its reserve.
pub fn a_good_clock_never_slips(edit gauge: Gauge, arrivals: [Size]) -> Bool {
  require gauge.level <= 64
  require every count in arrivals { 238 <= count <= 239 }
  claim result and gauge.level <= 64

  for count in arrivals {
    if gauge.admit(count) < count { return false }
    load = gauge.release()
    if load.has_alarm or load.size < 238 { return false }
  }

  true
}

// Until a line raises its alarm, it's within 64 bits of some clock that's inside the tolerance. A
// clock outside it drifts further than that in the end.
pub fn a_bad_clock_raises_the_alarm(edit gauge: Gauge, arrivals: [Size]) -> Bool {
  require gauge.level <= 64 and not gauge.has_ended
  claim result or 238 * arrivals.size - 64 <= arrivals.sum() <= 239 * arrivals.size + 64

  for frames, count in arrivals {
    invariant gauge.level <= 64 and not gauge.has_ended
    invariant 238 * frames
      <= old gauge.level + arrivals[..frames].sum() - gauge.level
      <= 239 * frames

    _ = gauge.admit(count)
    if gauge.release().has_alarm { return true }
  }

  false
}
