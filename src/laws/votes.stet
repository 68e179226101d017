// The vote on a lane's flags. Unlike the laws in flips.stet, this one lets the lane's other bits be
// anything.

import ../bits { Block }
import ../lane {
  Lane, Load, flag_mask, flags_for, load_of, pack, stuff_flag, stuffed_size, voted_flags,
}

pub proof fn one_flipped_flag_changes_nothing(load: Load, block: Block, received: Lane) {
  require has_one_flip_per_flag(pack(load, block), received)

  // The three longest partial lanes have some of their end mark in the places of S.
  claim 235 <= load.size <= 237 or voted_flags(received) == flags_for(load)
  claim (voted_flags(received) & ~stuff_flag) == (flags_for(load) & ~stuff_flag)
  claim (load_of(received).size < stuffed_size) == (load.size < stuffed_size)
  claim load_of(received).has_alarm == load.has_alarm

  // The size of a partial lane is given by its end mark, which flips.stet covers.
  claim if load.size >= stuffed_size { load_of(received) == load }
}

// Whether no flag differs in more than one of its three copies.
spec fn has_one_flip_per_flag(sent: Lane, received: Lane) -> Bool {
  first = (sent[1] ^ received[1]) & flag_mask
  second = (sent[2] ^ received[2]) & flag_mask
  third = (sent[3] ^ received[3]) & flag_mask
  (first & second) == 0 and (first & third) == 0 and (second & third) == 0
}
