// Laws about several calls. This file is only here for its proofs, and users can't import it.

import ./src/bits { Block }
import ./src/lane { Lane, Load, flag_mask, flags_for, load_of, pack, stuffed_size, voted_flags }

// Whether no flag differs in more than one of its three copies. The other bits can be anything.
spec fn has_one_flip_per_flag(sent: Lane, received: Lane) -> Bool {
  first = (sent[1] ^ received[1]) & flag_mask
  second = (sent[2] ^ received[2]) & flag_mask
  third = (sent[3] ^ received[3]) & flag_mask
  (first & second) == 0 and (first & third) == 0 and (second & third) == 0
}

pub proof fn one_flipped_flag_changes_nothing(load: Load, block: Block, received: Lane) {
  require has_one_flip_per_flag(pack(load, block), received)

  claim voted_flags(received) == flags_for(load)

  // The size of a partial lane is given by its end mark, which isn't voted on.
  claim if load.size >= stuffed_size { load_of(received) == load }
}
