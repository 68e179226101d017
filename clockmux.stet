// Carries four bit streams with slightly different clocks on one link, by bit stuffing.

pub module

import ./src/bits

pub type Bits = bits.Bits
