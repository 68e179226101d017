// Gathers the laws, so that they're proved. Users can't import this file.
//
// Each file in src/laws/ has its laws first, and then what only they need. The code that drives the
// real multiplexer and receiver for them is in src/rigging/.

// A claim says nothing about a call that panics.
must only panic explicitly

import ./src/laws/chunks
import ./src/laws/clocks
import ./src/laws/false_alarms
import ./src/laws/flips
import ./src/laws/gaps
import ./src/laws/offsets
import ./src/laws/rates
import ./src/laws/reports
import ./src/laws/streams
import ./src/laws/suspects
import ./src/laws/votes
