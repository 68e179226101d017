// Carries four bit streams with slightly different clocks on one link, by bit stuffing.

pub module

must only panic explicitly

import ./src/bits
import ./src/frame
import ./src/gauge
import ./src/lane
import ./src/multiplexer
import ./src/reading
import ./src/receiver
import ./src/report
import ./src/simulation

pub type Level = gauge.Level

pub const line_count = frame.line_count
pub const frame_bytes = frame.frame_bytes

// How far a line's clock may be from nominal, measured against the link's, in parts per million.
pub const tolerance_ppm = 1_000_000 / (lane.stuffed_size + lane.full_size)

// Feed a line this many bits before the link starts, and it can jitter by 16 bits either way.
pub const reserve_bits = gauge.reserve_bits

pub type Bits = bits.Bits
pub type Line = frame.Line
pub type Frame = frame.Frame
pub type Multiplexer = multiplexer.Multiplexer
pub type Receiver = receiver.Receiver
pub type Stream = receiver.Stream
pub type Reading = reading.Reading
pub type Alarm = reading.Alarm
pub type Report = report.Report
pub type Jump = report.Jump
pub type Damage = report.Damage
pub type OffsetPpm = simulation.OffsetPpm
pub type Source = simulation.Source
pub type Simulation = simulation.Simulation
