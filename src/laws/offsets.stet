// What the receiver gets from a simulated clock, given its offset in parts per million. The other
// three sources can be anything.

import ../bits
import ../frame { Line, line_count }
import ../plain { Talker }
import ../reading { Reading }
import ../rigging/channel { Channel }
import ../rigging/far_end { FarEnd }
import ../simulation { OffsetPpm, Simulation, Source }

// The clock has a new offset in each frame, and is never over the tolerance.
pub fn a_good_or_slow_clock_loses_nothing(
  sources: [Source; line_count],
  line: Line,
  offsets: [OffsetPpm],
) -> Run {
  spec sent = sources[line].bits
  spec is_good = every offset in offsets { offset >= -2096 }

  proved require every offset in offsets { offset <= 2096 }

  claim result.far_end.streams[line].list().is_prefix_of(sent.list())
  claim if result.simulation.is_finished() {
    result.far_end.streams[line] == sent and result.far_end.reading(line).has_ended
  }

  claim result.far_end.reading(line).alarm() != :too_fast
  claim if is_good { result.far_end.reading(line).alarm() is none }
  claim if is_good and 238 * offsets.size >= sent.size { result.far_end.streams[line] == sent }
  claim if is_good and 238 * offsets.size > sent.size {
    result.simulation.talker(line).queue.has_sent_end
  }

  var run = Run { simulation: Simulation(sources) }
  for frames, offset in offsets {
    spec talker = run.simulation.talker(line)
    spec channel = run.channel(line)

    invariant channel.delivered + talker.queue.bits + talker.unsent == sent.list()
    invariant talker.queue.bits.size <= 32 and not talker.queue.has_overflowed
    invariant channel.tally.fast_frames == 0
    invariant if talker.queue.has_ended { talker.unsent.size == 0 }
    invariant if talker.queue.has_sent_end {
      talker.queue.has_ended and talker.queue.bits.size == 0 and channel.tally.has_ended
    }

    invariant if is_good and not talker.queue.has_sent_end {
      channel.delivered.size >= 238 * frames
    }

    invariant if is_good {
      channel.tally.slow_frames == 0 and channel.delivered.size >= min(238 * frames, sent.size)
    }

    run.simulation.set_offset(line, offset)
    run.send_frame(proof_only(line))
  }

  run.far_end.finish()
  proof bits.strings_are_equal_if_their_bits_are(run.far_end.streams[line], sent)
  run
}

// The clock is steady, and its stream outlasts the run. Amounts are in two-millionths of a bit.
pub fn a_steady_clock_is_measured(
  sources: [Source; line_count],
  line: Line,
  frames: Size,
) -> Reading {
  spec offset = sources[line].offset_ppm
  spec one_bit = 2_000_000
  spec per_frame = 477 * (1_000_000 + offset)

  proved require (sources[line].bits.size - 32) * one_bit > frames * per_frame

  claim result.frames == frames and not result.has_restarted
  claim if -2096 <= offset <= 2096 { 0 <= frames * per_frame - result.bits * one_bit < one_bit }
  claim result.alarm() == :too_fast
    or -33 * one_bit < frames * per_frame - result.bits * one_bit < 33 * one_bit

  // The alarm comes once the clock is 33 bits outside the tolerance, which takes longest at 2097.
  claim if frames * per_frame >= (239 * frames + 33) * one_bit { result.alarm() == :too_fast }
  claim if frames * per_frame <= (238 * frames - 33) * one_bit { result.alarm() == :too_slow }
  claim if offset > 2096 and frames >= 246_000 { result.alarm() == :too_fast }
  claim if offset < -2096 and frames >= 246_000 { result.alarm() == :too_slow }

  var run = Run { simulation: Simulation(sources) }
  for n in 0..frames {
    spec talker = run.simulation.talker(line)
    spec tally = run.channel(line).tally
    spec level = talker.queue.bits.size
    spec fed = sources[line].bits.size - talker.unsent.size

    invariant talker.offset_ppm == offset and (fed - 32) * one_bit + talker.phase == n * per_frame
    invariant level <= 64 and not talker.queue.has_overflowed and not talker.queue.has_ended
    invariant tally.frames == n and tally.fast_frames >= 0 and tally.slow_frames >= 0
    invariant not tally.has_stopped and not tally.has_restarted and tally.suspect_fast_frames == 0
    invariant tally.bits <= 239 * n and (tally.slow_frames > 0 or tally.bits >= 238 * n)
    invariant tally.fast_frames > 0 or tally.bits + level == fed
    invariant if offset <= 2096 { level <= 32 and tally.fast_frames == 0 }
    invariant if offset >= -2096 { level >= 32 }

    prove (n + 1) * per_frame <= frames * per_frame
    run.send_frame(proof_only(line))
  }

  run.far_end.finish()
  run.far_end.reading(line)
}

// A real simulation and a real receiver, on an undamaged link.
pub data Run { simulation: Simulation, far_end: FarEnd = FarEnd() }

spec fn Run.channel(self, line: Line) -> Channel {
  @far_end.channel(line, @simulation.talker(line).queue, @simulation.number())
}

fn Run.send_frame(edit self, line: ProofOnly<Line>) {
  spec talker = (old @simulation).talker(line).after_tick()

  claim @simulation.talker(line) == Talker { ..talker, queue: talker.queue.after_sending() }
  claim @channel(line)
    == (old @far_end).channel(line, talker.queue, (old @simulation).number()).after_frame()

  sent = @simulation.next_frame()
  @far_end.hear(sent, [])
  proof plain.an_undamaged_lane_reads_back(talker.queue.next_cargo(), line)
}
