// Simulated lines, each with a clock of its own, that feed a multiplexer.

import ./bits { Bits, bits_in }
import ./frame { Frame, Line, line_count }
import ./gauge { reserve_bits }
import ./lane { full_size, stuffed_size }
import ./multiplexer { Multiplexer }
import ./plain { Queue, Talker, has_trailer, lane_of, sync_bit }

const million = 1_000_000

// The nominal rate is halfway between a lane's two sizes, so in this unit every clock is exact.
const phases_per_bit = 2 * million

// How much faster than nominal a clock runs, in parts per million. At the lower limit it's stopped.
pub type OffsetPpm = i32 where it >= -million

// A stream, and the clock that sends it.
pub data Source { bits: Bits, offset_ppm: OffsetPpm = 0 }

// The part of the next bit's time that has passed.
type Phase = Int where 0 <= it < phases_per_bit
type Sender { source: Source, sent: Size = 0, phase: Phase = 0 } where sent <= source.bits.size

pub type Simulation { senders: List<Sender>, mux: Multiplexer } where senders.size == line_count
  claim every line in 0..line_count {
    if @mux.queue(line).has_ended { @senders[line].sent == @senders[line].source.bits.size }
  }

// A line as claims see it.
internal spec fn Simulation.talker(self, line: Line) -> Talker {
  @senders[line].talker(@mux.queue(line))
}

internal spec fn Simulation.number(self) -> u32 { @mux.number() }

spec fn Sender.talker(self, queue: Queue) -> Talker {
  Talker {
    unsent: @source.bits.list()[@sent..],
    offset_ppm: @source.offset_ppm,
    phase: @phase,
    queue,
  }
}

spec fn Source.talker(self) -> Talker { Talker { unsent: @bits.list(), offset_ppm: @offset_ppm } }

// The lines start a little before the link, so that each buffer begins with its reserve.
pub fn Simulation.new(take sources: [Source; line_count]) -> Simulation {
  claim every line, source in sources { result.talker(line) == source.talker().after_feeding(32) }
  claim result.number() == 0

  var senders = List<Sender>(), mux = Multiplexer()
  for source in take sources { senders.push(Sender { source }) }
  for line in 0..line_count { senders[line].send(reserve_bits, line, edit mux) }
  Simulation { senders, mux }
}

// Runs the lines for the time of one frame, and returns that frame.
pub fn Simulation.next_frame(edit self) -> Frame {
  claim every at in 0..32 { bits_in(result)[at] == sync_bit(at) }
  claim has_trailer(bits_in(result), (old self).number())
  claim @number() == (old self).number() +% 1
  claim every line in 0..line_count {
    talker = (old self).talker(line).after_tick()
    lane_of(bits_in(result), line) == talker.queue.next_cargo().lane(line)
      and @talker(line) == Talker { ..talker, queue: talker.queue.after_sending() }
  }

  for line in 0..line_count {
    invariant every each in 0..line_count {
      talker = (old self).talker(each)
      @talker(each) == if each < line { talker.after_tick() } else { talker }
    }

    edit sender = @senders[line]
    due = sender.tick()
    sender.send(due, line, edit @mux)
  }

  @mux.next_frame()
}

// Changes a line's clock from the next frame on, to simulate drift or a fault.
pub fn Simulation.set_offset(edit self, line: Line, offset_ppm: OffsetPpm) {
  claim @talker(line) == Talker { ..(old self).talker(line), offset_ppm }
  claim every other in 0..line_count { other == line or @talker(other) == (old self).talker(other) }
  claim @number() == (old self).number()

  @senders[line].source.offset_ppm = offset_ppm
}

// Whether every stream is over, and a frame has said so. A stopped clock never gets there.
pub fn Simulation.is_finished(self) -> Bool {
  claim result == every line in 0..line_count { @talker(line).queue.has_sent_end }
  claim if result {
    every line in 0..line_count {
      @talker(line).unsent.size == 0 and @talker(line).queue.bits.size == 0
    }
  }

  for line in 0..line_count {
    if not @mux.has_sent_end(line) { return false }
  }

  true
}

// Returns how many bits the line's clock sends during the next frame.
fn Sender.tick(edit self) -> Size {
  elapsed = @phase + (stuffed_size + full_size) * (million + Int(@source.offset_ppm))
  @phase = elapsed % phases_per_bit
  elapsed / phases_per_bit
}

fn Sender.send(edit self, count: Size, line: Line, edit mux: Multiplexer) {
  claim @talker(mux.queue(line)) == (old self).talker((old mux).queue(line)).after_feeding(count)
  claim every other in 0..line_count { other == line or mux.queue(other) == (old mux).queue(other) }
  claim mux.number() == (old mux).number()

  end = min(@sent + count, @source.bits.size)
  mux.feed_range(line, @source.bits, @sent, end)
  @sent = end
  if end == @source.bits.size { mux.end(line) }
}
