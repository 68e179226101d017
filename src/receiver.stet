// The receiving end, which takes the link in chunks of any size and gives back the streams.

import ./aligner { Aligner, window_bytes }
import ./bits { Bits }
import ./frame { Line, frame_at, frame_bits, frame_bytes, line_count, split }
import ./lane { load_of, outvoted_flags, unpack }
import ./reading { Reading }

// The bits of a line that one chunk completed, and all that has been measured about it so far.
pub data Stream { bits: Bits, reading: Reading }

pub type Receiver {
  decoder: Decoder = Decoder {},

  // The bytes that earlier chunks left over, with room to add a window from the next one.
  held: [u8; 2 * window_bytes] = [0; 2 * window_bytes],
  held_size: HeldSize = 0,
}

type Decoder {
  aligner: Aligner = Aligner(),
  readings: [Reading; line_count] = [Reading {}; line_count],

  // How many bits of the next byte are already done with.
  bit_offset: BitOffset = 0,
}

type BitOffset = Int where 0 <= it < 8
type HeldSize = Int where 0 <= it < window_bytes

pub fn Receiver.new() -> Receiver { Receiver {} }

// Takes the next bytes of the link, and returns what they complete of each line's stream.
pub fn Receiver.receive(edit self, chunk: [u8]) -> [Stream; line_count] {
  var streams = [Bits(); line_count]
  @receive_into(chunk, edit streams)
  var received = [Stream { bits: Bits(), reading: Reading {} }; line_count]
  for line in 0..line_count {
    swap(edit received[line].bits, edit streams[line])
    received[line].reading = @reading(line)
  }

  received
}

// What has been measured about a line since the start, or since `reset_readings`.
pub fn Receiver.reading(self, line: Line) -> Reading { @decoder.readings[line] }

// Starts a new period of measurement, which also clears the alarms. A gap that's still open counts
// in the new period too.
pub fn Receiver.reset_readings(edit self) {
  @decoder.readings.fill(Reading { gaps: Int(@is_hunting()) })
}

// Whether the receiver has lost the frames, and hasn't found them again yet.
pub fn Receiver.is_hunting(self) -> Bool { @decoder.aligner.is_hunting }

// Like `receive`, but appends to the caller's streams, so that their memory can be reused.
pub fn Receiver.receive_into(edit self, chunk: [u8], edit streams: [Bits; line_count]) {
  // Entering the decoder costs more than a tiny chunk does, so wait until there may be a frame.
  if @held_size + chunk.size < frame_bytes {
    @held[@held_size..@held_size + chunk.size].copy_from(chunk)
    @held_size += chunk.size
    return
  }

  // Only a frame that straddles two chunks is put together in the buffer.
  var start = 0
  if @held_size > 0 {
    added = min(chunk.size, window_bytes)
    size = @held_size + added
    @held[@held_size..size].copy_from(chunk[..added])
    used = @decoder.decode(@held[..size], edit streams)
    if added == chunk.size {
      @held.copy_items(used, 0, size - used)
      @held_size = size - used
      return
    }

    start = used - @held_size
  }

  rest = chunk[start + @decoder.decode(chunk[start..], edit streams)..]
  @held[..rest.size].copy_from(rest)
  @held_size = rest.size
}

// Decodes as much of `bytes` as it can, and returns how many of them it has finished with.
simd fn Decoder.decode(edit self, bytes: [u8], edit streams: [Bits; line_count]) -> Size {
  require not bytes.is_empty()

  claim 0 <= bytes.size - result < window_bytes

  var at: Size = @bit_offset
  loop {
    decreases 2 * (8 * bytes.size - at) + Int(not @aligner.is_hunting)

    match @aligner.judge(bytes, at) {
      :frame => {
        for line, lane in split(frame_at(bytes, at)) {
          load = load_of(lane)
          @readings[line].record(load, outvoted_flags(lane, load.size))
          streams[line].push_block(unpack(lane, load.size), load.size)
        }

        at += frame_bits
      }
      :lost => for edit reading in @readings { reading.gaps += 1 }
      :skip => at += 1
      :need_more => break
    }
  }

  @bit_offset = at % 8
  at / 8
}
