// The receiving end, which takes the link in chunks of any size and gives back the streams.

import arrays
import ./bits { Bits }
import ./frame { Frame, Line, frame_bytes, line_count, split }
import ./lane { load_of, outvoted_flags, unpack }
import ./reading { Reading }

// With this many bytes at hand, the receiver can always move on.
const window_bytes = frame_bytes

// The bits of a line that one chunk completed, and all that has been measured about it so far.
pub data Stream { bits: Bits, reading: Reading }

pub type Receiver {
  readings: [Reading; line_count] = [Reading {}; line_count],

  // The bytes that earlier chunks left over, with room to add a window from the next one.
  held: [u8; 2 * window_bytes] = [0; 2 * window_bytes],
  held_size: HeldSize = 0,
}

type HeldSize = Int where 0 <= it < window_bytes

pub fn Receiver.new() -> Receiver { Receiver {} }

// Takes the next bytes of the link, and returns what they complete of each line's stream.
pub fn Receiver.receive(edit self, chunk: [u8]) -> [Stream; line_count] {
  var streams = [Bits(); line_count]
  @receive_into(chunk, edit streams)
  arrays.filled_by(line => Stream {
    bits: replace(edit streams[line], Bits()),
    reading: @reading(line),
  })
}

// What has been measured about a line since the start, or since `reset_readings`.
pub fn Receiver.reading(self, line: Line) -> Reading { @readings[line] }

// Starts a new period of measurement, which also clears the alarms.
pub fn Receiver.reset_readings(edit self) { @readings.fill(Reading {}) }

// Like `receive`, but appends to the caller's streams, so that their memory can be reused.
pub fn Receiver.receive_into(edit self, chunk: [u8], edit streams: [Bits; line_count]) {
  // Only a frame that straddles two chunks is put together in the buffer.
  var start = 0
  if @held_size > 0 {
    added = min(chunk.size, window_bytes)
    size = @held_size + added
    @held[@held_size..size].copy_from(chunk[..added])
    used = decode(@held[..size], edit @readings, edit streams)
    if added == chunk.size {
      if used > 0 { @held.copy_items(used, 0, size - used) }
      @held_size = size - used
      return
    }

    start = used - @held_size
  }

  rest = chunk[start + decode(chunk[start..], edit @readings, edit streams)..]
  @held[..rest.size].copy_from(rest)
  @held_size = rest.size
}

// Decodes all the whole frames in `bytes`, and returns how many bytes it has finished with.
simd fn decode(
  bytes: [u8],
  edit readings: [Reading; line_count],
  edit streams: [Bits; line_count],
) -> Size {
  var at: Size = 0, frame: Frame = [0; frame_bytes]
  while at + frame_bytes <= bytes.size {
    frame.copy_from(bytes[at..at + frame_bytes])
    for line, lane in split(frame) {
      load = load_of(lane)
      readings[line].record(load, outvoted_flags(lane))
      streams[line].push_block(unpack(lane, load.size), load.size)
    }

    at += frame_bytes
  }

  at
}
