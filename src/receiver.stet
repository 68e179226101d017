// The receiving end, which takes the link in chunks of any size and gives back the streams.

import ./bits { Bits }
import ./frame { Frame, frame_bytes, line_count, split }
import ./lane { load_of, unpack }

// With this many bytes at hand, the receiver can always move on.
const window_bytes = frame_bytes

pub type Receiver {
  // The bytes that earlier chunks left over, with room to add a window from the next one.
  held: [u8; 2 * window_bytes] = [0; 2 * window_bytes],
  held_size: HeldSize = 0,
}

type HeldSize = Int where 0 <= it < window_bytes

pub fn Receiver.new() -> Receiver { Receiver {} }

// Takes the next bytes of the link, and appends each line's bits to its stream.
pub fn Receiver.receive_into(edit self, chunk: [u8], edit streams: [Bits; line_count]) {
  // Only a frame that straddles two chunks is put together in the buffer.
  var start = 0
  if @held_size > 0 {
    added = min(chunk.size, window_bytes)
    size = @held_size + added
    @held[@held_size..size].copy_from(chunk[..added])
    used = decode(@held[..size], edit streams)
    if added == chunk.size {
      if used > 0 { @held.copy_items(used, 0, size - used) }
      @held_size = size - used
      return
    }

    start = used - @held_size
  }

  rest = chunk[start + decode(chunk[start..], edit streams)..]
  @held[..rest.size].copy_from(rest)
  @held_size = rest.size
}

// Decodes all the whole frames in `bytes`, and returns how many bytes it has finished with.
simd fn decode(bytes: [u8], edit streams: [Bits; line_count]) -> Size {
  var at: Size = 0, frame: Frame = [0; frame_bytes]
  while at + frame_bytes <= bytes.size {
    frame.copy_from(bytes[at..at + frame_bytes])
    for line, lane in split(frame) {
      load = load_of(lane)
      streams[line].push_block(unpack(lane, load.size), load.size)
    }

    at += frame_bytes
  }

  at
}
