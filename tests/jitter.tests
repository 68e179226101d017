// A line that starts with its reserve can be up to 16 bits ahead of or behind a good clock.

import clockmux { Multiplexer, Stream, reserve_bits }
import random { Rng }
import ./helpers { random_sources, received }

type Pattern = step_ahead | step_behind | alternating | drawn

fn jitter_at(frame: Int, pattern: Pattern, edit rng: Rng) -> Int {
  match pattern {
    :step_ahead => if frame < 50 { -16 } else { 16 }
    :step_behind => if frame < 50 { 16 } else { -16 }
    :alternating => if frame % 2 == 0 { -16 } else { 16 }
    :drawn => rng.below(33) - 16
  }
}

// Runs line 0 with this much jitter in each frame, and returns what it was fed and what came out.
fn jittered(offset_ppm: Int, jitter: [Int]) -> (Text, Stream) {
  stream = random_sources(1, 30 * jitter.size + 20, [0; 4])[0].bits
  var mux = Multiplexer(), link = List<u8>(), fed = reserve_bits
  mux.feed_range(0, stream, 0, fed)
  for frame, ahead in jitter {
    due = reserve_bits + (frame + 1) * 477 * (1_000_000 + offset_ppm) / 2_000_000 + ahead
    mux.feed_range(0, stream, fed, due)
    fed = due
    link.extend(mux.next_frame())
  }

  mux.end(0)
  while not mux.has_sent_end(0) { link.extend(mux.next_frame()) }
  ("{stream}".first_bytes(fed), received(link)[0])
}

test "a good line that jitters by 16 bits either way comes out bit for bit, with no alarm" {
  (offset_ppm, pattern) = (each(0, -2096, 2096), each(Pattern.all))
  var rng = random.new(1), jitter = List<Int>()
  for frame in 0..1000 { jitter.push(jitter_at(frame, pattern, edit rng)) }
  (fed, stream) = jittered(offset_ppm, jitter)
  expect stream.reading.alarm() is none and stream.reading.has_ended
  expect "{stream.bits}" == fed
}
