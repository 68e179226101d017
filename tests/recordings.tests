// A recording that's cut short, or that slips in its last frame, doesn't pass for whole.

import ./helpers { chunk_size, message, message_link, received, with_ones_before, without_byte }

test "a link that's cut inside a frame has a gap, and gives the frames that were confirmed" {
  (size, bits, gaps) = each((6400, 11_925, 0), (6402, 11_686, 1), (6464, 11_925, 1), (0, 0, 0))
  for stream in received(message_link()[..size], chunk_size()) {
    expect stream.reading.gaps == gaps and stream.reading.alarm() is none
    expect "{stream.bits}" == "{message()}".first_bytes(bits)
  }
}

test "a last frame that lost or gained a byte is dropped, and counts as a gap" {
  link = each(without_byte(message_link(), 12_810), with_ones_before(message_link(), 12_810))
  for stream in received(link, chunk_size()) {
    expect stream.reading.gaps == 1 and stream.reading.alarm() is none
    expect stream.reading.offset_ppm() == 0.0
    expect "{stream.bits}" == "{message()}".first_bytes(23_850)
  }
}
