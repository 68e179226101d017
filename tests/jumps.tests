// Frames that are lost, repeated or swapped show in the numbers of those that are delivered.

import clockmux { Alarm, Report, Stream }
import ./helpers {
  bytes_of, chunk_size, damage, flipped, jump, message, message_link, message_sources, ppm_of,
  received, whole_link, with_drawn_trailer, without_byte, without_frames,
}
import ./plain_multiplexer { number_and_check }

fn check_every_line(
  link: [u8],
  reports: [Report],
  bits: Int,
  gaps: Int,
  skipped: Int,
  damaged: Int = 0,
) {
  for stream in received(link, chunk_size()) {
    expect stream.reports == reports
    expect stream.bits.size == bits and stream.reading.gaps == gaps
    expect stream.reading.skipped_frames == skipped and stream.reading.damaged_lanes == damaged
  }
}

test "lost frames are a jump" {
  link = without_frames(message_link(), 50, 58)
  check_every_line(link, [jump(8, at: 11_925)], bits: 22_012, gaps: 1, skipped: 8)
}

test "joining late is a jump, with one gap whether or not it takes a hunt" {
  link = copy message_link()[each(10 * 144, 9 * 144 + 10)..]
  check_every_line(link, [jump(10, at: 0)], bits: 21_535, gaps: 1, skipped: 10)
}

test "the frames that a slip costs are a jump, with no second gap" {
  link = without_byte(message_link(), 50 * 144 + 10)
  check_every_line(link, [jump(2, at: 11_925)], bits: 23_443, gaps: 1, skipped: 2)
}

test "repeated frames are delivered, after a jump back" {
  link = message_link()[..52 * 144] + message_link()[50 * 144..]
  check_every_line(link, [jump(-2, at: 12_402)], bits: 24_397, gaps: 1, skipped: 0)
}

test "two swapped frames are three jumps" {
  var link = message_link()
  for at in 50 * 144..51 * 144 { link.swap(at, at + 144) }
  reports = [jump(1, at: 11_925), jump(-2, at: 12_164), jump(1, at: 12_402)]
  check_every_line(link, reports, bits: 23_920, gaps: 3, skipped: 2)
}

test "a sender that restarts is a jump back" {
  link = message_link() + message_link()
  check_every_line(link, [jump(-101, at: 23_920)], bits: 47_840, gaps: 1, skipped: 0)
}

test "half of one frame and half of the next is a jump, and then damage" {
  link = message_link()[..50 * 144 + 64] + message_link()[51 * 144 + 64..]
  reports = [jump(1, at: 11_925), damage(239, at: 11_925)]
  check_every_line(link, reports, bits: 23_682, gaps: 1, skipped: 1, damaged: 1)
}

test "a jump shows late if its frame's number is damaged" {
  link = without_frames(with_drawn_trailer(message_link(), 58), 50, 58)
  reports = [damage(238, at: 11_925), jump(8, at: 12_163)]
  check_every_line(link, reports, bits: 22_012, gaps: 1, skipped: 8, damaged: 1)
}

// A good line, an unused one, a slow one and a fast one lose the ten frames before a damaged one.
fn after_loss_and_flips(places: [Int]) -> [Stream; 4] {
  var sources = message_sources([0, 0, -20_000, 20_000])
  sources[1].bits.clear()
  received(without_frames(flipped(whole_link(sources), 50, places), 40, 50), chunk_size())
}

test "each line reports a jump and then damage, at its own position" {
  streams = after_loss_and_flips([400, 401, 402, 403])
  for line, (at, bits, frames) in [(9540, 238, 90), (0, 0, 0), (9381, 234, 91), (9560, 239, 88)] {
    reading = streams[line].reading
    expect streams[line].reports == [jump(10, at), damage(bits, at)]
    expect reading.gaps == 1 and reading.frames == frames and not reading.is_alarm_doubtful()
  }

  alarms: List<Alarm?> = [none, none, :too_slow, :too_fast]
  expect streams.map(stream => stream.reading.alarm()) == alarms
  expect streams.map(ppm_of) == ["0.0", "-", "-18545.4", "-"]
}

test "after a jump, one flip damages one lane, which still counts in its rate" {
  streams = after_loss_and_flips([402])
  for line, at in [9540, 0, 9381, 9560] {
    damaged: List<Report> = if line == 2 { [damage(234, at)] } else { [] }
    expect streams[line].reports == [jump(10, at)] + damaged
  }

  expect streams[2].reading.frames == 92 and ppm_of(streams[2]) == "-18548.9"
}

fn numbered_from(first: Int) -> List<u8> {
  var link = message_link()
  for frame in 0..101 {
    link[144 * frame + 128..][..8].copy_from(bytes_of(number_and_check(first + frame)))
  }

  link
}

test "numbers wrap around with no jump" {
  link = numbered_from(4_294_967_294)
  check_every_line(link, [jump(-2, at: 0)], bits: 23_920, gaps: 1, skipped: 0)
  for stream in received(link) { expect stream.bits == message() }
}

test "a jump of half the numbers or more is a jump back" {
  (first, frames) = each(((1 << 31) - 1, (1 << 31) - 1), (1 << 31, -(1 << 31)))
  link = numbered_from(first)
  check_every_line(link, [jump(frames, at: 0)], bits: 23_920, gaps: 1, skipped: max(frames, 0))
}
