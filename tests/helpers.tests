import clockmux { Bits, Damage, Jump, Reading, Receiver, Report, Simulation, Source, Stream }
import random
import ./common { flip }

pub type GoodOffset = i32 where -2096 <= it <= 2096

pub fn random_sources(seed: Int, bytes: Size, offsets: [i32; 4]) -> [Source; 4] {
  var rng = random.new(seed)
  var sources = [Source { bits: Bits() }; 4]
  for line, offset_ppm in offsets {
    sources[line] = Source { bits: Bits.from_bytes(rng.bytes(bytes)), offset_ppm }
  }

  sources
}

// A stream of 23,920 bits, which fills 100 frames at the nominal rate and ends in the next.
pub fn message() -> Bits { Bits.from_bytes("Mr. Watson, come here. ".repeat(130)) }

pub fn message_sources(offsets: [i32; 4] = [0; 4]) -> [Source; 4] {
  var sources = [Source { bits: message() }; 4]
  for line, offset_ppm in offsets { sources[line].offset_ppm = offset_ppm }
  sources
}

pub fn message_link(offsets: [i32; 4] = [0; 4]) -> List<u8> { whole_link(message_sources(offsets)) }

// Lines 0 and 1 are good, line 2 is too slow, and line 3 is too fast.
pub fn mixed_link() -> List<u8> { message_link([0, 2000, -20_000, 20_000]) }

pub fn next_frames(edit simulation: Simulation, count: Size) -> List<u8> {
  var link = List<u8>()
  for _ in 0..count { link.extend(simulation.next_frame()) }
  link
}

pub fn whole_link(sources: [Source; 4]) -> List<u8> {
  var simulation = Simulation(sources), link = List<u8>()
  while not simulation.is_finished() { link.extend(simulation.next_frame()) }
  link
}

pub fn six_frames() -> List<u8> {
  var simulation = Simulation(random_sources(1, 300, [-2000, -50, 700, 2000]))
  next_frames(edit simulation, 6)
}

// A test that calls this runs once with each size.
pub fn chunk_size() -> Int { each(1, 53, 144, 148, 20_000) }

// What a receiver makes of a link that comes in chunks of one size.
pub fn received_by(
  edit receiver: Receiver,
  link: [u8],
  chunk_size: Int = 1 << 20,
  should_finish: Bool = true,
) -> [Stream; 4] {
  var streams = [Bits(); 4], reports = [List<Report>(); 4]
  for chunk in link.chunks(chunk_size) {
    receiver.receive_and_report(chunk, edit streams, edit reports)
  }

  if should_finish { receiver.finish_and_report(edit streams, edit reports) }
  var heard = [Stream { bits: Bits(), reading: Reading {} }; 4]
  for line, bits in streams {
    heard[line] = Stream { bits, reading: receiver.reading(line), reports: reports[line] }
  }

  heard
}

pub fn received(link: [u8], chunk_size: Int = 1 << 20) -> [Stream; 4] {
  var receiver = Receiver()
  received_by(edit receiver, link, chunk_size)
}

pub fn bits_of(streams: [Stream; 4]) -> [Bits; 4] {
  var bits = [Bits(); 4]
  for line, stream in streams { bits[line] = stream.bits }
  bits
}

pub fn streams_in(link: [u8]) -> [Bits; 4] { bits_of(received(link)) }

pub fn ppm_of(stream: Stream) -> Text {
  stream.reading.offset_ppm().map(ppm => ppm.to_fixed(1)) else "-"
}

pub fn is_doubtfully_fast(stream: Stream) -> Bool {
  stream.reading.alarm() == :too_fast and stream.reading.is_alarm_doubtful()
}

pub fn jump(frames: Int, at: Int) -> Report { :jump(Jump { position: at, frames: i32(frames) }) }

pub fn damage(bits: Int, at: Int) -> Report { :damage(Damage { position: at, bits }) }

// The line that a bit of a frame belongs to. The number and its check belong to none.
pub fn owner_of(at: Int) -> Int? {
  if at < 1024 { at % 4 } else if at < 1088 { none } else { (at - 1088) / 16 }
}

// Two copies of every line's alarm flag.
pub const alarm_places = [260, 261, 262, 263, 516, 517, 518, 519]

pub fn flipped(take link: List<u8>, frame: Int, places: [Int]) -> List<u8> {
  for at in places { flip(edit link, 1152 * frame + at) }
  link
}

// Flips one copy of every flag in every frame, taking the three rows of flags in turn.
pub fn with_outvoted_flags(take link: List<u8>, first_row: Int = 0) -> List<u8> {
  for frame in 0..link.size / 144 {
    for flag in 0..12 {
      flip(edit link, 1152 * frame + 256 * (1 + (first_row + frame + flag) % 3) + flag)
    }
  }

  link
}

pub fn without_byte(link: [u8], at: Size) -> List<u8> { concat([link[..at], link[at + 1..]]) }

pub fn without_frames(link: [u8], from: Size, to: Size) -> List<u8> {
  concat([link[..144 * from], link[144 * to..]])
}

pub fn with_ones_before(link: [u8], at: Size) -> List<u8> {
  concat([link[..at], [0xff], link[at..]])
}

pub fn with_drawn_trailer(take link: List<u8>, frame: Size) -> List<u8> {
  var rng = random.new(1)
  link[144 * frame + 128..][..16].copy_from(rng.bytes(16))
  link
}

pub fn bools_of(bytes: [u8]) -> List<Bool> {
  List.filled_by(8 * bytes.size, at => ((bytes[at / 8] >> (7 - at % 8)) & 1) == 1)
}

pub fn bytes_of(bools: [Bool]) -> List<u8> {
  var bytes = List.filled(bools.size.ceil_div(8), u8(0))
  for at, bit in bools {
    if bit { bytes[at / 8] |= u8(0x80) >> (at % 8) }
  }

  bytes
}
