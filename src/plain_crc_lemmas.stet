// Which flips a CRC is sure to catch. A codeword is a message followed by its check.

part of plain

spec fn Crc.is_codeword(self, bits: [Bool]) -> Bool { @register(bits, bits.size) == 0 }

pub proof fn shifting_reaches_each_bit(word: u32, count: Int) {
  require 0 <= count < 32

  claim word_bit(word, count) == ((word <<% count) >= 0x8000_0000)
  claim (word <<% count) <<% 1 == if count < 31 { word <<% (count + 1) } else { 0 }
}

proof fn a_step_is_linear(crc: Crc, one: u32, other: u32, one_bit: Bool, other_bit: Bool) {
  claim crc.step(one, one_bit) ^ crc.step(other, other_bit)
    == crc.step(one ^ other, one_bit != other_bit)
}

proof fn a_check_empties_the_register(crc: Crc, message: [Bool], count: Int) {
  decreases count

  require 0 <= count <= crc.width()

  claim crc.register(message + crc.check(message), message.size + count)
    == if count < crc.width() { crc.register(message, message.size) <<% count } else { 0 }

  if count > 0 {
    a_check_empties_the_register(crc, message, count - 1)
    register = crc.register(message, message.size)
    shifting_reaches_each_bit(register, count - 1)
    prove (message + crc.check(message))[message.size + count - 1] == word_bit(register, count - 1)
    prove crc == :crc32 or (register <<% 16) == 0
  }
}

// A CRC is linear, so this depends only on where the two lists differ.
spec fn Crc.difference(self, sent: [Bool], heard: [Bool], count: Int) -> u32 {
  opaque

  require 0 <= count <= sent.size and sent.size == heard.size

  claim self == :crc32 or (result & 0xffff) == 0
  claim if count == 0 { result == 0 }

  @register(sent, count) ^ @register(heard, count)
}

proof fn a_difference_takes_a_step(crc: Crc, sent: [Bool], heard: [Bool], count: Int) {
  require 0 < count <= sent.size and sent.size == heard.size

  claim crc.difference(sent, heard, count)
    == crc.step(crc.difference(sent, heard, count - 1), sent[count - 1] != heard[count - 1])

  last = count - 1
  a_step_is_linear(
    crc,
    crc.register(sent, last),
    crc.register(heard, last),
    sent[last],
    heard[last],
  )
}

proof fn equal_bits_keep_a_difference(crc: Crc, sent: [Bool], heard: [Bool], from: Int, to: Int) {
  decreases to - from

  require 0 <= from <= to <= sent.size and sent.size == heard.size
  require every at in from..to { sent[at] == heard[at] }

  spec first = crc.difference(sent, heard, from)
  spec last = crc.difference(sent, heard, to)

  claim last == crc.after_zeros(first, to - from) and (last == 0) == (first == 0)

  if from < to {
    equal_bits_keep_a_difference(crc, sent, heard, from, to - 1)
    a_difference_takes_a_step(crc, sent, heard, to)
  }
}

// A step sets the register's last bit just when it adds the polynomial. So if as many of its last
// bits are zeros as there have been steps, none did.
proof fn a_recent_flip_shows(crc: Crc, sent: [Bool], heard: [Bool], from: Int, steps: Int) {
  decreases steps

  require 0 <= from
    and 0 < steps <= crc.width()
    and from + steps <= sent.size
    and sent.size == heard.size
  require crc.difference(sent, heard, from) == 0
  require (crc.difference(sent, heard, from + steps) <<% (crc.width() - steps)) == 0

  claim crc.difference(sent, heard, from + steps) == 0
  claim every at in from..from + steps { sent[at] == heard[at] }

  a_difference_takes_a_step(crc, sent, heard, from + steps)
  if steps > 1 { a_recent_flip_shows(crc, sent, heard, from, steps - 1) }
}

proof fn a_burst_is_caught(crc: Crc, sent: [Bool], heard: [Bool], from: Int) {
  require 0 <= from < sent.size and sent.size == heard.size
  require crc.is_codeword(sent) and crc.is_codeword(heard)
  require every at in 0..sent.size { from <= at < from + crc.width() or sent[at] == heard[at] }

  claim sent == heard

  to = min(from + crc.width(), sent.size)
  equal_bits_keep_a_difference(crc, sent, heard, 0, from)
  equal_bits_keep_a_difference(crc, sent, heard, to, sent.size)
  a_recent_flip_shows(crc, sent, heard, from, to - from)
}

// Whether no one flip in the next `count` bits could clear this difference.
spec fn Crc.outlasts_a_flip(self, difference: u32, count: Int) -> Bool {
  decreases count

  count <= 0
    or (@step(difference, true) != 0 and @outlasts_a_flip(@step(difference, false), count - 1))
}

// No codeword here is longer than 272 bits.
proof fn one_flip_outlasts_another(crc: Crc, distance: Int) {
  decreases distance

  require 0 <= distance < 272

  claim crc.outlasts_a_flip(crc.after_zeros(crc.polynomial(), distance), 272 - distance)

  if distance > 0 {
    one_flip_outlasts_another(crc, distance - 1)
  } else {
    prove Crc.crc16.outlasts_a_flip(0x1021_0000, 272)
    prove Crc.crc32.outlasts_a_flip(0x04c1_1db7, 272)
  }
}

proof fn two_flips_are_caught(crc: Crc, sent: [Bool], heard: [Bool], one: Int, other: Int) {
  require 0 < sent.size <= 272 and sent.size == heard.size
  require crc.is_codeword(sent) and crc.is_codeword(heard)
  require every at in 0..sent.size { at == one or at == other or sent[at] == heard[at] }

  claim sent == heard

  (first, second) = (min(one, other), max(one, other))
  if first == second or sent.get(second) == heard.get(second) {
    a_burst_is_caught(crc, sent, heard, first.clamp(0, sent.size - 1))
  } else if sent.get(first) == heard.get(first) {
    a_burst_is_caught(crc, sent, heard, second)
  } else {
    equal_bits_keep_a_difference(crc, sent, heard, 0, first)
    a_difference_takes_a_step(crc, sent, heard, first + 1)
    equal_bits_keep_a_difference(crc, sent, heard, first + 1, second)
    one_flip_outlasts_another(crc, second - first - 1)
    a_difference_takes_a_step(crc, sent, heard, second + 1)
    equal_bits_keep_a_difference(crc, sent, heard, second + 1, sent.size)
  }
}

// The bits of a frame that may be flipped: any two, or the 32 that start somewhere. A place outside
// the frame stands for no flip.
pub type Flips = pair(Int, Int) | burst(Int)

pub spec fn Flips.covers(self, at: Int) -> Bool {
  match self {
    :pair(one, other) => at == one or at == other
    :burst(start) => start <= at < start + 32
  }
}

pub spec fn differs_only_by(flips: Flips, sent: [Bool], heard: [Bool]) -> Bool {
  sent.size == 1152
    and heard.size == 1152
    and every at in 0..1152 { flips.covers(at) or heard[at] == sent[at] }
}

proof fn a_good_number_is_a_codeword(frame: [Bool]) {
  require frame.size == 1152 and number_in(frame) is not none

  claim Crc.crc32.is_codeword(frame[1024..1088])

  a_check_empties_the_register(:crc32, frame[1024..1056], 32)
}

pub proof fn a_number_is_never_misread(flips: Flips, sent: [Bool], heard: [Bool]) {
  require differs_only_by(flips, sent, heard) and number_in(sent) is not none

  claim number_in(heard) is none or number_in(heard) == number_in(sent)

  if number_in(heard) is not none {
    a_good_number_is_a_codeword(sent)

    // What was heard is one too, and no two codewords are this close.
    a_good_number_is_a_codeword(heard)
    (sent_word, heard_word) = (sent[1024..1088], heard[1024..1088])
    match flips {
      :pair(one, other) =>
        two_flips_are_caught(:crc32, sent_word, heard_word, one - 1024, other - 1024)
      :burst(start) =>
        a_burst_is_caught(:crc32, sent_word, heard_word, min(max(start - 1024, 0), 32))
    }
  }
}

pub proof fn a_number_needs_only_its_bits(sent: [Bool], heard: [Bool]) {
  require sent.size == 1152 and heard.size == 1152
  require every at in 1024..1088 { heard[at] == sent[at] }

  claim number_in(heard) == number_in(sent)
}
