// Spelling a number and taking the value of some bits undo each other.

part of bits

proof fn next_bit_is_clear(number: u16, done: Int, place: Int) {
  require 0 <= place < 16, done >= 0, number == done << (place + 1)
  claim number | (u16(1) << place) == (2 * done + 1) << place
  claim number == (2 * done) << place
}

pub proof fn number_reads_back(number: Int, width: Int) {
  require width >= 0, 0 <= number < 1 << width
  decreases width
  claim value_of(spelling(number, width)) == number

  if width > 0 { number_reads_back(number >> 1, width - 1) }
}

pub proof fn each_byte_has_eight(bytes: [u8], at: Int) {
  require 0 <= at < bytes.size
  claim stream_of(bytes)[8 * at..8 * at + 8] == spelling(bytes[at], 8)

  if at < bytes.size - 1 { each_byte_has_eight(bytes[..bytes.size - 1], at) }
}

// Bytes that were made from the start of a stream spell that start again.
pub proof fn bytes_keep_bits(bytes: [u8], stream: [Bool], count: Int) {
  require 0 <= count <= bytes.size, 8 * count <= stream.size
  require every at in 0..count { bytes[at] == value_of(stream[8 * at..8 * at + 8]) }
  decreases count
  claim stream_of(bytes)[..8 * count] == stream[..8 * count]

  if count > 0 {
    bytes_keep_bits(bytes, stream, count - 1)
    each_byte_has_eight(bytes, count - 1)
  }
}
