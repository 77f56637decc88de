// Numbers in a stream of bits, each with its highest bit first.

part proofs/bits

pub type Width = Int where 0 <= it <= 16

// This is the number that some bits spell.
pub spec fn value_of(stream: [Bool]) -> Int {
  claim 0 <= result < 1 << stream.size

  last = stream.last() else return 0
  2 * value_of(stream[..stream.size - 1]) + Int(last)
}

// These are the lowest `width` bits of a number.
pub spec fn spelling(number: Int, width: Int) -> [Bool] {
  require width >= 0
  claim result.size == width

  if width == 0 { [] } else { spelling(number >> 1, width - 1) + [number & 1 == 1] }
}

// These are the bits of some bytes.
pub spec fn stream_of(bytes: [u8]) -> [Bool] {
  claim result.size == 8 * bytes.size

  last = bytes.last() else return []
  stream_of(bytes[..bytes.size - 1]) + spelling(last, 8)
}

pub fn append(edit stream: List<Bool>, number: Int, width: Width) {
  claim stream.size == old stream.size + width
  claim stream == old stream + spelling(number, width)

  spec before = stream
  for bit in reverse 0..width {
    invariant stream == before + spelling(number >> bit, width - bit)

    stream.push((number >> bit) & 1 == 1)
  }
}

pub fn to_number(stream: [Bool]) -> u16 {
  require stream.size <= 16
  claim result == value_of(stream)

  var number = u16(0)
  for at, bit in stream {
    // The bits so far are in place, and the rest are still clear.
    invariant number == value_of(stream[..at]) << (stream.size - at)

    proof next_bit_is_clear(number, value_of(stream[..at]), stream.size - 1 - at)
    if bit { number |= u16(1) << (stream.size - 1 - at) }
  }

  number
}

pub fn from_bytes(bytes: [u8]) -> List<Bool> {
  claim result.size == 8 * bytes.size
  claim result == stream_of(bytes)

  var stream = List<Bool>()
  for byte in bytes { append(edit stream, byte, 8) }

  stream
}

// Leaves out any bits after the last whole byte.
pub fn to_bytes(stream: [Bool]) -> List<u8> {
  claim result.size == stream.size / 8
  claim every at in 0..result.size { result[at] == value_of(stream[8 * at..8 * at + 8]) }

  List.filled_by(stream.size / 8, at => u8(to_number(stream[8 * at..8 * at + 8])))
}

pub type Reader { pub readonly rest: [Bool] }

pub fn Reader.new(stream: [Bool]) -> Reader { Reader { rest: stream } }

pub fn Reader.bits_left(self) -> Size { @rest.size }

// Returns the next number, or none if the stream ends inside it.
pub fn Reader.next(edit self, width: Width) -> u16? {
  claim @bits_left() == (old self).bits_left() - if result is none { 0 } else { width }
  claim (result is none) == (width > (old @rest).size)
  claim if result is some(number) {
    number == value_of((old @rest)[..width]) and @rest == (old @rest)[width..]
  }

  if width > @rest.size { return none }
  number = to_number(@rest[..width])
  @rest = @rest[width..]
  number
}
