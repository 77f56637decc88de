// Numbers in a stream of bits, each with its highest bit first.

pub type Width = Int where 0 <= it <= 16

pub fn append(edit stream: List<Bool>, number: Int, width: Width) {
  claim stream.size == old stream.size + width

  for bit in reverse 0..width { stream.push((number >> bit) & 1 == 1) }
}

pub fn to_number(stream: [Bool]) -> u16 {
  require stream.size <= 16

  var number = u16(0)
  for at, bit in stream {
    if bit { number |= u16(1) << (stream.size - 1 - at) }
  }

  number
}

pub fn from_bytes(bytes: [u8]) -> List<Bool> {
  claim result.size == 8 * bytes.size

  var stream = List<Bool>()
  for byte in bytes { append(edit stream, byte, 8) }

  stream
}

// Leaves out any bits after the last whole byte.
pub fn to_bytes(stream: [Bool]) -> List<u8> {
  claim result.size == stream.size / 8

  List.filled_by(stream.size / 8, at => u8(to_number(stream[8 * at..8 * at + 8])))
}

pub type Reader { rest: [Bool] }

pub fn Reader.new(stream: [Bool]) -> Reader { Reader { rest: stream } }

pub fn Reader.bits_left(self) -> Size { @rest.size }

// Returns the next number, or none if the stream ends inside it.
pub fn Reader.next(edit self, width: Width) -> u16? {
  claim @bits_left() == (old self).bits_left() - if result is none { 0 } else { width }

  if width > @rest.size { return none }
  number = to_number(@rest[..width])
  @rest = @rest[width..]
  number
}
