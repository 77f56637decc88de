expect from_bytes([0b1000_0010]) == [true, false, false, false, false, false, true, false]
expect to_bytes(from_bytes([7]) + [true]) == [7]

test "bytes survive a trip through bits" (bytes: List<u8>) {
  expect to_bytes(from_bytes(bytes)) == bytes
}

test "a reader takes numbers across bytes, until the stream ends" {
  stream = from_bytes([0xAB, 0xCD])
  var reader = Reader.new(stream)
  expect reader.next(4) == 0xA
  expect reader.next(8) == 0xBC
  expect reader.next(5) is none
  expect reader.next(4) == 0xD
}
