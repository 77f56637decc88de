// These are from the QR standard's table of format marks.
test encode {
  Format { level: :low, mask: 0 }      => 0b111_0111_1100_0100
  Format { level: :low, mask: 4 }      => 0b110_0110_0010_1111
  Format { level: :medium, mask: 0 }   => 0b101_0100_0001_0010
  Format { level: :medium, mask: 5 }   => 0b100_0000_1100_1110
  Format { level: :quartile, mask: 0 } => 0b011_0101_0101_1111
  Format { level: :high, mask: 0 }     => 0b001_0110_1000_1001
  Format { level: :high, mask: 7 }     => 0b000_1000_0011_1011
}

test "three wrong squares are repaired, and four are never taken for the same format" (
  format: Format,
) {
  for first in 0..12 {
    expect decode(encode(format) ^ (0b111 << first), 0) == format
    expect decode(encode(format) ^ (0b1111 << first), 0) != format
  }
}

test "an unsure square counts for half of a wrong one, whatever its color" (
  format: Format,
  noise: u16,
) {
  for unsure_count in 0..8 {
    for wrong_count in 0..5 {
      unsure = u16((1 << unsure_count) - 1)
      wrong = u16((1 << wrong_count) - 1) << unsure_count
      expect (decode(encode(format) ^ wrong ^ (noise & unsure), unsure) == format)
        == (unsure_count + 2 * wrong_count <= 6)
    }
  }
}
