// Steps for the writer's claims.

part of writer

proof fn marks_are_spelled(marks: u16) {
  claim every index in 0..patterns.format_width {
    bits.spelling(marks, patterns.format_width)[index] == ((marks >> (14 - index)) & 1 == 1)
  } by {
    bits.each_bit_is_spelled(marks, patterns.format_width, index)
  }
}
