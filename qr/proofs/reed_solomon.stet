// Why the parity that we write passes the check.

part of reed_solomon

// One step of the long division keeps a root of the divisor as a root of the whole block.
proof fn division_keeps_root(
  done: [u8],
  codeword: u8,
  before: [u8],
  after: [u8],
  divisor: [u8],
  x: u8,
) {
  require before.size > 0, after.size == before.size, divisor.size == before.size + 1
  require divisor[0] == 1, field.value_at(divisor, x) == 0, field.value_at(done + before, x) == 0
  require every i in 0..after.size {
    after[i] == (before + [0])[i + 1] ^ field.multiply(divisor[i + 1], codeword ^ before[0])
  }

  claim field.value_at(done + [codeword] + after, x) == 0

  factor = codeword ^ before[0]
  padded = repeated_byte(0, done.size) + divisor
  field.zero_and_one(factor)
  field.zero_and_one(x)
  field.leading_zeros_are_ignored(padded, done.size, x)
  field.values_add(done + [codeword] + after, done + before + [0], padded, factor, x)
}
