// The laws of the field, and of polynomials over it.

part of field

pub proof fn zero_and_one(a: u8) {
  claim multiply(a, 0) == 0 and multiply(0, a) == 0 by bits
  claim multiply(a, 1) == a and multiply(1, a) == a by bits
}

pub proof fn commutes(a: u8, b: u8) { claim multiply(a, b) == multiply(b, a) by bits }

pub proof fn associates(a: u8, b: u8, c: u8) {
  claim multiply(multiply(a, b), c) == multiply(a, multiply(b, c)) by bits
}

pub proof fn distributes(a: u8, b: u8, c: u8) {
  claim multiply(a ^ b, c) == multiply(a, c) ^ multiply(b, c) by bits
  claim multiply(c, a ^ b) == multiply(c, a) ^ multiply(c, b) by bits
}

pub proof fn only_zero_makes_zero(a: u8, b: u8) {
  claim (multiply(a, b) == 0) == (a == 0 or b == 0) by bits
}

pub proof fn only_one_changes_nothing(a: u8, b: u8) {
  claim (multiply(a, b) == b) == (a == 1 or b == 0) by bits
}

pub proof fn division_undoes(a: u8, b: u8) {
  require b != 0
  claim divide(multiply(a, b), b) == a

  found = divide(multiply(a, b), b)
  distributes(found, a, b)
  only_zero_makes_zero(found ^ a, b)
}

pub proof fn powers_double(exponent: Exponent) {
  claim power_of_two(exponent)
    == if exponent == 0 { 1 } else { multiply(power_of_two(exponent - 1), 2) }
}

pub proof fn powers_differ(a: Exponent, b: Exponent) {
  require a != b
  claim power_of_two(a) != power_of_two(b)

  prove logarithm(power_of_two(a)) == a
  prove logarithm(power_of_two(b)) == b
}

const logarithms: List<Int> = List.filled_by(256, byte => powers_of_two.find(u8(byte)) else -1)

spec fn logarithm(byte: u8) -> Int { logarithms[byte] }

pub proof fn factors_swap(a: u8, b: u8, c: u8) {
  claim multiply(multiply(a, b), c) == multiply(multiply(a, c), b)

  associates(a, b, c)
  commutes(b, c)
}

// Adding a multiple of one polynomial to another does the same to their values.
pub proof fn values_add(sum: [u8], a: [u8], b: [u8], factor: u8, x: u8) {
  require a.size == sum.size, b.size == sum.size
  require every i in 0..sum.size { sum[i] == a[i] ^ multiply(b[i], factor) }
  claim value_at(sum, x) == value_at(a, x) ^ multiply(value_at(b, x), factor)

  zero_and_one(factor)
  if sum.size > 0 {
    last = sum.size - 1
    values_add(sum[..last], a[..last], b[..last], factor, x)
    distributes(value_at(a[..last], x), multiply(value_at(b[..last], x), factor), x)
    distributes(multiply(value_at(b[..last], x), x), b[last], factor)
    factors_swap(value_at(b[..last], x), x, factor)
  }
}

pub proof fn leading_zeros_are_ignored(coefficients: [u8], count: Int, x: u8) {
  require 0 <= count <= coefficients.size, every i in 0..count { coefficients[i] == 0 }
  claim value_at(coefficients, x) == value_at(coefficients[count..], x)

  zero_and_one(x)
  if coefficients.size > 0 {
    last = coefficients.size - 1
    leading_zeros_are_ignored(coefficients[..last], min(count, last), x)
  }
}

// Says what it does to a polynomial's values to multiply it by (x - root).
pub proof fn times_factor(product: [u8], before: [u8], root: u8, x: u8) {
  require product.size == before.size + 1
  require every i in 0..product.size {
    product[i] == (before + [0])[i] ^ multiply(([0] + before)[i], root)
  }

  claim value_at(product, x) == multiply(value_at(before, x), x ^ root)

  values_add(product, before + [0], [0] + before, root, x)
  leading_zeros_are_ignored([0] + before, 1, x)
  distributes(x, root, value_at(before, x))
}

// Returns a polynomial's quotient by (x - root), by synthetic division.
pub spec fn quotient(coefficients: [u8], root: u8) -> [u8] {
  require coefficients.size > 0
  claim result.size == coefficients.size - 1
  claim every i in 0..result.size { result[i] == value_at(coefficients[..i + 1], root) }

  if coefficients.size == 1 { return [] }
  front = coefficients[..coefficients.size - 1]
  quotient(front, root) + [value_at(front, root)]
}

pub proof fn quotient_and_remainder(coefficients: [u8], root: u8, x: u8) {
  require coefficients.size > 0
  claim value_at(coefficients, x)
    == multiply(value_at(quotient(coefficients, root), x), x ^ root) ^ value_at(coefficients, root)

  zero_and_one(x)
  zero_and_one(root)
  zero_and_one(x ^ root)
  if coefficients.size > 1 {
    front = coefficients[..coefficients.size - 1]
    quotient_and_remainder(front, root, x)
    division_step(value_at(quotient(front, root), x), value_at(front, root), root, x)
  }
}

proof fn division_step(divided: u8, remainder: u8, root: u8, x: u8) {
  claim multiply(multiply(divided, x ^ root) ^ remainder, x)
    == multiply(multiply(divided, x) ^ remainder, x ^ root) ^ multiply(remainder, root)

  distributes(multiply(divided, x ^ root), remainder, x)
  distributes(multiply(divided, x), remainder, x ^ root)
  distributes(x, root, remainder)
  factors_swap(divided, x, x ^ root)
}
