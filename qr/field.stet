// Arithmetic in GF(256), the field of bytes that QR's error correction works in. Adding and
// subtracting are both `^`.

part proofs/field

// The field's polynomial is x^8 + x^4 + x^3 + x^2 + 1, so a carry into x^8 stands for these bits.
const carried_bits: u8 = 0b0001_1101

const powers_of_two: [u8; 255] = list_powers_of_two()

pub type Exponent = Int where 0 <= it < 255

pub fn multiply(a: u8, b: u8) -> u8 {
  var product = u8(0)
  for bit in reverse 0..8 {
    product = double(product)
    if (b >> bit) & 1 == 1 { product ^= a }
  }

  product
}

// Multiplies a by the inverse of b, which is b^254 = b^2 * b^4 * ... * b^128.
pub fn divide(a: u8, b: u8) -> u8 {
  require b != 0
  claim multiply(result, b) == a by bits

  var quotient = a, square = b
  for _ in 0..7 {
    square = multiply(square, square)
    quotient = multiply(quotient, square)
  }

  quotient
}

// The powers of 2 go through every byte but zero.
pub fn power_of_two(exponent: Exponent) -> u8 { powers_of_two[exponent] }

// Evaluates a polynomial whose highest coefficient comes first.
pub fn evaluate(coefficients: [u8], x: u8) -> u8 {
  claim result == value_at(coefficients, x)

  var value = u8(0)
  for coefficient in coefficients { value = multiply(value, x) ^ coefficient }

  value
}

pub spec fn value_at(coefficients: [u8], x: u8) -> u8 {
  constant = coefficients.last() else return 0
  multiply(value_at(coefficients[..coefficients.size - 1], x), x) ^ constant
}

fn double(a: u8) -> u8 {
  if a >= 0x80 { (a <<% 1) ^ carried_bits } else { a << 1 }
}

fn list_powers_of_two() -> [u8; 255] {
  var powers = [u8(1); 255]
  for exponent in 1..255 { powers[exponent] = double(powers[exponent - 1]) }
  powers
}
