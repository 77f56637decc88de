// Multiplies two polynomials over the bits, and then takes the remainder by long division.
fn plain_product(a: Int, b: Int) -> Int {
  var product = 0
  for bit in 0..8 {
    if (b >> bit) & 1 == 1 { product ^= a << bit }
  }

  for bit in reverse 8..15 {
    if (product >> bit) & 1 == 1 { product ^= 0x11D << (bit - 8) }
  }

  product
}

test "every product matches long multiplication" {
  for a in 0..256 {
    for b in 0..256 { expect multiply(u8(a), u8(b)) == plain_product(a, b) }
  }
}

test "dividing undoes every multiplication" {
  for a in 0..256 {
    for b in 1..256 { expect divide(multiply(u8(a), u8(b)), u8(b)) == a }
  }
}

test power_of_two {
  0   => 1
  7   => 128
  8   => 29
  25  => 3
  254 => 142
}

expect Set.of(powers_of_two).size == 255
expect evaluate([1, 0, 5], 2) == 4 ^ 5
expect evaluate([], 2) == 0
