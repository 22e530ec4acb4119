// Multiplies two polynomials in full, and then takes the remainder by long division.
fn schoolbook(a: Int, b: Int) -> Int {
  var product = 0
  for bit in 0..8 { product ^= ((b >> bit) & 1) * (a << bit) }
  for bit in reverse 0..7 { product ^= ((product >> (bit + 8)) & 1) * (0x11d << bit) }
  product
}

// These are from the table of powers that QR codes use, which have the same field.
test multiply {
  0x80, 2    => 0x1d
  0x1d, 0x1d => 0x4c
  0x8e, 2    => 1
}

test "every product and quotient is right" {
  for a in 0..256 {
    for b in 0..256 {
      product = u8(schoolbook(a, b))
      expect multiply(u8(a), u8(b)) == product and times(u8(a), u8(b)) == product
      if b != 0 { expect divide(product, u8(b)) == a }
    }
  }
}

test "add_scaled agrees with multiply" (factor: u8, pairs: List<(u8, u8)>) {
  var sums = pairs.map(pair => pair.0)
  add_scaled(edit sums, factor, pairs.map(pair => pair.1))
  expect sums == pairs.map(((to, from)) => to ^ multiply(factor, from))
}

expect dot([0x80, 0, 1], [2, 9, 0x10]) == 0x0d
