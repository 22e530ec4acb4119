// Arithmetic on bytes, in the field GF(256) with the polynomial x^8 + x^4 + x^3 + x^2 + 1.
// Adding and subtracting are both exclusive or.

const polynomial_low_bits: u8 = 0x1d

// The definition of a product, by shifting and adding.
pub fn multiply(a: u8, b: u8) -> u8 {
  var product: u8 = 0, shifted = a
  for bit in 0..8 {
    if (b >> bit) & 1 == 1 { product ^= shifted }
    shifted = (shifted <<% 1) ^ if shifted >= 0x80 { polynomial_low_bits } else { 0 }
  }

  product
}

// A factor's products with each low half of a byte, and with each high half. Each list fits in one
// vector register, where a single shuffle looks up a whole vector of bytes.
pub data HalfProducts { low: [u8; 16], high: [u8; 16] }

pub const half_products: [HalfProducts; 256] = all_half_products()
const inverses: [u8; 256] = all_inverses()

fn all_half_products() -> [HalfProducts; 256] {
  var all = [HalfProducts { low: [0; 16], high: [0; 16] }; 256]
  for factor in 0..256 {
    for half in 0..16 {
      all[factor].low[half] = multiply(u8(factor), u8(half))
      all[factor].high[half] = multiply(u8(factor), u8(half << 4))
    }
  }

  all
}

// The powers of 2 are all 255 of the bytes that aren't zero, and 2^n times 2^(255 - n) is 1.
fn all_inverses() -> [u8; 256] {
  var powers = [u8(1); 256], all = [u8(0); 256]
  for n in 1..256 { powers[n] = multiply(powers[n - 1], 2) }
  for n in 0..255 { all[powers[n]] = powers[255 - n] }
  all
}

// The same as `multiply`, by table.
pub inline fn times(factor: u8, byte: u8) -> u8 {
  half_products[factor].low[byte & 15] ^ half_products[factor].high[byte >> 4]
}

pub fn divide(a: u8, b: u8) -> u8 {
  require b != 0

  times(inverses[b], a)
}

// The sum of the products of the bytes in the same places.
pub fn dot(a: [u8], b: [u8]) -> u8 {
  require a.size == b.size

  var sum: u8 = 0
  for at, byte in a { sum ^= times(byte, b[at]) }
  sum
}

// Adds `factor` times each byte of `from` to the byte of `to` in the same place.
pub simd fn add_scaled(edit to: [u8], factor: u8, from: [u8]) {
  require to.size == from.size

  if factor == 0 { return }
  HalfProducts { low, high } = half_products[factor]
  for at in 0..to.size { to[at] ^= low[from[at] & 15] ^ high[from[at] >> 4] }
}
