// Arithmetic on bytes, in the field GF(256) with the polynomial x^8 + x^4 + x^3 + x^2 + 1.
// Adding and subtracting are both exclusive or.

const polynomial_low_bits: u8 = 0x1d

// The definition of a product, by shifting and adding.
pub fn multiply(a: u8, b: u8) -> u8 {
  var product: u8 = 0, shifted = a
  for bit in 0..8 {
    if (b >> bit) & 1 == 1 { product ^= shifted }
    shifted = doubled(shifted)
  }

  product
}

fn doubled(byte: u8) -> u8 {
  (byte <<% 1) ^ if byte >= 0x80 { polynomial_low_bits } else { 0 }
}

// A factor's products with each low half of a byte, and with each high half. Each list fits in one
// vector register, where a single shuffle looks up a whole vector of bytes.
pub data HalfProducts { low: [u8; 16], high: [u8; 16] }

pub const half_products: [HalfProducts; 256] = all_half_products()
const inverses: [u8; 256] = all_inverses()

fn all_half_products() -> [HalfProducts; 256] {
  claim every factor in 0..256 { are_halves_of(result[factor], u8(factor)) }

  var all = [HalfProducts { low: [0; 16], high: [0; 16] }; 256]
  for factor in 0..256 { all[factor] = halves_of(u8(factor)) }

  all
}

fn halves_of(factor: u8) -> HalfProducts {
  claim are_halves_of(result, factor)

  var low = [u8(0); 16], high = [u8(0); 16]
  for half in 0..16 {
    low[half] = multiply(factor, u8(half))
    high[half] = multiply(factor, u8(half * 16))
  }

  HalfProducts { low, high }
}

spec fn are_halves_of(products: HalfProducts, factor: u8) -> Bool {
  every half in 0..16 {
    products.low[half] == multiply(factor, u8(half))
      and products.high[half] == multiply(factor, u8(half * 16))
  }
}

// The powers of 2 are all 255 of the bytes that aren't zero, and 2^n times 2^(255 - n) is 1.
fn all_inverses() -> [u8; 256] {
  var powers = [u8(1); 256], all = [u8(0); 256]
  for n in 1..256 { powers[n] = multiply(powers[n - 1], 2) }
  for n in 0..255 { all[powers[n]] = powers[255 - n] }
  all
}

// The same as `multiply`, by table.
pub inline fn times(factor: u8, byte: u8) -> u8 {
  claim result == multiply(factor, byte)

  prove are_halves_of(half_products[factor], factor)
  proof multiply_distributes(factor, byte & 15, (byte >> 4) << 4)
  prove (byte & 15) ^ ((byte >> 4) << 4) == byte by bits
  half_products[factor].low[byte & 15] ^ half_products[factor].high[byte >> 4]
}

pub fn divide(a: u8, b: u8) -> u8 {
  require b != 0

  times(inverses[b], a)
}

// The sum of the products of the bytes in the same places.
pub fn dot(a: [u8], b: [u8]) -> u8 {
  require a.size == b.size

  var sum: u8 = 0
  for at, byte in a { sum ^= times(byte, b[at]) }
  sum
}

// Adds `factor` times each byte of `from` to the byte of `to` in the same place.
pub simd fn add_scaled(edit to: [u8], factor: u8, from: [u8]) {
  require to.size == from.size

  if factor == 0 { return }
  HalfProducts { low, high } = half_products[factor]
  for at in 0..to.size { to[at] ^= low[from[at] & 15] ^ high[from[at] >> 4] }
}

// The laws that make mixing linear.
pub proof fn multiply_distributes(factor: u8, a: u8, b: u8) {
  claim multiply(factor, a ^ b) == multiply(factor, a) ^ multiply(factor, b) by bits
}

pub proof fn zero_and_one(byte: u8) {
  claim multiply(byte, 0) == 0 and multiply(byte, 1) == byte and multiply(1, byte) == byte by bits
}

// Three bytes are too many to try bit by bit, so this takes the lowest bit off `byte` at each step.
pub proof fn factors_swap(a: u8, b: u8, byte: u8) {
  decreases byte
  claim multiply(a, multiply(b, byte)) == multiply(b, multiply(a, byte))

  if byte == 0 {
    // Both sides are zero.
    zero_and_one(a)
    zero_and_one(b)
  } else {
    half = byte >> 1
    factors_swap(a, b, half)
    by_halves(a, byte)
    by_halves(b, byte)  // The two sides of the claim are split in the same way.
    commutes(a, b)
    zero_and_one(a)
    zero_and_one(b)
    multiply_distributes(a, doubled(multiply(b, half)), if byte & 1 == 1 { b } else { 0 })
    multiply_distributes(b, doubled(multiply(a, half)), if byte & 1 == 1 { a } else { 0 })
    doubling_passes(a, multiply(b, half))
    doubling_passes(b, multiply(a, half))
  }
}

proof fn by_halves(a: u8, b: u8) {
  claim multiply(a, b) == doubled(multiply(a, b >> 1)) ^ (if b & 1 == 1 { a } else { 0 }) by bits
}

proof fn doubling_passes(a: u8, b: u8) {
  claim multiply(a, doubled(b)) == doubled(multiply(a, b)) by bits
}

proof fn commutes(a: u8, b: u8) { claim multiply(a, b) == multiply(b, a) by bits }
