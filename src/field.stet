// Arithmetic in the Reed-Solomon code's field of 256 elements. An element is kept as the byte that
// it's sent as, in the dual basis, so nothing needs converting. A sum is an XOR.
part field_rules

// How many elements aren't zero. Each of them is a power of α.
const order = 255

// The powers of α, twice over so that a sum of two logarithms needs no remainder.
const powers: List<u8> = powers_of_alpha(2 * order)

const logarithms: List<u8> = List.filled_by(256, byte => u8(powers.find(u8(byte)) else 0))

const products: List<u8> =
  List.filled_by(256 * 256, i => product_by_logarithms(u8(i % 256), u8(i / 256)))

pub const one: u8 = 0x7b

fn powers_of_alpha(count: Size) -> List<u8> {
  var bytes: List<u8> = [one, 0xaf, 0x99, 0xfa, 0x86, 0xec, 0xef, 0x8d]

  // The field's polynomial says that α⁸ = α⁷ + α² + α + 1.
  for i in 0..count - 8 {
    bytes.push(bytes[i + 7] ^ bytes[i + 2] ^ bytes[i + 1] ^ bytes[i])
  }

  bytes
}

pub fn alpha_to(exponent: Size) -> u8 {
  claim result == exp(exponent)

  powers[exponent % order]
}

pub fn times(a: u8, b: u8) -> u8 {
  claim result == product(a, b)

  products[256 * Int(b) + a]
}

fn product_by_logarithms(a: u8, b: u8) -> u8 {
  if a == 0 or b == 0 { 0 } else { powers[Int(logarithms[a]) + logarithms[b]] }
}

pub fn inverse(a: u8) -> u8 {
  require a != 0
  claim product(a, result) == one

  alpha_to(order - logarithms[a])
}
