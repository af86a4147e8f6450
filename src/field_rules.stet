// Why the tables make a field, and that it's the one in README.md. The build checks each fact about
// one or two elements, and the other laws follow from those.
part of field

pub spec fn product(a: u8, b: u8) -> u8 {
  opaque
  products[256 * b + a]
}

// α to a power.
pub spec fn exp(exponent: Int) -> u8 {
  opaque
  powers[exponent.floor_mod(255)]
}

// A proof knows a constant by its value and its type, so the type says what the verdict means.
const verdict: Verdict = check_tables()

type Verdict { has_passed: Bool }
  claim if @has_passed {
    every i in 0..256 * 256 { is_pair_right(i) }
  }

fn check_tables() -> Verdict {
  for i in 0..256 * 256 {
    if not check_pair(i) { return Verdict { has_passed: false } }
  }

  Verdict { has_passed: true }
}

spec fn is_pair_right(i: Int) -> Bool {
  opaque

  0 <= i < 256 * 256 and check_pair(i)
}

// Takes two bytes both as elements and as exponents.
fn check_pair(i: Size) -> Bool {
  require i < 256 * 256
  claim never panics

  (a, b) = (u8(i / 256), u8(i % 256))
  are_elements_right(a, b) and (a == 255 or b == 255 or are_powers_right(a, b))
}

fn are_elements_right(a: u8, b: u8) -> Bool {
  alpha = alpha_to(1)
  times(a, 0) == 0
    and times(a, one) == a
    and times(a, b) == times(b, a)
    and times(a ^ b, alpha) == times(a, alpha) ^ times(b, alpha)
    and (a == 0 or alpha_to(logarithms[a]) == a and times(a, alpha_to(255 - logarithms[a])) == one)
}

fn are_powers_right(i: Size, j: Size) -> Bool {
  alpha_to(i) != 0
    and (alpha_to(i) == alpha_to(j)) == (i == j)
    and times(alpha_to(i), alpha_to(j)) == alpha_to(i + j)
}

proof fn tables_are_right(a: u8, b: u8) {
  claim are_elements_right(a, b) and (a == 255 or b == 255 or are_powers_right(a, b))

  prove verdict.has_passed and is_pair_right(256 * a + b)
}

// The dual basis, and the polynomial x⁸+x⁷+x²+x+1.
pub proof fn is_the_recorders_field() {
  claim exp(7) == 0x8d and exp(6) == 0xef and exp(5) == 0xec and exp(4) == 0x86
  claim exp(3) == 0xfa and exp(2) == 0x99 and exp(1) == 0xaf and exp(0) == 0x7b
  claim exp(8) ^ exp(7) ^ exp(2) ^ exp(1) ^ exp(0) == 0
}

pub proof fn commutes(a: u8, b: u8) {
  about product(a, b)
  claim product(a, b) == product(b, a)
  claim if b == 0 { product(a, b) == 0 }
  claim if b == one { product(a, b) == a }

  tables_are_right(a, b)
}

pub proof fn exponents_add(i: Int, j: Int) {
  claim product(exp(i), exp(j)) == exp(i + j) and exp(i) != 0
  claim (exp(i) == exp(j)) == (i.floor_mod(255) == j.floor_mod(255))

  tables_are_right(u8(i.floor_mod(255)), u8(j.floor_mod(255)))
}

spec fn log(a: u8) -> Int {
  opaque

  claim result >= 0 and (a == 0 or exp(result) == a) by { tables_are_right(a, a) }

  logarithms[a]
}

pub proof fn has_no_zero_divisors(a: u8, b: u8) {
  claim (product(a, b) == 0) == (a == 0 or b == 0)

  exponents_add(log(a), log(b))
}

pub proof fn associates(a: u8, b: u8, c: u8) {
  claim product(product(a, b), c) == product(a, product(b, c))

  exponents_add(log(a), log(b))
  exponents_add(log(b), log(c))
  exponents_add(log(a) + log(b), log(c))
  exponents_add(log(a), log(b) + log(c))
}

pub proof fn distributes(a: u8, b: u8, c: u8) {
  claim product(a ^ b, c) == product(a, c) ^ product(b, c)

  distributes_by_power(a, b, log(c))
}

proof fn distributes_by_power(a: u8, b: u8, n: Int) {
  require n >= 0
  claim product(a ^ b, exp(n)) == product(a, exp(n)) ^ product(b, exp(n))

  if n > 0 {
    distributes_by_power(a, b, n - 1)
    exponents_add(n - 1, 1)
    tables_are_right(product(a, exp(n - 1)), product(b, exp(n - 1)))
    associates(a, exp(n - 1), exp(1))
    associates(b, exp(n - 1), exp(1))
    associates(a ^ b, exp(n - 1), exp(1))
  }
}
