// Repairs one codeword of CCSDS's RS(255,223) code. A word, like any other polynomial here, has its
// highest coefficient first. So the zeros that a short codeword begins with can be left out.
import ./field { times }

pub const max_message_size = 223
pub const check_size = 32
const max_errors = 16

// The generator's roots are α^(11j), for 32 values of j from 112.
const root_step = 11
const first_root = 112

// Returns the valid codeword that's within 16 bytes of `word`, if there is one.
pub fn repair(word: [u8]) -> List<u8>? {
  require word.size <= max_message_size + check_size

  syndromes = syndromes_of(word)
  if are_zero(syndromes) { return copy word }

  // A place counts back from the last byte. A root at one of the zeros that weren't sent isn't
  // looked for, and so leaves too few.
  locator = locator_for(syndromes)
  places = List
    .filled_by(word.size, place => place)
    .filter(place => { evaluate(locator, point_of(place)) == 0 })
  if places.size != locator.size - 1 or places.size > max_errors { return none }

  var repaired = copy word
  for place in places {
    repaired[word.size - 1 - place] ^= error_at(place, locator, syndromes)
  }

  if are_zero(syndromes_of(repaired)) { repaired } else { none }
}

// The element that stands for a place in a word.
fn point_of(place: Size) -> u8 { field.alpha_to(root_step * place) }

// A word's values at the generator's roots, which depend only on its errors.
fn syndromes_of(word: [u8]) -> List<u8> {
  List.filled_by(check_size, j => evaluate(word, point_of(first_root + j)))
}

fn are_zero(syndromes: [u8]) -> Bool { syndromes.all(syndrome => syndrome == 0) }

// Berlekamp and Massey's algorithm. It finds the shortest polynomial that cancels every run of
// syndromes. With at most 16 errors, its roots are just the points of their places.
fn locator_for(syndromes: [u8]) -> List<u8> {
  var locator: List<u8> = [field.one]

  // The locator as it was before it last grew, scaled so that it missed by one.
  var earlier = List<u8>()
  for end in 1..=syndromes.size {
    start = end - locator.size
    miss = weigh(locator, syndromes[start..end])
    if miss == 0 { continue }

    // Line up the two misses, so that they cancel.
    growth = start - (locator.size - 2)
    if growth > 0 {
      longer = add(shifted(locator, growth), scaled(earlier, miss))
      earlier = scaled(locator, field.inverse(miss))
      locator = longer
    } else {
      locator = add(locator, shifted(scaled(earlier, miss), -growth))
    }
  }

  locator
}

// Forney's algorithm. Without this place's root, the locator cancels every error but this one.
fn error_at(place: Size, locator: [u8], syndromes: [u8]) -> u8 {
  others = without_root(locator, point_of(place))
  scale = times(evaluate(others, point_of(place)), point_of(first_root * place))
  times(weigh(others, syndromes[..others.size]), field.inverse(scale))
}

fn evaluate(polynomial: [u8], x: u8) -> u8 {
  var value: u8 = 0
  for coefficient in polynomial { value = times(value, x) ^ coefficient }
  value
}

// The sum of each coefficient times its syndrome. The lowest coefficient has the first.
fn weigh(polynomial: [u8], syndromes: [u8]) -> u8 {
  var sum: u8 = 0
  for i, coefficient in polynomial {
    sum ^= times(coefficient, syndromes[polynomial.size - 1 - i])
  }

  sum
}

// Divides by x + `root`.
fn without_root(polynomial: [u8], root: u8) -> List<u8> {
  List.filled_by(polynomial.size - 1, i => evaluate(polynomial[..i + 1], root))
}

fn add(longer: [u8], shorter: [u8]) -> List<u8> {
  offset = longer.size - shorter.size
  List.filled_by(longer.size, i => if i < offset {
    longer[i]
  } else {
    longer[i] ^ shorter[i - offset]
  })
}

fn scaled(polynomial: [u8], factor: u8) -> List<u8> { polynomial.map(each => times(each, factor)) }

// Multiplies by a power of x.
fn shifted(polynomial: [u8], exponent: Size) -> List<u8> {
  polynomial + List.filled(exponent, u8(0))
}
