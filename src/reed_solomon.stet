// Repairs one codeword of CCSDS's RS(255,223) code. A word, like any other polynomial here, has its
// highest coefficient first. So the zeros that a short codeword begins with can be left out.
part error_sums, locator_proofs, reed_solomon_rules, root_proofs

import ./field { product, times }

pub const max_message_size = 223
pub const check_size = 32
const max_errors = 16

// The generator's roots are α^(11j), for 32 values of j from 112.
const root_step = 11
const first_root = 112

// Returns the valid codeword that's within 16 bytes of `word`, if there is one.
pub fn repair(word: [u8]) -> List<u8>? {
  require word.size <= max_message_size + check_size
  claim if result is some(repaired) { is_near(repaired, word) }
  claim every sent: [u8] {
    if is_near(sent, word) { result is some(repaired) and repaired == sent }
  }

  claim never panics

  syndromes = syndromes_of(word)
  if are_zero(syndromes) {
    proof only_itself_is_near(word)
    return copy word
  }

  locator = locator_for(syndromes)
  proof near_words_are_restored(word, locator, syndromes)
  if locator.size - 1 > max_errors { return none }

  repaired = try corrected(word, locator, syndromes)
  if are_zero(syndromes_of(repaired)) { repaired } else { none }
}

// The element that stands for a place in a word. Places count back from the last byte.
fn point_of(place: Size) -> u8 {
  claim result == point(place)

  field.alpha_to(root_step * place)
}

// A word's values at the generator's roots, which depend only on its errors.
fn syndromes_of(word: [u8]) -> List<u8> {
  claim result.size == 32 and every j in 0..32 { result[j] == value_at(word, point(112 + j)) }
  claim are_zero(result) == is_codeword(word)

  List.filled_by(check_size, j => evaluate(word, point_of(first_root + j)))
}

fn are_zero(syndromes: [u8]) -> Bool { syndromes.all(syndrome => syndrome == 0) }

// Berlekamp and Massey's algorithm. It finds the shortest polynomial that cancels every run of
// syndromes. With at most 16 errors, its roots are just the points of their places.
fn locator_for(syndromes: [u8]) -> List<u8> {
  claim is_locator(result, syndromes, syndromes.size)

  var locator: List<u8> = [field.one]

  // The locator as it was before it last grew, and what it missed by.
  var earlier = List<u8>(), earlier_miss = field.one
  for count in 0..syndromes.size {
    invariant is_locator(locator, syndromes, count)
    invariant earlier_miss != 0 and first_misses(earlier, syndromes, locator.size - 2, earlier_miss)
    invariant earlier.size + locator.size <= count + 2

    start = count + 1 - locator.size
    miss = weigh(locator, syndromes, start)
    if miss == 0 { continue }

    // Line up the two misses, so that they cancel.
    growth = start - (locator.size - 2)
    ours = shifted(locator, max(growth, 0))
    theirs = shifted(earlier, max(-growth, 0))
    factor = times(field.inverse(earlier_miss), miss)
    next = combined(ours, theirs, factor)
    prove every run in 0..count + 2 - next.size { weighed(next, syndromes, run) == 0 } by {
      field.associates(earlier_miss, field.inverse(earlier_miss), miss)
      weights_shift(ours, locator, syndromes, run)
      weights_shift(theirs, earlier, syndromes, run)
      weights_combine(next, ours, theirs, factor, syndromes, run)
    }

    proof late_miss_needs_errors(locator, syndromes, start, miss)
    if growth > 0 { (earlier, earlier_miss) = (locator, miss) }
    locator = next
  }

  locator
}

// Corrects the word at each of the locator's roots, unless some of them aren't in it. That includes
// any at the zeros that weren't sent.
fn corrected(word: [u8], locator: [u8], syndromes: [u8]) -> List<u8>? {
  proved require word.size <= 255 and 1 <= locator.size <= syndromes.size and locator[0] != 0
  claim (result is not none) == has_all_roots(locator, word.size)
  claim if result is some(repaired) {
    repaired == with_corrections(word, locator, syndromes)
      and distance(repaired, word) < locator.size
  }

  places = root_places(locator, word.size)
  if places.size != locator.size - 1 { return none }

  var repaired = copy word
  for done, place in places {
    invariant repaired.size == word.size and every at in 0..word.size {
      repaired[at]
        == if places[..done].has(word.size - 1 - at) {
          with_corrections(word, locator, syndromes)[at]
        } else {
          word[at]
        }
    }

    proof scale_is_not_zero(locator, word.size, place)
    at = word.size - 1 - place
    repaired[at] = word[at] ^ error_at(place, locator, syndromes)
  }

  prove every at in 0..word.size {
    repaired[at] == with_corrections(word, locator, syndromes)[at]
  } by {
    cases is_root(locator, word.size - 1 - at)
  }

  prove repaired == with_corrections(word, locator, syndromes)
  proof corrections_are_few(word, locator, syndromes)
  repaired
}

// The places in a word of this size whose points are roots of the locator.
fn root_places(locator: [u8], size: Size) -> List<Size> {
  claim result.size == root_count(locator, size)
  claim every place: Size {
    result.has(place) == (place < size and is_root(locator, place))
  }

  var places = List<Size>()
  for place in 0..size {
    invariant places.size == root_count(locator, place)
    invariant every earlier: Size {
      places.has(earlier) == (earlier < place and is_root(locator, earlier))
    }

    if evaluate(locator, point_of(place)) == 0 { places.push(place) }
  }

  places
}

// Forney's algorithm. Without this place's root, the locator cancels every error but this one.
fn error_at(place: Size, locator: [u8], syndromes: [u8]) -> u8 {
  claim if is_root(locator, place) { result == correction(place, locator, syndromes) }

  others = without_root(locator, point_of(place))
  scale = times(evaluate(others, point_of(place)), point_of(first_root * place))
  times(weigh(others, syndromes, 0), field.inverse(scale))
}

fn evaluate(polynomial: [u8], x: u8) -> u8 {
  claim result == value_at(polynomial, x)

  var value: u8 = 0
  for coefficient in polynomial { value = times(value, x) ^ coefficient }

  value
}

// The sum of each coefficient times a syndrome. The lowest has the one at `start`, and so on up.
fn weigh(polynomial: [u8], syndromes: [u8], start: Size) -> u8 {
  require start + polynomial.size <= syndromes.size
  claim result == weighed(polynomial, syndromes, start)

  end = start + polynomial.size
  var sum: u8 = 0
  for i, coefficient in polynomial {
    invariant sum == weighed(polynomial[..i], syndromes, end - i)

    sum ^= times(coefficient, syndromes[end - 1 - i])
  }

  sum
}

// Divides by x + `root`.
fn without_root(polynomial: [u8], root: u8) -> List<u8> {
  claim result == quotient(polynomial, root)

  List.filled_by(polynomial.size - 1, i => evaluate(polynomial[..i + 1], root))
}

// Adds `factor` times `b` to `a`.
fn combined(a: [u8], b: [u8], factor: u8) -> List<u8> {
  require b.size <= a.size
  claim is_combination(result, a, b, factor)

  offset = a.size - b.size
  List.filled_by(a.size, i => a[i] ^ if i < offset { 0 } else { times(b[i - offset], factor) })
}

// Multiplies by a power of x.
fn shifted(polynomial: [u8], exponent: Size) -> List<u8> {
  claim result.size == polynomial.size + exponent and is_shifted(result, polynomial)

  polynomial + List.filled(exponent, u8(0))
}
