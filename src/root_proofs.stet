// Why a locator's roots are just the places of the errors, and Forney's algorithm gives their
// values.
part of reed_solomon

spec fn is_root(polynomial: [u8], place: Int) -> Bool { value_at(polynomial, point(place)) == 0 }

// How many of the places below `size` are roots.
spec fn root_count(polynomial: [u8], size: Int) -> Int {
  claim result >= 0

  if size <= 0 {
    0
  } else {
    root_count(polynomial, size - 1) + Int(is_root(polynomial, size - 1))
  }
}

// Whether a polynomial has as many roots in a word of this size as its degree allows.
spec fn has_all_roots(polynomial: [u8], size: Int) -> Bool {
  size <= 255 and root_count(polynomial, size) == polynomial.size - 1 and polynomial[0] != 0
}

spec fn quotient(polynomial: [u8], root: u8) -> [u8] {
  claim result.size == max(polynomial.size - 1, 0)
  claim every i in 0..result.size { result[i] == value_at(polynomial[..i + 1], root) }

  range_list(0, max(polynomial.size - 1, 0)).map(i => value_at(polynomial[..i + 1], root))
}

// What Forney's algorithm divides by.
spec fn scale_at(locator: [u8], place: Int) -> u8 {
  product(value_at(quotient(locator, point(place)), point(place)), point(112 * place))
}

// What a repair adds to the byte at a place.
spec fn correction(place: Int, locator: [u8], syndromes: [u8]) -> u8 {
  scale = scale_at(locator, place)
  if not is_root(locator, place) or scale == 0 { return 0 }
  product(weighed(quotient(locator, point(place)), syndromes, 0), field.inverse(scale))
}

spec fn with_corrections(word: [u8], locator: [u8], syndromes: [u8]) -> [u8] {
  claim result.size == word.size and every at in 0..word.size {
    result[at] == word[at] ^ correction(word.size - 1 - at, locator, syndromes)
  }

  range_list(0, word.size).map(at => word[at] ^ correction(word.size - 1 - at, locator, syndromes))
}

proof fn division_is_right(polynomial: [u8], root: u8, x: u8) {
  require polynomial.size > 0
  claim value_at(polynomial, x)
    == product(value_at(quotient(polynomial, root), x), x ^ root) ^ value_at(polynomial, root)

  spec higher = polynomial[..polynomial.size - 1]
  if higher.size > 0 {
    spec rest = value_at(higher, root)
    spec part = value_at(quotient(higher, root), x)
    division_is_right(higher, root, x)
    prove value_at(quotient(polynomial, root), x) == product(part, x) ^ rest
    field.distributes(product(part, x ^ root), rest, x)
    field.distributes(product(part, x), rest, x ^ root)
    field.associates(part, x ^ root, x)
    spec top = product(product(part, x), x ^ root)
    spec lowest = polynomial[higher.size]
    prove (top ^ (product(rest, x) ^ product(rest, root))) ^ (product(rest, root) ^ lowest)
      == (top ^ product(rest, x)) ^ lowest by bits
  }
}

proof fn other_roots_stay(polynomial: [u8], place: Int) {
  require polynomial.size > 0, polynomial[0] != 0, 0 <= place < 255, is_root(polynomial, place)

  spec others = quotient(polynomial, point(place))
  claim others.size > 0 and others[0] != 0
  claim every other in 0..255 {
    if other != place and is_root(polynomial, other) { is_root(others, other) }
  } by {
    division_is_right(polynomial, point(place), point(other))
    points_differ(place, other)
    field.has_no_zero_divisors(value_at(others, point(other)), point(other) ^ point(place))
  }
}

proof fn root_counts_compare(fewer: [u8], more: [u8], size: Int) {
  require every place in 0..size {
    if is_root(fewer, place) { is_root(more, place) }
  }

  claim root_count(fewer, size) <= root_count(more, size)
}

proof fn degree_limits_roots(polynomial: [u8], size: Int) {
  require polynomial.size > 0, polynomial[0] != 0, size <= 255
  decreases size
  claim root_count(polynomial, size) < polynomial.size

  if size > 0 and is_root(polynomial, size - 1) {
    spec others = quotient(polynomial, point(size - 1))
    other_roots_stay(polynomial, size - 1)
    root_counts_compare(polynomial, others, size - 1)
    degree_limits_roots(others, size - 1)
  } else if size > 0 {
    degree_limits_roots(polynomial, size - 1)
  }
}

// No root is repeated, so Forney's algorithm never divides by zero.
proof fn scale_is_not_zero(locator: [u8], size: Int, place: Int) {
  require has_all_roots(locator, size), 0 <= place < size, is_root(locator, place)
  claim scale_at(locator, place) != 0

  spec others = quotient(locator, point(place))
  other_roots_stay(locator, place)
  degree_limits_roots(others, size)

  // With this root too, the quotient would have every root that the locator has.
  if is_root(others, place) { root_counts_compare(locator, others, size) }
  field.has_no_zero_divisors(value_at(others, point(place)), point(112 * place))
}

// If every error is at a root, and there are no more roots than errors, every root is an error.
proof fn roots_cover_errors(locator: [u8], errors: [u8]) {
  require every at in 0..errors.size { errors[at] == 0 or is_root(locator, errors.size - 1 - at) }
  claim error_count(errors) <= root_count(locator, errors.size)
  claim if error_count(errors) == root_count(locator, errors.size) {
    every at in 0..errors.size {
      errors[at] != 0 or not is_root(locator, errors.size - 1 - at)
    }
  }

  if errors.size > 0 { roots_cover_errors(locator, errors[1..]) }
}

proof fn correction_is_the_error(locator: [u8], errors: [u8], syndromes: [u8], at: Int) {
  require explains(errors, syndromes),
    has_all_roots(locator, errors.size),
    locator.size <= syndromes.size
  require every i in 0..errors.size { (errors[i] != 0) == is_root(locator, errors.size - 1 - i) }
  require 0 <= at < errors.size
  claim correction(errors.size - 1 - at, locator, syndromes) == errors[at]

  spec place = errors.size - 1 - at
  if errors[at] != 0 {
    spec others = quotient(locator, point(place))
    spec scale = scale_at(locator, place)
    other_roots_stay(locator, place)
    scale_is_not_zero(locator, errors.size, place)
    weighed_is_moment(others, errors, syndromes, 0)
    moment_of_one(filtered(errors, others), at, 112)
    power_of_point(place, 112)
    field.associates(errors[at], value_at(others, point(place)), point(112 * place))
    field.associates(errors[at], scale, field.inverse(scale))
  }
}

// With at most 16 errors, the locator has a root for each, and the corrections undo them.
proof fn corrections_restore(sent: [u8], word: [u8], locator: [u8], syndromes: [u8]) {
  require word.size <= 255, is_near(sent, word), is_locator(locator, syndromes, 32)
  require syndromes.size == 32, every j in 0..32 { syndromes[j] == value_at(word, point(112 + j)) }
  claim locator.size <= 17 and has_all_roots(locator, word.size)
  claim with_corrections(word, locator, syndromes) == sent

  spec errors = difference(sent, word)
  errors_make_syndromes(sent, word)
  distance_counts_errors(sent, word)

  // The degree is at most 16, which leaves at least 16 runs of syndromes that the locator cancels.
  prove locator.size - 1 <= error_count(errors)
  cancels_every_error(locator, errors, syndromes, 16)
  prove every at in 0..word.size { errors[at] == 0 or is_root(locator, word.size - 1 - at) } by {
    field.has_no_zero_divisors(errors[at], value_at(locator, point(word.size - 1 - at)))
  }

  roots_cover_errors(locator, errors)
  degree_limits_roots(locator, word.size)
  prove every at in 0..word.size {
    sent[at] == word[at] ^ correction(word.size - 1 - at, locator, syndromes)
  } by {
    correction_is_the_error(locator, errors, syndromes, at)
  }
}

proof fn near_words_are_restored(word: [u8], locator: [u8], syndromes: [u8]) {
  require word.size <= 255, is_locator(locator, syndromes, 32)
  require syndromes.size == 32, every j in 0..32 { syndromes[j] == value_at(word, point(112 + j)) }
  claim every sent: [u8] {
    if is_near(sent, word) {
      locator.size <= 17
        and has_all_roots(locator, word.size)
        and with_corrections(word, locator, syndromes) == sent
    }
  } by {
    corrections_restore(sent, word, locator, syndromes)
  }
}

proof fn only_itself_is_near(word: [u8]) {
  require word.size <= 255, is_codeword(word)
  claim every sent: [u8] {
    if is_near(sent, word) { sent == word }
  } by {
    codewords_are_far_apart(sent, word)
  }
}

proof fn corrections_are_few(word: [u8], locator: [u8], syndromes: [u8]) {
  spec repaired = with_corrections(word, locator, syndromes)
  claim distance(repaired, word) <= root_count(locator, word.size)

  roots_cover_errors(locator, difference(repaired, word))
  distance_counts_errors(repaired, word)
}
