// The terms in the claims about repairs. They take their numbers from README.md, and not from the
// code's constants.
part of reed_solomon

// Whether `sent` is a valid codeword that's within 16 bytes of `word`.
pub spec fn is_near(sent: [u8], word: [u8]) -> Bool {
  sent.size == word.size and is_codeword(sent) and distance(sent, word) <= 16
}

// A multiple of the generator is zero at each of its roots.
spec fn is_codeword(word: [u8]) -> Bool {
  every j in 112..=143 { value_at(word, point(j)) == 0 }
}

// How many of `a`'s bytes aren't the same in `b`.
pub spec fn distance(a: [u8], b: [u8]) -> Int {
  range_list(0, a.size).count(at => b.get(at) != a[at])
}

spec fn point(place: Int) -> u8 { field.exp(11 * place) }

spec fn value_at(polynomial: [u8], x: u8) -> u8 {
  lowest = polynomial.last() else return 0
  product(value_at(polynomial[..polynomial.size - 1], x), x) ^ lowest
}

// The harm that must never happen: damage to 32 bytes or fewer passes for a valid codeword.
pub proof fn codewords_are_far_apart(a: [u8], b: [u8]) {
  require a.size == b.size <= 255, is_codeword(a), is_codeword(b), distance(a, b) <= 32
  claim a == b

  errors_make_syndromes(a, b)
  distance_counts_errors(a, b)
  few_errors_show(difference(a, b), 112, 32)
}
