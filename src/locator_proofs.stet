// Why Berlekamp and Massey's algorithm finds a locator that's no longer than the errors need.
part of reed_solomon

spec fn weighed(polynomial: [u8], syndromes: [u8], start: Int) -> u8 {
  lowest = polynomial.last() else return 0
  weighed(polynomial[..polynomial.size - 1], syndromes, start + 1)
    ^ product(lowest, syndromes.get(start) else 0)
}

// Whether these errors, in a word of a valid size, have these syndromes.
spec fn explains(errors: [u8], syndromes: [u8]) -> Bool {
  errors.size <= 255 and every j in 0..syndromes.size { syndromes[j] == moment(errors, 112 + j) }
}

// Whether the locator cancels every run of the first `count` syndromes, and it takes at least as
// many errors as its degree to explain them all.
spec fn is_locator(locator: [u8], syndromes: [u8], count: Int) -> Bool {
  degree = locator.size - 1
  0 <= degree <= count
    and locator[0] == field.one
    and (every start in 0..count - degree { weighed(locator, syndromes, start) == 0 })
    and needs_errors(syndromes, degree)
}

spec fn needs_errors(syndromes: [u8], count: Int) -> Bool {
  every errors: [u8] {
    if explains(errors, syndromes) { count <= error_count(errors) }
  }
}

// Whether a polynomial cancels the runs before `start`, and misses that one by `miss`.
spec fn first_misses(polynomial: [u8], syndromes: [u8], start: Int, miss: u8) -> Bool {
  (every j in 0..start { weighed(polynomial, syndromes, j) == 0 })
    and (start < 0 or weighed(polynomial, syndromes, start) == miss)
}

proof fn weighed_is_moment(polynomial: [u8], errors: [u8], syndromes: [u8], start: Int) {
  require explains(errors, syndromes), 0 <= start <= syndromes.size - polynomial.size
  claim weighed(polynomial, syndromes, start) == moment(filtered(errors, polynomial), 112 + start)

  if polynomial.is_empty() {
    moment_of_none(filtered(errors, polynomial), 112 + start)
  } else {
    weighed_is_moment(polynomial[..polynomial.size - 1], errors, syndromes, start + 1)
    moment_by_horner(errors, polynomial, 112 + start)
  }
}

// A polynomial that cancels as many runs as there are errors has a root at each of them.
proof fn cancels_every_error(polynomial: [u8], errors: [u8], syndromes: [u8], runs: Int) {
  require explains(errors, syndromes),
    error_count(errors) <= runs <= syndromes.size + 1 - polynomial.size
  require every start in 0..runs { weighed(polynomial, syndromes, start) == 0 }
  claim every at in 0..errors.size { filtered(errors, polynomial)[at] == 0 }

  prove every j in 112..112 + runs { moment(filtered(errors, polynomial), j) == 0 } by {
    weighed_is_moment(polynomial, errors, syndromes, j - 112)
  }

  filtering_adds_no_error(errors, polynomial)
  few_errors_show(filtered(errors, polynomial), 112, runs)
}

// So one that misses a later run shows that there are more errors than that.
proof fn late_miss_needs_errors(polynomial: [u8], syndromes: [u8], start: Int, miss: u8) {
  require first_misses(polynomial, syndromes, start, miss), miss != 0
  require 0 <= start <= syndromes.size - polynomial.size
  claim needs_errors(syndromes, start + 1)

  prove every errors: [u8] {
    if explains(errors, syndromes) { start < error_count(errors) }
  } by {
    if explains(errors, syndromes) and error_count(errors) <= start {
      cancels_every_error(polynomial, errors, syndromes, start)
      moment_of_none(filtered(errors, polynomial), 112 + start)
      weighed_is_moment(polynomial, errors, syndromes, start)
    }
  }
}

// Whether `sum` is `a` plus `factor` times `b`.
spec fn is_combination(sum: [u8], a: [u8], b: [u8], factor: u8) -> Bool {
  offset = a.size - b.size
  sum.size == a.size and offset >= 0 and every i in 0..a.size {
    sum[i] == if i < offset { a[i] } else { a[i] ^ product(b[i - offset], factor) }
  }
}

proof fn weights_combine(sum: [u8], a: [u8], b: [u8], factor: u8, syndromes: [u8], start: Int) {
  require is_combination(sum, a, b, factor)
  claim weighed(sum, syndromes, start)
    == weighed(a, syndromes, start) ^ product(weighed(b, syndromes, start), factor)

  if b.is_empty() {
    prove sum == a
  } else {
    spec last = a.size - 1
    spec lowest = b[b.size - 1]
    spec syndrome = syndromes.get(start) else 0
    spec higher = weighed(b[..b.size - 1], syndromes, start + 1)
    weights_combine(sum[..last], a[..last], b[..b.size - 1], factor, syndromes, start + 1)
    field.distributes(a[last], product(lowest, factor), syndrome)
    field.distributes(higher, product(lowest, syndrome), factor)
    field.associates(lowest, factor, syndrome)
    regroup(
      weighed(a[..last], syndromes, start + 1),
      product(higher, factor),
      product(a[last], syndrome),
      product(product(lowest, syndrome), factor),
    )
  }
}

spec fn is_shifted(longer: [u8], polynomial: [u8]) -> Bool {
  longer.starts_with(polynomial) and every i in polynomial.size..longer.size { longer[i] == 0 }
}

proof fn weights_shift(longer: [u8], polynomial: [u8], syndromes: [u8], start: Int) {
  require is_shifted(longer, polynomial)
  claim weighed(longer, syndromes, start)
    == weighed(polynomial, syndromes, start + longer.size - polynomial.size)

  if longer.size > polynomial.size {
    weights_shift(longer[..longer.size - 1], polynomial, syndromes, start + 1)
  }
}
