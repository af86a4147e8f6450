// A syndrome is a sum over a word's errors. These lemmas say what such sums show of the errors.
part of reed_solomon

spec fn power(x: u8, exponent: Int) -> u8 {
  if exponent <= 0 { field.one } else { product(power(x, exponent - 1), x) }
}

// The sum of each error times the `j`th power of its place's point.
spec fn moment(errors: [u8], j: Int) -> u8 {
  first = errors.first() else return 0
  product(first, power(point(errors.size - 1), j)) ^ moment(errors[1..], j)
}

// Each error times the polynomial's value at its place's point.
spec fn filtered(errors: [u8], polynomial: [u8]) -> [u8] {
  claim result.size == errors.size
  claim every at in 0..errors.size {
    result[at] == product(errors[at], value_at(polynomial, point(errors.size - 1 - at)))
  }

  first = errors.first() else return []
  [product(first, value_at(polynomial, point(errors.size - 1)))] + filtered(errors[1..], polynomial)
}

spec fn error_count(errors: [u8]) -> Int {
  claim result >= 0 and result == errors.count(error => error != 0)

  first = errors.first() else return 0
  Int(first != 0) + error_count(errors[1..])
}

proof fn regroup(a: u8, b: u8, c: u8, d: u8) { claim (a ^ b) ^ (c ^ d) == (a ^ c) ^ (b ^ d) }

proof fn power_of_point(place: Int, exponent: Int) {
  require exponent >= 0
  claim power(point(place), exponent) == point(place * exponent) and point(place * exponent) != 0

  if exponent > 0 {
    power_of_point(place, exponent - 1)
    field.exponents_add(11 * (place * (exponent - 1)), 11 * place)
  }
}

// This holds because 11 and 255 have no common factor.
proof fn points_differ(a: Int, b: Int) {
  require 0 <= a < 255, 0 <= b < 255, a != b
  claim point(a) != point(b)

  field.exponents_add(11 * a, 11 * b)
}

proof fn value_from_the_top(polynomial: [u8], x: u8) {
  require polynomial.size > 0
  claim value_at(polynomial, x)
    == product(polynomial[0], power(x, polynomial.size - 1)) ^ value_at(polynomial[1..], x)

  spec size = polynomial.size
  if size > 1 {
    value_from_the_top(polynomial[..size - 1], x)
    field.distributes(
      product(polynomial[0], power(x, size - 2)),
      value_at(polynomial[1..size - 1], x),
      x,
    )
    field.associates(polynomial[0], power(x, size - 2), x)
    spec top = product(polynomial[0], power(x, size - 1))
    spec middle = product(value_at(polynomial[1..size - 1], x), x)
    prove value_at(polynomial[1..], x) == middle ^ polynomial[size - 1]
    prove value_at(polynomial, x) == (top ^ middle) ^ polynomial[size - 1]
  }
}

proof fn value_is_moment(errors: [u8], j: Int) {
  require j >= 0
  claim value_at(errors, point(j)) == moment(errors, j)

  if errors.size > 0 {
    value_from_the_top(errors, point(j))
    value_is_moment(errors[1..], j)
    power_of_point(j, errors.size - 1)
    power_of_point(errors.size - 1, j)  // The place and the exponent can change roles.
  }
}

// Multiplying each error by its point moves on to the next moment.
proof fn moments_combine(sum: [u8], a: [u8], b: [u8], factor: u8, j: Int) {
  require j >= 0, a.size == sum.size, b.size == sum.size
  require every at in 0..sum.size {
    sum[at] == product(a[at], point(sum.size - 1 - at)) ^ product(b[at], factor)
  }

  claim moment(sum, j) == moment(a, j + 1) ^ product(moment(b, j), factor)

  if sum.size > 0 {
    spec x = point(sum.size - 1)
    spec weight = power(x, j)
    moments_combine(sum[1..], a[1..], b[1..], factor, j)
    field.distributes(product(a[0], x), product(b[0], factor), weight)
    field.distributes(product(b[0], weight), moment(b[1..], j), factor)
    field.associates(a[0], x, weight)
    field.associates(b[0], factor, weight)
    regroup(
      product(a[0], power(x, j + 1)),
      product(product(b[0], weight), factor),
      moment(a[1..], j + 1),
      product(moment(b[1..], j), factor),
    )
  }
}

proof fn moment_by_horner(errors: [u8], polynomial: [u8], j: Int) {
  require j >= 0, polynomial.size > 0

  spec higher = polynomial[..polynomial.size - 1]
  spec lowest = polynomial[polynomial.size - 1]
  claim moment(filtered(errors, polynomial), j)
    == moment(filtered(errors, higher), j + 1) ^ product(moment(errors, j), lowest)

  prove every at in 0..errors.size {
    filtered(errors, polynomial)[at]
      == product(filtered(errors, higher)[at], point(errors.size - 1 - at))
        ^ product(errors[at], lowest)
  } by {
    spec x = point(errors.size - 1 - at)
    field.distributes(product(value_at(higher, x), x), lowest, errors[at])
    field.associates(errors[at], value_at(higher, x), x)
  }

  moments_combine(filtered(errors, polynomial), filtered(errors, higher), errors, lowest, j)
}

proof fn moment_of_none(errors: [u8], j: Int) {
  require every at in 0..errors.size { errors[at] == 0 }
  claim moment(errors, j) == 0

  if errors.size > 0 { moment_of_none(errors[1..], j) }
}

proof fn moment_of_one(errors: [u8], only: Int, j: Int) {
  require 0 <= only < errors.size, every at in 0..errors.size { at == only or errors[at] == 0 }
  claim moment(errors, j) == product(errors[only], power(point(errors.size - 1 - only), j))

  if only > 0 { moment_of_one(errors[1..], only - 1, j) }
}

proof fn filtering_adds_no_error(errors: [u8], polynomial: [u8]) {
  claim error_count(filtered(errors, polynomial)) <= error_count(errors)

  if errors.size > 0 { filtering_adds_no_error(errors[1..], polynomial) }
}

// The fact that the code rests on: errors can't hide from as many moments in a row as there are
// errors. Filtering out the first error leaves one fewer of each.
proof fn few_errors_show(errors: [u8], from: Int, count: Int) {
  require errors.size <= 255, from >= 0, error_count(errors) <= count
  require every j in from..from + count { moment(errors, j) == 0 }
  decreases errors.size
  claim every at in 0..errors.size { errors[at] == 0 }

  if errors.size > 0 {
    spec rest = errors[1..]
    if errors[0] == 0 {
      few_errors_show(rest, from, count)
    } else {
      spec root = point(rest.size)
      spec filter = [field.one, root]
      prove every x: u8 { value_at(filter, x) == x ^ root }
      prove every j in from..from + count - 1 { moment(filtered(rest, filter), j) == 0 } by {
        prove every at in 0..errors.size {
          filtered(errors, filter)[at]
            == product(errors[at], point(errors.size - 1 - at)) ^ product(errors[at], root)
        } by {
          field.distributes(point(errors.size - 1 - at), root, errors[at])
        }

        moments_combine(filtered(errors, filter), errors, errors, root, j)
        prove filtered(errors, filter)[1..] == filtered(rest, filter)
        prove filtered(errors, filter)[0] == 0
      }

      filtering_adds_no_error(rest, filter)
      few_errors_show(filtered(rest, filter), from, count - 1)
      prove every at in 0..rest.size { rest[at] == 0 } by {
        points_differ(rest.size - 1 - at, rest.size)

        // The filter isn't zero at any other place, so it hid no other error.
        field.has_no_zero_divisors(rest[at], point(rest.size - 1 - at) ^ root)
        prove filtered(rest, filter)[at] == 0  // There were too few of them to hide.
      }

      // So the first error is alone, and can't hide from even one moment.
      moment_of_none(rest, from)
      power_of_point(rest.size, from)
      field.has_no_zero_divisors(errors[0], power(root, from))
      prove moment(errors, from) != 0
    }
  }
}

spec fn difference(a: [u8], b: [u8]) -> [u8] {
  require a.size == b.size
  claim result.size == a.size and every at in 0..a.size { result[at] == a[at] ^ b[at] }

  range_list(0, a.size).map(at => a[at] ^ b[at])
}

proof fn values_add(sum: [u8], a: [u8], b: [u8], x: u8) {
  require a.size == sum.size,
    b.size == sum.size,
    every at in 0..sum.size { sum[at] == a[at] ^ b[at] }
  claim value_at(sum, x) == value_at(a, x) ^ value_at(b, x)

  if sum.size > 0 {
    spec last = sum.size - 1
    values_add(sum[..last], a[..last], b[..last], x)
    field.distributes(value_at(a[..last], x), value_at(b[..last], x), x)
    regroup(
      product(value_at(a[..last], x), x),
      product(value_at(b[..last], x), x),
      a[last],
      b[last],
    )
  }
}

proof fn distance_counts_errors(a: [u8], b: [u8]) {
  require a.size == b.size
  claim error_count(difference(a, b)) == distance(a, b)
}

// A word's syndromes are the moments of its errors.
proof fn errors_make_syndromes(sent: [u8], word: [u8]) {
  require sent.size == word.size, is_codeword(sent)

  spec errors = difference(sent, word)
  claim every j in 112..144 { value_at(word, point(j)) == moment(errors, j) } by {
    values_add(errors, sent, word, point(j))
    value_is_moment(errors, j)
  }
}
