type Length = Int where 0 <= it <= 1100

fn expect_agreement(lengths: [Length], a: Size, b: Size) {
  var spool = Spool(), plain = List<u8>()
  for length in lengths {
    more = List.filled_by(length, i => u8((plain.size + i) % 251))
    spool.extend(more)
    plain.extend(more)
  }

  (start, end) = (min(a, b) * plain.size / 1100, max(a, b) * plain.size / 1100)
  var output = concat(["kept"])
  spool.copy_to(edit output, start, end)
  expect spool.size == plain.size and output == concat(["kept", plain[start..end]])
}

test "agrees with a plain list" (lengths: List<Length>, a: Length, b: Length) {
  expect_agreement(lengths, a, b)
}

test "bytes may end just before, at or after the end of a page" {
  expect_agreement([each(0, 511, 512, 513), each(0, 1, 512, 1024)], 0, 1100)
}
