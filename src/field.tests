import ./recorder { dual }

test "every product is the one that the recorder works out bit by bit" {
  for a in 0..256 {
    for b in 0..256 {
      expect times(dual(u8(a)), dual(u8(b))) == dual(recorder.product(u8(a), u8(b)))
    }
  }
}

test "every element but zero has an inverse" {
  for a in 1..256 { expect times(u8(a), inverse(u8(a))) == one }
}
