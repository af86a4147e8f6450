import ./recorder

fn window_of(bytes: [u8]) -> Window {
  var window = Window()
  for byte in bytes { window.push(byte) }
  window
}

test "reads across the edges of bytes, up to the last bit" {
  window = window_of([0x01, 0x23, 0x45, 0x67, 0x89])
  expect window.word_at(4) == 0x12345678
  expect window.word_at(8) == 0x23456789
  expect window.bits_at(28, 12) == 0x789 and window.bits_at(40, 0) == 0
  expect window.bytes_at(1, 2, :upright) == [0x02, 0x46]
  expect window.bytes_at(20, 2, :inverted) == [0xa9, 0x87]
}

test "reads what a list of single bits holds" (bytes: List<u8>, position: u8, polarity: Polarity) {
  stream = bytes + "x".repeat(32).bytes
  var expected = copy recorder.to_bits(stream)[position..Int(position) + 8 * bytes.size]
  if polarity is :inverted { recorder.invert(edit expected) }
  expect window_of(stream).bytes_at(position, bytes.size, polarity) == recorder.to_bytes(expected)
}

test "dropping old bits moves no position" {
  var window = window_of(List.filled_by(20_000, i => u8(i % 251)))
  position = 8 * 19_000 + each(0..8)
  before = window.word_at(position)
  window.release_before(position)
  expect window.bytes.size == 1000
  expect window.word_at(position) == before
  expect window.end() == 8 * 20_000
}
