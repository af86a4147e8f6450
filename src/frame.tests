import codec
import ./recorder

test "reads a frame whose check was worked out by Python's binascii" {
  bytes = codec.from_hex("4a8501020300000261626364c9bd") else panic("it's hex")
  expect parse(bytes) == Frame { channel: 5, count: 0x010203, pointer: 2, data: "abcd".bytes }
}

test "any one flipped bit fails the check" {
  var bytes = recorder.frame(5, 9, 0, "abcd")
  bytes[each(0..14)] ^= u8(1 << each(0..8))
  expect parse(bytes) is none
}

test "another version isn't a frame, even with a good check" {
  var bytes = copy recorder.frame(5, 9, 0, "abcd")[..12]
  bytes[0] ^= each(0x40, 0x80, 0xc0)
  expect parse(recorder.with_check(bytes)) is none
}

test "the pointer has to be inside the data" {
  expect parse(recorder.frame(5, 9, 3, "abcd"))?.pointer == 3
  expect parse(recorder.frame(5, 9, each(4, 0x7fd), "abcd")) is none
}

test "a frame needn't start a packet" {
  expect parse(recorder.frame(5, 9, recorder.no_start, "abcd"))
    == Frame { channel: 5, count: 9, pointer: none, data: "abcd".bytes }
}

test "an idle frame has no data" {
  expect parse(recorder.frame(63, 9, 0, "abcd"))?.data.size == 0
  expect parse(recorder.frame(5, 9, recorder.only_filler, "abcd"))?.data.size == 0
}

test "the count wraps after 24 bits" {
  expect parse(recorder.frame(5, 0xffff, 0, "a"))?.next_count() == 0x10000
  expect parse(recorder.frame(5, 0xffffff, 0, "a"))?.next_count() == 0
}
