fn payload(numbers: [u32], data: [u8]) -> List<u8> {
  var bytes = List<u8>()
  for number in numbers { bytes.put_be32(number) }
  bytes + data
}

test "reads the label, the offset and the data" {
  expect parse(payload([7, 5, 99, 3], "ab"))
    == Segment { label: Label { id: 7, size: 5, checksum: 99 }, offset: 3, data: "ab" }
}

test "data has to be inside its file" {
  expect parse(payload([7, 5, 99, each(4, 6)], "ab")) is none
  expect parse(payload([7, 0xffff_ffff, 99, 0xffff_ffff], "ab")) is none
}

test "an empty file has the checksum 0" {
  expect parse(payload([7, 0, 0, 0], "")) is not none
  expect parse(payload([7, 0, 1, 0], "")) is none
}

test "a header that's cut short is refused" {
  expect parse(payload([7, 0, 0, 0], "")[..each(0..16)]) is none
}
