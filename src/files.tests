const alphabet = "abcdefghijklmnopqrstuvwxyz"

fn label_of(id: u32, contents: [u8]) -> Label {
  Label { id, size: u32(contents.size), checksum: crc.crc32(0, contents) }
}

fn Assembler.add_part(edit self, id: u32, contents: [u8], start: Size, end: Size) {
  part = Segment { label: label_of(id, contents), offset: start, data: contents[start..end] }
  expect @add(part) == :accepted
}

fn Assembler.collect_texts(edit self) -> List<Text> {
  @collect().map(file => file.contents.utf8_lossy())
}

fn Assembler.wanted(self) -> List<(Int, Int)> {
  @replays().flat_map(replay => replay.ranges.map(range => (Int(range.start), Int(range.end))))
}

type Offset = Int where 0 <= it <= 26

test "after any segments, one replay finishes the file, which is handed over once" (
  parts: List<(Offset, Offset)>,
) {
  var assembler = Assembler()
  assembler.add_part(1, alphabet, 0, 0)
  for (a, b) in parts { assembler.add_part(1, alphabet, min(a, b), max(a, b)) }
  for (start, end) in assembler.wanted() {
    expect assembler.collect().is_empty()
    assembler.add_part(1, alphabet, start, end)
  }

  expect assembler.collect_texts() == [alphabet]

  for (a, b) in parts { assembler.add_part(1, alphabet, min(a, b), max(a, b)) }
  expect assembler.collect().is_empty()
  expect assembler.replays().is_empty()
  expect assembler.held == 0
}

test "files that share an id are kept apart" {
  var assembler = Assembler()
  assembler.add_part(1, "abcd", 0, 2)
  assembler.add_part(1, "wxyz", 2, 4)
  expect assembler.wanted() == [(2, 4), (0, 2)]

  assembler.add_part(1, "wxyz", 0, 2)
  assembler.add_part(1, "abcd", 2, 4)
  expect assembler.collect_texts() == ["wxyz", "abcd"]
}

test "a file that fails its checksum is withheld, and all of it is asked for" {
  var assembler = Assembler()
  assembler.add_part(1, "abcd", 0, 2)
  expect assembler.add(Segment { label: label_of(1, "abcd"), offset: 2, data: "cX" }) == :corrupt
  expect assembler.collect().is_empty()
  expect assembler.wanted() == [(0, 4)]
  expect assembler.held == 0

  assembler.add_part(1, "abcd", 0, 4)
  expect assembler.collect_texts() == ["abcd"]
}

test "unfinished files stay in the order first seen, as others finish or turn out corrupt" {
  var assembler = Assembler()
  for id in 1..=5 { assembler.add_part(u32(6 - id), "ab", 0, 1) }
  assembler.add_part(5, "ab", 1, 2)
  assembler.add_part(3, "ab", 1, 2)
  assembler.add_part(9, "ab", 0, 1)
  expect assembler.add(Segment { label: label_of(4, "ab"), offset: 1, data: "X" }) == :corrupt
  expect assembler.replays().map(replay => replay.label.id) == [4, 2, 1, 9]
}

test "an empty file is finished by its one segment" {
  var assembler = Assembler()
  assembler.add_part(1, "", 0, 0)
  expect assembler.collect_texts() == [""]
}

test "memory is counted for what has arrived, and not for the size on a label" {
  var assembler = Assembler()
  label = Label { id: 1, size: 0xffff_ffff, checksum: 0 }
  for _ in 0..3 {
    _ = assembler.add(Segment { label, offset: 0xffff_fffd, data: "ab" })
  }

  expect assembler.peak_held == file_overhead + piece_overhead + 2
  expect assembler.wanted() == [(0, 0xffff_fffd)]
}

test "the quota counts every file's pieces, and finished files until they're collected" {
  var assembler = Assembler()
  assembler.add_part(1, alphabet, 0, 26)
  expect assembler.peak_held == 1024 + 128 + 26

  assembler.add_part(2, alphabet, 5, 10)
  assembler.add_part(3, alphabet, 0, 3)
  expect assembler.peak_held == 3 * 1024 + 26 + (128 + 5) + (128 + 3)

  // This segment makes two pieces, one on each side of the first.
  expect assembler.collect().size == 1
  assembler.add_part(2, alphabet, 0, 12)
  expect assembler.peak_held == 3 * 1024 + (3 * 128 + 12) + (128 + 3)
}
