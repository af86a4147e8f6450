import ./recorder { frames_of, no_start, packet }

fn Extractor.extract_all(
  edit self,
  frames: [List<u8>],
  follows_gap: Bool = false,
) -> List<List<u8>> {
  var packets = List<List<u8>>()
  for i, bytes in frames {
    parsed = frame.parse(bytes) else panic("the recorder's frames are good")
    packets.append(@extract(parsed, follows_gap and i == 0))
  }

  packets.filter(bytes => payload_for(bytes, 7) is not none)
}

fn extracted(frames: [List<u8>]) -> List<List<u8>> {
  var extractor = Extractor()
  extractor.extract_all(frames)
}

// Packets whose payloads have these sizes, each filled with its own byte.
fn packets_of(sizes: [Int]) -> List<List<u8>> {
  List.filled_by(sizes.size, i => packet(7, List.filled(sizes[i], u8.wrap(i))))
}

type Small = Int where 1 <= it <= 40

test "exactly the packets that touch no lost frame come out" (
  sizes: List<Small>,
  room: Small,
  is_lost: List<Bool>,
) {
  sent = packets_of(sizes.map(size => Int(size)))
  var kept = List<List<u8>>()
  for i, bytes in frames_of(sent, room + 10, first_count: 0xfffffe) {
    if is_lost.get(i) != true { kept.push(bytes) }
  }

  var expected = List<List<u8>>(), at = 0
  for bytes in sent {
    touched = List.filled_by(bytes.size, i => (at + i) / room)
    if touched.all(i => is_lost.get(i) != true) { expected.push(bytes) }
    at += bytes.size
  }

  expect extracted(kept) == expected
}

test "fragments aren't joined across a missing frame, even if their sizes fit" {
  sent = packets_of([4, 14, 14, 14])
  frames = frames_of(sent, 30)
  expect extracted(frames[..1] + frames[2..]) == [sent[0], sent[3]]
}

test "fragments aren't joined across a gap in the stream, even if the counts follow on" {
  sent = packets_of([4, 14, 14, 14])
  var extractor = Extractor()
  expect extractor.extract_all(frames_of(sent, 30, first_count: 1)[..1]) == [sent[0]]

  // It's another channel's frame that comes first after the gap.
  after = frames_of([packet(8, "x")], 30, channel: 2) + frames_of(sent, 30)[2..]
  expect extractor.extract_all(after, follows_gap: true) == [sent[3]]
}

test "other channels' frames and idle frames may interrupt a packet" {
  [a, b] = packets_of([10, 10]) else panic("there are two")
  frames = [
    recorder.frame(1, 0, 0, a[..8]),
    recorder.frame(2, 0, 0, b[..8]),
    recorder.frame(63, 0, 0, "nonsense"),
    recorder.frame(1, 1, recorder.only_filler, "nonsense"),
    recorder.frame(2, 1, no_start, b[8..]),
    recorder.frame(1, 2, no_start, a[8..]),
  ]
  expect extracted(frames) == [b, a]
}

test "a packet whose length disagrees with the pointer is dropped" {
  var sent = packets_of([24, 4])
  sent[0][5] = each(22, 24, 200)
  expect extracted(frames_of(sent, 30)) == [sent[1]]
}

test "a packet that ends early in a frame with no pointer is dropped" {
  var sent = packets_of([34, 4])
  sent[0][5] = 30
  expect extracted(frames_of(sent, 30)) == [sent[1]]
}

test "the largest packet comes through the smallest and the largest frames" {
  sent = packets_of([65_536, 1])
  expect extracted(frames_of(sent, each(11, 2048))) == sent
}
