fn breaks_among(frames: [(Channel, Count)]) -> Int {
  var continuity = Continuity()
  for (channel, count) in frames {
    continuity.add(Frame { channel, count, pointer: none, data: [] })
  }

  continuity.breaks
}

test "a jump forward, a jump back and a repeat are each one break" {
  count: Count = each(7, 16_777_215, 4, 0, 5)
  expect breaks_among([(1, 5), (1, count), (1, (count + 1) % 16_777_216)]) == 1
}

test "only 0 follows on from the highest count" {
  expect breaks_among([(1, 16_777_214), (1, 16_777_215), (1, 0), (1, 1)]) == 0
  expect breaks_among([(1, 16_777_215), (1, each(1, 16_777_215))]) == 1
  expect breaks_among([(1, 65_535), (1, 0)]) == 1
}

test "each channel has its own count, and its first frame is no break" {
  expect breaks_among([(0, 9), (62, 3), (0, 10), (62, 4)]) == 0
  expect breaks_among([(0, 9), (62, 10), (0, 11), (62, 12)]) == 2
}

test "channel 63 never has a break" {
  expect breaks_among([(1, 0), (63, 5), (63, 5), (63, 0), (1, 1)]) == 0
}
