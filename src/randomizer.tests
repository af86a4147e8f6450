import ./recorder

fn after_undo(take block: List<u8>) -> List<u8> {
  undo(edit block)
  block
}

test "the sequence begins as CCSDS says" {
  expect after_undo([0, 0, 0, 0, 0]) == [0xff, 0x48, 0x0e, 0xc0, 0x9a]
}

test "undoes the recorder's randomizer, up to the largest block" {
  block = List.filled_by(each(11, 255, 256, 2048), i => u8.wrap(7 * i))
  expect after_undo(recorder.randomized(block)) == block
}
