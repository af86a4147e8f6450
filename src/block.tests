import random
import ./recorder

test "a block is repaired just when no codeword has more than 16 wrong bytes" {
  depth: Depth = each(1..=8)
  frame_size = depth * each(11, 223)
  is_randomized = each(false, true)
  layout = Layout { frame_size, depth, is_randomized }
  var rng = random.new(frame_size)
  sent = recorder.frame(1, 0, 0, rng.bytes(frame_size - 10))
  var bytes = recorder.block(sent, depth, is_randomized)
  good = frame.parse(sent) else panic("the recorder's frames are good")
  expect read(bytes, layout) == Reading { frame: good, corrected: 0 }

  places = List.filled_by(depth, _ => rng.sample(List.filled_by(bytes.size / depth, i => i), 17))
  for first, indexes in places {
    for i in indexes[..16] { bytes[first + i * depth] ^= u8(1 + rng.below(255)) }
  }

  expect read(bytes, layout) == Reading { frame: good, corrected: 16 * depth }

  for first, indexes in places {
    var worse = copy bytes
    worse[first + indexes[16] * depth] ^= 1
    expect read(worse, layout) is none
  }
}

const plain_frame: List<u8> = recorder.frame(1, 0, 0, "x".repeat(40))
const two_deep = Layout { frame_size: 50, depth: 2 }

test "damage that passes the CRC is repaired" {
  var bytes = recorder.block(plain_frame, 2)
  for i, error in [u8(0x01), 0x10, 0x21] { bytes[20 + i] ^= error }
  expect frame.parse(bytes[..50]) is not none
  expect read(bytes, two_deep)?.frame.data == "x".repeat(40).bytes
}

test "a whole frame is bad if its check bytes are beyond repair" {
  var bytes = recorder.block(plain_frame, 2)
  first = each(50, 51)
  for i in 0..17 { bytes[first + 2 * i] ^= 0xff }
  expect read(bytes, two_deep) is none
}

test "valid codewords don't excuse a frame from its CRC" {
  var wrong = copy plain_frame
  wrong[20] ^= 1
  expect read(recorder.block(wrong, 2), two_deep) is none
}
