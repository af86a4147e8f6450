// Reads a block, which is all that lies between one marker and the next: a frame, and its check
// bytes if it has any.
import ./frame { Frame, FrameSize }
import ./randomizer
import ./reed_solomon { distance, is_near }

// How many codewords are interleaved in a block.
pub type Depth = Int where 1 <= it <= 8

// How the recorder makes its blocks.
pub data Layout { frame_size: FrameSize, depth: Depth? = none, is_randomized: Bool = false }
  where depth is not some(count) or fits(frame_size, count)

// Whether a frame divides evenly among that many codewords, and each has room for its share.
pub fn fits(frame_size: FrameSize, depth: Depth) -> Bool {
  claim result == (frame_size % depth == 0 and frame_size <= 223 * depth)

  frame_size % depth == 0 and frame_size / depth <= reed_solomon.max_message_size
}

pub fn Layout.block_size(self) -> Size {
  claim result == if @depth is some(depth) { @frame_size + 32 * depth } else { @frame_size }

  @frame_size + reed_solomon.check_size * (@depth else 0)
}

pub data Reading {
  frame: Frame,
  corrected: Size,  // how many of the block's bytes were changed
}

// Returns the block's frame, if it's good. Any inversion has been undone.
pub fn read(take bytes: List<u8>, layout: Layout) -> Reading? {
  require bytes.size == layout.block_size()

  // If a block is within reach of what arrived, it alone decides the frame, whatever the CRC of the
  // damaged bytes. If none is, there's no frame.
  spec arrived = if layout.is_randomized { randomizer.undone(old bytes) } else { old bytes }
  claim every sent: [u8] {
    if is_within_reach(sent, arrived, layout.depth) {
      result?.frame == frame.parse(sent[..layout.frame_size])
        and (result is not some(reading) or reading.corrected == distance(sent, arrived))
    }
  }

  claim result is none or any sent: [u8] { is_within_reach(sent, arrived, layout.depth) }

  if layout.is_randomized { randomizer.undo(edit bytes) }
  depth = layout.depth else return Reading { frame: try frame.parse(bytes), corrected: 0 }

  // The CRC comes last, since damage may pass it.
  repaired = try repair(bytes, depth)
  Reading {
    frame: try frame.parse(repaired[..layout.frame_size]),
    corrected: count_changes(bytes, repaired),
  }
}

// Whether `sent` has only valid codewords, and each is within 16 bytes of the one that arrived.
// Without check bytes, a block is taken as it arrived.
spec fn is_within_reach(sent: [u8], arrived: [u8], depth: Depth?) -> Bool {
  count = depth else return sent == arrived
  sent.size == arrived.size and every first in 0..count {
    is_near(word_in(sent, first, count), word_in(arrived, first, count))
  }
}

// Byte k of a block belongs to codeword k mod `depth`.
spec fn word_in(block: [u8], first: Int, depth: Depth) -> [u8] {
  require 0 <= first < depth
  claim result.size == block.size / depth
  claim every i in 0..result.size { result[i] == block[first + i * depth] }

  range_list(0, block.size / depth).map(i => block[first + i * depth])
}

fn count_changes(before: [u8], after: [u8]) -> Size {
  require before.size == after.size
  claim result == distance(after, before)

  var count = 0
  for at, byte in before { count += Int(byte != after[at]) }
  count
}

// Returns none unless every codeword can be repaired.
fn repair(block: [u8], depth: Depth) -> List<u8>? {
  require block.size % depth == 0, block.size / depth <= 255
  claim if result is some(repaired) { is_within_reach(repaired, block, depth) }
  claim every sent: [u8] {
    if is_within_reach(sent, block, depth) { result is some(repaired) and repaired == sent }
  }

  var words = List<List<u8>>()
  for first in 0..depth {
    invariant words.size == first
      and every done in 0..first { is_near(words[done], word_in(block, done, depth)) }
    invariant every sent: [u8] {
      if is_within_reach(sent, block, depth) {
        every done in 0..first { words[done] == word_in(sent, done, depth) }
      }
    }

    word = List.filled_by(block.size / depth, i => block[first + i * depth])
    prove word == word_in(block, first, depth)
    words.push(try reed_solomon.repair(word))
  }

  repaired = List.filled_by(block.size, at => words[at % depth][at / depth])
  prove every first in 0..depth { word_in(repaired, first, depth) == words[first] }
  repaired
}
