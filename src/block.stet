// Reads a block, which is all that lies between one marker and the next: a frame, and its check
// bytes if it has any.
import ./frame { Frame, FrameSize }
import ./randomizer
import ./reed_solomon

// How many codewords are interleaved in a block.
pub type Depth = Int where 1 <= it <= 8

// How the recorder makes its blocks.
pub data Layout { frame_size: FrameSize, depth: Depth? = none, is_randomized: Bool = false }
  where depth is not some(count) or fits(frame_size, count)

// Whether a frame divides evenly among that many codewords, and each has room for its share.
pub fn fits(frame_size: FrameSize, depth: Depth) -> Bool {
  frame_size % depth == 0 and frame_size / depth <= reed_solomon.max_message_size
}

pub fn Layout.block_size(self) -> Size { @frame_size + reed_solomon.check_size * (@depth else 0) }

pub data Reading {
  frame: Frame,
  corrected: Size,  // how many of the block's bytes were changed
}

// Returns the block's frame, if it's good. Any inversion has been undone.
pub fn read(take bytes: List<u8>, layout: Layout) -> Reading? {
  require bytes.size == layout.block_size()

  if layout.is_randomized { randomizer.undo(edit bytes) }
  depth = layout.depth else return Reading { frame: try frame.parse(bytes), corrected: 0 }

  // The CRC comes last, since damage may pass it.
  repaired = try repair(bytes, depth)
  Reading {
    frame: try frame.parse(repaired[..layout.frame_size]),
    corrected: count_changes(bytes, repaired),
  }
}

fn count_changes(before: [u8], after: [u8]) -> Size {
  var count = 0
  for at, byte in before { count += Int(byte != after[at]) }
  count
}

// Returns none unless every codeword can be repaired.
fn repair(block: [u8], depth: Depth) -> List<u8>? {
  var words = List<List<u8>>()
  for first in 0..depth {
    word = List.filled_by(block.size / depth, i => block[first + i * depth])
    words.push(try reed_solomon.repair(word))
  }

  List.filled_by(block.size, at => words[at % depth][at / depth])
}
