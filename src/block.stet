// Reads a block, which is all that lies between one marker and the next.
import ./frame { Frame, FrameSize }
import ./randomizer

// How the recorder makes its blocks.
pub data Layout { frame_size: FrameSize, is_randomized: Bool = false }

pub fn Layout.block_size(self) -> Size { @frame_size }

// Returns the block's frame, if it's good. Any inversion has been undone.
pub fn read(take bytes: List<u8>, layout: Layout) -> Frame? {
  require bytes.size == layout.block_size()

  if layout.is_randomized { randomizer.undo(edit bytes) }
  frame.parse(bytes)
}
