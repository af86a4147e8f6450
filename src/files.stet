// Puts files together from segments, which may come in any order, overlap or repeat.
import crc
import ./missing { Missing, Range }
import ./segment { Label, Segment }

pub type File { pub readonly label: Label, pub readonly contents: List<u8> }
  claim crc.crc32(0, @contents) == @label.checksum

// An unfinished file, and the ranges of it to play again.
pub data Replay { label: Label, ranges: List<Range> }

type Piece { offset: Size, bytes: List<u8> }

// An unfinished file. Each of its bytes is either missing or in exactly one piece.
type Partial { missing: Missing, pieces: List<Piece> = [] }

fn Partial.new(size: Size) -> Partial { Partial { missing: Missing(size) } }

// Keeps the segment's bytes that haven't arrived before.
fn Partial.add(edit self, segment: Segment) {
  Segment { offset, data, .. } = segment
  for range in @missing.fill(Range { start: offset, end: offset + data.size }) {
    @pieces.push(Piece {
      offset: range.start,
      bytes: data[range.start - offset..range.end - offset],
    })
  }
}

// Returns none if the file fails its checksum.
fn Partial.into_file(take self, label: Label) -> File? {
  require @missing.is_empty()

  var pieces = take @pieces, contents = List<u8>()
  pieces.sort_by_int(piece => piece.offset)
  contents.reserve(label.size)
  for piece in take pieces { contents.extend(piece.bytes) }
  if crc.crc32(0, contents) == label.checksum { File { label, contents } } else { none }
}

// A finished file is remembered, so that a replay that overlaps it doesn't start it again.
type Progress = partial(Partial) | finished

// `:corrupt` means that the whole file arrived and failed its checksum.
pub type Outcome = accepted | corrupt

pub type Assembler { progress: Map<Label, Progress> = Map(), uncollected: List<File> = [] }

pub fn Assembler.new() -> Assembler { Assembler {} }

pub fn Assembler.add(edit self, segment: Segment) -> Outcome {
  label = segment.label
  edit progress = @progress.get_or_insert_by(label, () => :partial(Partial(label.size)))
  if edit progress is :partial(partial) {
    partial.add(segment)
    if not partial.missing.is_empty() { return :accepted }

    // Nothing shows which of a corrupt file's bytes are wrong, so all of them are missing again.
    file = replace(edit partial, Partial(label.size)).into_file(label) else return :corrupt
    progress = :finished
    @uncollected.push(file)
  }

  :accepted
}

// Hands over the files that have been finished since the last call.
pub fn Assembler.collect(edit self) -> List<File> { replace(edit @uncollected, []) }

// Lists the unfinished files, in the order that they were first seen.
pub fn Assembler.replays(self) -> List<Replay> {
  @progress.filter_map((label, progress) => match progress {
    :partial(partial) => Replay { label, ranges: partial.missing.ranges() }
    :finished => none
  })
}
