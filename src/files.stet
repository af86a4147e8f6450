// Puts files together from segments, which may come in any order, overlap or repeat.
import crc
import ./missing { Missing, Range, are_tidy, covers }
import ./segment { Label, Segment }

// Roughly what it takes, in bytes, to keep track of a file and of one piece of it.
const file_overhead = 1024
const piece_overhead = 128

pub type File { pub readonly label: Label, pub readonly contents: List<u8> }
  claim crc.crc32(0, @contents) == @label.checksum

// An unfinished file, and the ranges of it to play again.
pub data Replay { label: Label, ranges: List<Range> }

type Piece { offset: Size, bytes: List<u8> }

// An unfinished file. Each of its bytes is either missing or in exactly one piece.
type Partial { missing: Missing, pieces: List<Piece> = [], held: Int = 0 }

fn Partial.new(size: Size) -> Partial { Partial { missing: Missing(size) } }

// Keeps the segment's bytes that haven't arrived before.
fn Partial.add(edit self, segment: Segment) {
  claim every at: Int {
    has_arrived = segment.offset <= at < segment.offset + segment.data.size
    @missing.has(at) == ((old @missing).has(at) and not has_arrived)
  }

  Segment { offset, data, .. } = segment
  for range in @missing.fill(Range { start: offset, end: offset + data.size }) {
    @pieces.push(Piece {
      offset: range.start,
      bytes: data[range.start - offset..range.end - offset],
    })

    @held += piece_overhead + range.end - range.start
  }
}

// Returns none if the file fails its checksum.
fn Partial.into_file(take self, label: Label) -> File? {
  require @missing.is_empty()

  var pieces = take @pieces, contents = List<u8>()
  pieces.sort_by_int(piece => piece.offset)
  contents.reserve(label.size)
  for piece in take pieces { contents.extend(piece.bytes) }
  if crc.crc32(0, contents) == label.checksum { File { label, contents } } else { none }
}

// A finished file is remembered, so that a replay that overlaps it doesn't start it again.
type Progress = partial(Partial) | finished

// `:corrupt` means that the whole file arrived and failed its checksum.
pub type Outcome = accepted | corrupt

pub type Assembler {
  progress: Map<Label, Progress> = Map(),
  pub readonly uncollected: List<File> = [],
  held: Int = 0,  // the memory in pieces and in uncollected files
  // The most memory that has been in use. A quota is compared with this and not with what's in use
  // now, so that the verdict doesn't depend on where a read happened to end.
  pub readonly peak_held: Int = 0,
}

// Whether a segment of this file has come, and the file hasn't been finished.
pub spec fn Assembler.is_partial(self, label: Label) -> Bool {
  @progress.get(label) is some(:partial(_))
}

pub spec fn Assembler.is_finished(self, label: Label) -> Bool {
  @progress.get(label) is some(:finished)
}

// Whether this byte of the file is missing. All of an unknown file is.
pub spec fn Assembler.lacks(self, label: Label, at: Int) -> Bool {
  match @progress.get(label) {
    none => 0 <= at < label.size
    some(:partial(partial)) => partial.missing.has(at)
    some(:finished) => false
  }
}

// Whether `replays` lists each unfinished file once, with just the bytes that it lacks.
pub spec fn Assembler.is_asked_for(self, replays: [Replay]) -> Bool {
  every label, _ in @progress {
    not @is_partial(label) or replays.any(replay => replay.label == label)
  }
    and every j, replay in replays {
      @is_partial(replay.label)
        and every i in 0..j { replays[i].label != replay.label }
        and are_tidy(replay.ranges)
        and every at: Int { covers(replay.ranges, at) == @lacks(replay.label, at) }
    }
}

pub fn Assembler.new() -> Assembler {
  claim result.progress.is_empty() and result.uncollected.is_empty()

  Assembler {}
}

pub fn Assembler.add(edit self, segment: Segment) -> Outcome {
  // The segment's bytes are no longer missing, unless the file turns out to be corrupt.
  claim every at: Int {
    has_arrived = segment.offset <= at < segment.offset + segment.data.size
    @lacks(segment.label, at) == match result {
      :accepted => (old self).lacks(segment.label, at) and not has_arrived
      :corrupt => 0 <= at < segment.label.size
    }
  }

  // A file is handed over when it's finished, and only then.
  claim @is_partial(segment.label) or @is_finished(segment.label)
  claim if @is_finished(segment.label) and not (old self).is_finished(segment.label) {
    @uncollected.last() is some(file)
      and file.label == segment.label
      and @uncollected == old @uncollected + [file]
  } else {
    @uncollected == old @uncollected
  }

  // No other file is touched, and nor is one that's finished.
  claim every other: Label {
    if other != segment.label or (old self).is_finished(other) {
      identical(@progress.get(other), (old @progress).get(other))
    }
  }

  label = segment.label
  if not @progress.has(label) { @progress[label] = :partial(Partial(label.size)) }
  overhead = file_overhead * @progress.size

  edit progress = @progress[label]
  if edit progress is :partial(partial) {
    @held -= partial.held
    partial.add(segment)
    @peak_held = max(@peak_held, overhead + @held + partial.held)
    if not partial.missing.is_empty() {
      @held += partial.held
      return :accepted
    }

    // Nothing shows which of a corrupt file's bytes are wrong, so all of them are missing again.
    file = replace(edit partial, Partial(label.size)).into_file(label) else return :corrupt
    progress = :finished
    @held += file.contents.size
    @uncollected.push(file)
  }

  :accepted
}

// Hands over the files that have been finished since the last call.
pub fn Assembler.collect(edit self) -> List<File> {
  claim result == old @uncollected and @uncollected.is_empty()
  claim identical(@progress, old @progress)

  @held -= @uncollected.sum(file => file.contents.size)
  replace(edit @uncollected, [])
}

// Lists the unfinished files, in the order that they were first seen.
pub fn Assembler.replays(self) -> List<Replay> {
  claim @is_asked_for(result)

  @progress.filter_map((label, progress) => match progress {
    :partial(partial) => Replay { label, ranges: partial.missing.ranges() }
    :finished => none
  })
}
