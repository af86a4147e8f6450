// Puts files together from segments, which may come in any order, overlap or repeat.
part files_rules

import crc
import ./missing { Missing, Range, covers }
import ./segment { Label, Segment }
import ./spool { Spool }

// Roughly what it takes, in bytes, to keep track of a file and of one piece of it.
const file_overhead = 1024
const piece_overhead = 128

pub type File { pub readonly label: Label, pub readonly contents: List<u8> }
  claim @contents.size == @label.size and crc.crc32(0, @contents) == @label.checksum

// An unfinished file, and the ranges of it to play again.
pub data Replay { label: Label, ranges: List<Range> }

// The `size` bytes of a file at `offset`, which its spool holds from `start`.
type Piece { offset: Size, size: Size, start: Size }

// An unfinished file. `image` is the plain way to hold one: each of its bytes, or none so far.
type Partial {
  rank: Int,  // how many files were seen before it
  missing: Missing,
  pieces: List<Piece> = [],
  spool: Spool = Spool(),  // the pieces' bytes, in the order that they came
  held: Int = 0,
  image: ProofOnly<List<u8?>>,
}
  // Each of its bytes is either missing or in exactly one piece.
  claim every at: Int {
    @missing.has(at) == (0 <= at < @image.size and @image[at] is none)
  }
  claim every at, byte in @image {
    @pieces.count(piece => piece.has(at)) == Int(byte is not none)
  }
  claim every piece in @pieces { is_part_of(piece, @spool.bytes, @image) }

fn Partial.new(rank: Int, size: Size) -> Partial {
  claim result.image == blank_image(size)

  Partial { rank, missing: Missing(size), image: proof_only(blank_image(size)) }
}

// Keeps the segment's bytes that haven't arrived before.
fn Partial.add(edit self, segment: Segment) {
  claim @image == with_segment(old @image, segment)
  claim every at: Int {
    has_arrived = segment.offset <= at < segment.offset + segment.data.size
    @missing.has(at) == ((old @missing).has(at) and not has_arrived)
  }

  Segment { offset, data, .. } = segment
  @image = proof_only(with_segment(@image, segment))
  filled = @missing.fill(Range { start: offset, end: offset + data.size })
  for done, range in filled {
    invariant every piece in @pieces { is_part_of(piece, @spool.bytes, @image) }
    invariant every at, byte in old @image {
      @pieces.count(piece => piece.has(at)) == Int(byte is not none or covers(filled[..done], at))
    }

    prove every at in range.start..range.end {
      covers(filled, at) and not covers(filled[..done], at)
    }

    prove covers(filled, range.end - 1)
    bytes = data[range.start - offset..range.end - offset]
    @pieces.push(Piece { offset: range.start, size: bytes.size, start: @spool.size })
    @spool.extend(bytes)
    @held += piece_overhead + bytes.size
  }
}

// Returns none if the file fails its checksum.
fn Partial.into_file(take self, label: Label) -> File? {
  require @missing.is_empty()
  proved require @image.size == label.size
  claim if result is some(file) { file.label == label and is_image_of(@image, file.contents) }
  claim every contents: List<u8> {
    if is_image_of(@image, contents) {
      (result is not none) == (crc.crc32(0, contents) == label.checksum)
    }
  }

  spec image = @image
  var pieces = take @pieces, contents = List<u8>()
  pieces.sort_by_int(piece => piece.offset)
  contents.reserve(label.size)
  spec sorted = pieces

  // Sorting leaves each byte in exactly one piece.
  prove every at in 0..image.size { sorted.count(piece => piece.has(at)) == 1 }
  for done, piece in pieces {
    // The bytes joined so far are the start of the file.
    invariant contents.size <= image.size and is_image_of(image[..contents.size], contents)

    // The pieces so far hold just the joined bytes, so the next starts where they end.
    invariant every at in 0..image.size {
      sorted[..done].count(earlier => earlier.has(at)) == Int(at < contents.size)
    }

    proof next_piece_adjoins(sorted, done, contents.size, image.size)
    @spool.copy_to(edit contents, piece.start, piece.start + piece.size)
  }

  prove is_image_of(image, contents)
  if crc.crc32(0, contents) == label.checksum { File { label, contents } } else { none }
}

// `:corrupt` means that the whole file arrived and failed its checksum.
pub type Outcome = accepted | corrupt

pub type Assembler {
  partials: Map<Label, Partial> = Map(),
  // A finished file is remembered, so that a replay that overlaps it doesn't start it again. There
  // may be millions, so they're kept where a report doesn't go through them.
  finished: Set<Label> = Set(),
  pub readonly uncollected: List<File> = [],
  pub readonly collected: ProofOnly<List<File>> = proof_only([]),  // in the order handed over
  held: Int = 0,  // the memory in pieces and in uncollected files
  // The most memory that has been in use. A quota is compared with this and not with what's in use
  // now, so that the verdict doesn't depend on where a read happened to end.
  pub readonly peak_held: Int = 0,
}
  // A file never stays unfinished with nothing to ask for.
  claim every label, partial in @partials {
    partial.image.size == label.size and partial.image.has(none)
  }
  // No file is both unfinished and finished.
  claim every label, _ in @partials { not @finished.has(label) }
  // Each finished file has been handed over or is waiting, just once, and no other file has.
  claim every label: Label {
    (@collected + @uncollected).count(file => file.label == label) == Int(@finished.has(label))
  }

pub fn Assembler.new() -> Assembler {
  claim result.partials.is_empty() and result.finished.is_empty() and result.uncollected.is_empty()
  claim result.collected.is_empty()

  Assembler {}
}

pub fn Assembler.add(edit self, segment: Segment) -> Outcome {
  // The segment's bytes are no longer missing, unless the file turns out to be corrupt.
  claim every at: Int {
    has_arrived = segment.offset <= at < segment.offset + segment.data.size
    @lacks(segment.label, at) == match result {
      :accepted => (old self).lacks(segment.label, at) and not has_arrived
      :corrupt => 0 <= at < segment.label.size
    }
  }

  // A file is handed over when it's finished, and only then.
  claim @is_partial(segment.label) or @is_finished(segment.label)
  claim if @is_finished(segment.label) and not (old self).is_finished(segment.label) {
    @uncollected.last() is some(file)
      and file.label == segment.label
      and @uncollected == old @uncollected + [file]
  } else {
    @uncollected == old @uncollected
  }

  // Its bytes are those that its segments brought, and only a wrong checksum holds it back.
  spec merged = with_segment((old self).image_of(segment.label), segment)
  claim if (old self).is_finished(segment.label) {
    result is :accepted
  } else if merged.has(none) {
    result is :accepted and @is_partial(segment.label) and @image_of(segment.label) == merged
  } else if result is :accepted {
    @is_finished(segment.label)
      and @uncollected.last() is some(file)
      and is_image_of(merged, file.contents)
  } else {
    every contents: List<u8> {
      if is_image_of(merged, contents) { crc.crc32(0, contents) != segment.label.checksum }
    }
  }

  // No other file is touched, and nor is one that's finished.
  claim every other: Label {
    if other != segment.label or (old self).is_finished(other) {
      identical(@partials.get(other), (old @partials).get(other))
        and @is_finished(other) == (old self).is_finished(other)
    }
  }

  claim @peak_held >= old @peak_held and @collected == old @collected

  label = segment.label
  if @finished.has(label) { return :accepted }
  if not @partials.has(label) {
    rank = @partials.size + @finished.size
    @partials[label] = Partial(rank, label.size)
  }

  overhead = file_overhead * (@partials.size + @finished.size)

  edit partial = @partials[label]
  @held -= partial.held
  partial.add(segment)
  @peak_held = max(@peak_held, overhead + @held + partial.held)
  if not partial.missing.is_empty() {
    @held += partial.held
    return :accepted
  }

  // Nothing shows which of a corrupt file's bytes are wrong, so all of them are missing again.
  blank = Partial(partial.rank, label.size)
  file = replace(edit partial, blank).into_file(label) else return :corrupt
  @partials.swap_remove(label)
  @finished.add(label)
  @held += file.contents.size
  @uncollected.push(file)
  :accepted
}

// Hands over the files that have been finished since the last call.
pub fn Assembler.collect(edit self) -> List<File> {
  claim result == old @uncollected and @uncollected.is_empty()
  claim @collected == old @collected + result
  claim identical(@partials, old @partials) and identical(@finished, old @finished)

  @collected = proof_only(@collected + @uncollected)
  @held -= @uncollected.sum(file => file.contents.size)
  replace(edit @uncollected, [])
}

// Lists the unfinished files, in the order that they were first seen.
pub fn Assembler.replays(self) -> List<Replay> {
  claim @is_asked_for(result)

  var replays =
    @partials.map((label, partial) => Replay { label, ranges: partial.missing.ranges() })
  replays.sort_by_int(replay => @partials[replay.label].rank)
  replays
}
