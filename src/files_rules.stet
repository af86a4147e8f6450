// The terms in the assembler's claims.
part of files

import ./missing { are_tidy }

spec fn Piece.has(self, at: Int) -> Bool { @offset <= at < @offset + @size }

spec fn is_part_of(piece: Piece, spooled: [u8], image: [u8?]) -> Bool {
  0 < piece.size <= image.size - piece.offset
    and piece.start + piece.size <= spooled.size
    and every at in piece.offset..piece.offset + piece.size {
      image[at] == spooled[piece.start + at - piece.offset]
    }
}

spec fn blank_image(size: Size) -> [u8?] {
  claim result.size == size and every byte in result { byte is none }

  range_list(0, size).map(_ => none)
}

// The image after this segment has come. The first copy of a byte is kept.
spec fn with_segment(image: [u8?], segment: Segment) -> [u8?] {
  claim result.size == image.size
  claim every at, byte in result {
    byte == (image[at] else segment.data.get(at - segment.offset))
  }

  range_list(0, image.size).map(at => image[at] else segment.data.get(at - segment.offset))
}

spec fn is_image_of(image: [u8?], contents: [u8]) -> Bool {
  image.size == contents.size and every at, byte in contents { image[at] == byte }
}

// What has arrived of a file that isn't finished.
spec fn Assembler.image_of(self, label: Label) -> [u8?] {
  if @partials.get(label) is some(partial) { partial.image } else { blank_image(label.size) }
}

// Whether a segment of this file has come, and the file hasn't been finished.
pub spec fn Assembler.is_partial(self, label: Label) -> Bool { @partials.has(label) }

pub spec fn Assembler.is_finished(self, label: Label) -> Bool { @finished.has(label) }

// Whether this byte of the file is missing. All of an unknown file is.
pub spec fn Assembler.lacks(self, label: Label, at: Int) -> Bool {
  match @partials.get(label) {
    some(partial) => partial.missing.has(at)
    none => not @is_finished(label) and 0 <= at < label.size
  }
}

// Whether `replays` lists each unfinished file once, with just the bytes that it lacks.
pub spec fn Assembler.is_asked_for(self, replays: [Replay]) -> Bool {
  every label, _ in @partials { replays.any(replay => replay.label == label) }
    and every j, replay in replays {
      @is_partial(replay.label)
        and every i in 0..j { replays[i].label != replay.label }
        and are_tidy(replay.ranges)
        and every at: Int { covers(replay.ranges, at) == @lacks(replay.label, at) }
    }
}

// If sorted pieces hold each byte once, and the first few end at `end`, the next one starts there.
proof fn next_piece_adjoins(pieces: [Piece], done: Int, end: Int, size: Int) {
  require 0 <= done < pieces.size, 0 <= end <= size
  require 0 < pieces[done].size <= size - pieces[done].offset
  require every piece in pieces[done..] { pieces[done].offset <= piece.offset }
  require every at in 0..size { pieces.count(piece => piece.has(at)) == 1 }
  require every at in 0..size {
    pieces[..done].count(piece => piece.has(at)) == Int(at < end)
  }

  claim pieces[done].offset == end

  start = pieces[done].offset
  prove pieces[done..].count(piece => piece.has(start)) >= 1
  prove end <= start
  prove pieces[done..].count(piece => piece.has(end)) == 1
}
