// Keeps track of which of a file's bytes have yet to arrive.
import sorted { SortedMap }

// The bytes from `start` up to `end`, which is left out.
pub data Range { start: Size, end: Size }

pub type Missing {
  // The start of each missing range, by its end.
  starts: SortedMap<Int, Int>,
}

// All of a file of this size is missing at first.
pub fn Missing.new(size: Size) -> Missing {
  var starts: SortedMap<Int, Int> = SortedMap.new()
  if size > 0 { _ = starts.put(size, 0) }
  Missing { starts }
}

pub fn Missing.is_empty(self) -> Bool { @starts.is_empty() }

// The missing ranges, in order.
pub fn Missing.ranges(self) -> List<Range> {
  @starts.iter().map((end, start) => Range { start, end })
}

// Records that `arrived` has arrived, and returns the parts of it that were missing.
pub fn Missing.fill(edit self, arrived: Range) -> List<Range> {
  var filled = List<Range>()
  while @first_overlapping(arrived) is some(hole) {
    _ = @starts.remove(hole.end)
    if hole.start < arrived.start { _ = @starts.put(arrived.start, hole.start) }
    if arrived.end < hole.end { _ = @starts.put(hole.end, arrived.end) }
    filled.push(Range { start: max(hole.start, arrived.start), end: min(hole.end, arrived.end) })
  }

  filled
}

fn Missing.first_overlapping(self, range: Range) -> Range? {
  var later = @starts.iter().greater_than(range.start)
  entry = try later.next()
  if max(entry.value, range.start) >= range.end { return none }
  Range { start: entry.value, end: entry.key }
}
