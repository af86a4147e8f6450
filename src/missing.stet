// Keeps track of which of a file's bytes have yet to arrive.
import sorted { SortedMap }

// The bytes from `start` up to `end`, which is left out.
pub data Range { start: Size, end: Size }

pub spec fn Range.has(self, offset: Int) -> Bool { @start <= offset < @end }

pub spec fn covers(ranges: [Range], offset: Int) -> Bool {
  any range in ranges { range.has(offset) }
}

// The ranges are in order, none is empty, and no two overlap or touch.
pub spec fn are_tidy(ranges: [Range]) -> Bool {
  every j, range in ranges {
    range.start < range.end and every i in 0..j { ranges[i].end < range.start }
  }
}

pub type Missing {
  // The start of each missing range, by its end.
  starts: SortedMap<Int, Int>,
}
  claim @starts.is_valid()
  claim every entry in @starts.entries() { 0 <= entry.value < entry.key }
  // No two ranges overlap or touch.
  claim every a in @starts.entries() {
    every b in @starts.entries() {
      if a.key < b.key { a.key < b.value }
    }
  }

pub spec fn Missing.has(self, offset: Int) -> Bool {
  any entry in @starts.entries() { entry.value <= offset < entry.key }
}

// All of a file of this size is missing at first.
pub fn Missing.new(size: Size) -> Missing {
  claim every offset: Int { result.has(offset) == (0 <= offset < size) }

  var starts: SortedMap<Int, Int> = SortedMap.new()
  if size > 0 { _ = starts.put(size, 0) }
  Missing { starts }
}

pub fn Missing.is_empty(self) -> Bool {
  claim result == every offset: Int { not @has(offset) }

  prove every entry in @starts.entries() { @has(entry.value) }
  @starts.is_empty()
}

// The missing ranges, in order.
pub fn Missing.ranges(self) -> List<Range> {
  claim every offset: Int { @has(offset) == covers(result, offset) }
  claim are_tidy(result)

  spec entries = @starts.entries()
  prove every j in 0..entries.size {
    every i in 0..j { entries[i].key < entries[j].key }
  }

  prove every j in 0..entries.size {
    every i in 0..j { entries[i].key < entries[j].value }
  }

  @starts.iter().map((end, start) => Range { start, end })
}

// Records that `arrived` has arrived, and returns the parts of it that were missing.
pub fn Missing.fill(edit self, arrived: Range) -> List<Range> {
  claim every offset: Int {
    @has(offset) == ((old self).has(offset) and not arrived.has(offset))
  }

  claim every offset: Int {
    covers(result, offset) == ((old self).has(offset) and arrived.has(offset))
  }

  claim are_tidy(result)

  var filled = List<Range>()
  while @first_overlapping(arrived) is some(hole) {
    invariant every offset: Int {
      arrived.has(offset) or @has(offset) == (old self).has(offset)
    }

    invariant every offset: Int {
      if @has(offset) { (old self).has(offset) }
    }

    invariant every offset: Int {
      covers(filled, offset) == ((old self).has(offset) and not @has(offset))
    }

    invariant are_tidy(filled)
    invariant every range in filled {
      every offset: Int {
        if arrived.has(offset) and @has(offset) { range.end < offset }
      }
    }

    prove @has(max(hole.start, arrived.start))
    _ = @starts.remove(hole.end)
    if hole.start < arrived.start { _ = @starts.put(arrived.start, hole.start) }
    if arrived.end < hole.end { _ = @starts.put(hole.end, arrived.end) }
    filled.push(Range { start: max(hole.start, arrived.start), end: min(hole.end, arrived.end) })
  }

  filled
}

fn Missing.first_overlapping(self, range: Range) -> Range? {
  claim if result is some(hole) {
    @starts.get(hole.end) == hole.start and max(hole.start, range.start) < min(hole.end, range.end)
  } else {
    every offset: Int { not (range.has(offset) and @has(offset)) }
  }

  claim if result is some(hole) {
    every offset: Int {
      if range.has(offset) and @has(offset) { hole.start <= offset and offset != hole.end }
    }
  }

  var later = @starts.iter().greater_than(range.start)
  entry = try later.next()
  if max(entry.value, range.start) >= range.end { return none }
  Range { start: entry.value, end: entry.key }
}
