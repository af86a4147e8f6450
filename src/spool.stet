// A run of bytes that grows at its end, kept in pages that all have one size.
//
// The allocator keeps each size of small value apart, and can't give up a size's memory while a few
// such values are scattered through it. If the caller's segments chose the sizes, the memory of
// finished files could be stranded between the bytes of an unfinished one, with no limit. A page
// that's freed suits any file.

// The unused part of a file's last page has to fit in what the quota charges for a file.
const page_size = 512

pub type Spool {
  pages: List<Box<[u8; page_size]>> = [],
  pub readonly size: Size = 0,
  pub readonly bytes: ProofOnly<List<u8>> = proof_only([]),
}
  claim @bytes.size == @size and @pages.size == @size.ceil_div(page_size)
  claim every at, byte in @bytes { @pages[at / page_size].value[at % page_size] == byte }

pub fn Spool.new() -> Spool {
  claim result.size == 0

  Spool {}
}

pub fn Spool.extend(edit self, more: [u8]) {
  claim @bytes == old @bytes + more

  var done = 0
  while done < more.size {
    used = @size % page_size
    if used == 0 { @pages.push(Box.of([0; page_size])) }
    part = more[done..].first_items(page_size - used)
    @pages[@size / page_size].value[used..used + part.size].copy_from(part)
    @size += part.size
    @bytes = proof_only(@bytes + part)
    done += part.size
  }
}

// Adds the bytes from `start` up to `end` to `output`.
pub fn Spool.copy_to(self, edit output: List<u8>, start: Size, end: Size) {
  require start <= end <= @size
  claim output == old output + @bytes[start..end]

  var at: Int = start
  while at < end {
    part = @pages[at / page_size].value[at % page_size..].first_items(end - at)
    output.extend(part)
    at += part.size
  }
}
