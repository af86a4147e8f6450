// The recent part of a stream of bits, which can be read from any bit. A position counts bits from
// the start of the stream, and each byte's highest bit comes first.
import cursor/bits

// Old bytes are dropped in batches, since that moves all of the others.
const drop_batch_size = 16 << 10

// Whether the stream's bits arrive as they were recorded. `mask` puts them right.
pub table Polarity | mask: u64 {
  upright          | 0
  inverted         | 0xffff_ffff_ffff_ffff
}

pub type Window {
  bytes: List<u8> = [],
  pub readonly start: Size = 0,  // the position of the oldest bit that's kept
}

pub fn Window.new() -> Window { Window {} }

// The position after the newest bit.
pub fn Window.end(self) -> Int { @start + 8 * @bytes.size }

pub fn Window.push(edit self, byte: u8) { @bytes.push(byte) }

// Says that the bits before `position` won't be read again.
pub fn Window.release_before(edit self, position: Int) {
  require @start <= position <= @end()

  count = (position - @start) / 8
  if count < drop_batch_size { return }
  @bytes.remove_range(0, count)
  @start += 8 * count
}

// The 32 bits at `position`.
pub fn Window.word_at(self, position: Int) -> u32 {
  require @start <= position <= @end() - 32

  u32(bits.peek_at(@bytes, position - @start) >> 32)
}

// The `count` bits at `position`.
pub fn Window.bits_at(self, position: Int, count: Int) -> u64 {
  require 0 <= count <= 32, @start <= position <= @end() - count

  (bits.peek_at(@bytes, position - @start) >> 32) >> (32 - count)
}

// The `size` bytes at `position`, as they were recorded.
pub fn Window.bytes_at(self, position: Int, size: Size, polarity: Polarity) -> List<u8> {
  require @start <= position <= @end() - 8 * size

  offset = position - @start
  mask = polarity.mask

  // Seven bytes of each peek are good, and the next peek overwrites the eighth.
  var aligned = List.filled(size + 7, u8(0))
  for at in 0..size by 7 {
    aligned.store_be64(at, bits.peek_at(@bytes, offset + 8 * at) ^ mask)
  }

  aligned.truncate(size)
  aligned
}
