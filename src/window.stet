// The recent part of a stream of bits, which can be read from any bit. A position counts bits from
// the start of the stream, and each byte's highest bit comes first.
import cursor/bits { number_at }

// Old bytes are dropped in batches, since that moves all of the others.
const drop_batch_size = 16 << 10

// Whether the stream's bits arrive as they were recorded. `mask` puts them right.
pub table Polarity | mask: u64 {
  upright          | 0
  inverted         | 0xffff_ffff_ffff_ffff
}

pub type Window {
  bytes: List<u8> = [],
  pub readonly start: Size = 0,  // the position of the oldest bit that's kept
  pub readonly stream: ProofOnly<List<u8>> = proof_only([]),  // every byte that has been pushed
}
  claim 8 * @stream.size == @start + 8 * @bytes.size and @stream[@start / 8..] == @bytes

// The `size` bytes at a position in a stream, as they were recorded.
pub spec fn bytes_in(stream: [u8], position: Int, size: Size, polarity: Polarity) -> [u8] {
  claim result.size == size

  range_list(0, size).map(i => byte_in(stream, position + 8 * i, polarity))
}

spec fn byte_in(stream: [u8], position: Int, polarity: Polarity) -> u8 {
  arrived = u8(number_at(stream, position, 8) % 256)
  if polarity is :upright { arrived } else { 255 - arrived }
}

pub fn Window.new() -> Window { Window {} }

// The position after the newest bit.
pub fn Window.end(self) -> Int { @start + 8 * @bytes.size }

pub fn Window.push(edit self, byte: u8) {
  claim @stream == old @stream + [byte]

  @bytes.push(byte)
  @stream = proof_only(@stream + [byte])
}

// Says that the bits before `position` won't be read again.
pub fn Window.release_before(edit self, position: Int) {
  require @start <= position <= @end()
  claim @stream == old @stream and @start <= position

  count = (position - @start) / 8
  if count < drop_batch_size { return }
  @bytes.remove_range(0, count)
  @start += 8 * count
}

// The 32 bits at `position`.
pub fn Window.word_at(self, position: Int) -> u32 {
  require @start <= position <= @end() - 32
  claim result == number_at(@stream, position, 32)

  proof peek_is_number(self, position, 0, 32)
  u32(bits.peek_at(@bytes, position - @start) >> 32)
}

// The `count` bits at `position`.
pub fn Window.bits_at(self, position: Int, count: Int) -> u64 {
  require 0 <= count <= 32, @start <= position <= @end() - count
  claim result == number_at(@stream, position, count)

  proof peek_is_number(self, position, 0, count)
  (bits.peek_at(@bytes, position - @start) >> 32) >> (32 - count)
}

// The `size` bytes at `position`, as they were recorded.
pub fn Window.bytes_at(self, position: Int, size: Size, polarity: Polarity) -> List<u8> {
  require @start <= position <= @end() - 8 * size
  claim result == bytes_in(@stream, position, size, polarity)

  offset = position - @start
  mask = polarity.mask

  // Seven bytes of each peek are good, and the next peek overwrites the eighth.
  var aligned = List.filled(size + 7, u8(0))
  for at in 0..size by 7 {
    invariant every i in 0..at { aligned[i] == byte_in(@stream, position + 8 * i, polarity) }

    spec word = bits.peek_at(@bytes, offset + 8 * at)
    prove every k in 0..7 {
      big_endian_bytes(Int(word ^ mask), 8)[k]
        == byte_in(@stream, position + 8 * (at + k), polarity)
    } by {
      peek_is_number(self, position + 8 * at, 8 * k, 8)
      byte_of_word(word, k, polarity)
    }

    aligned.store_be64(at, bits.peek_at(@bytes, offset + 8 * at) ^ mask)
  }

  aligned.truncate(size)
  aligned
}

// After `skipped` bits, a peek has the stream's next `count` bits.
proof fn peek_is_number(window: Window, position: Int, skipped: Int, count: Int) {
  require window.start <= position <= 1 << 60, 0 <= skipped, 0 <= count, skipped + count <= 56

  spec word = bits.peek_at(window.bytes, position - window.start)
  claim number_at(window.stream, position + skipped, count)
    == ((word <<% skipped) >> 1) >> (63 - count)

  bits.shift_matches(word, window.stream, position, 56, skipped)
  bits.top_bits_are_number(word <<% skipped, window.stream, position + skipped, count)
}

proof fn byte_of_word(word: u64, k: Int, polarity: Polarity) {
  require 0 <= k < 8

  spec byte = ((word <<% (8 * k)) >> 1) >> 55
  claim byte < 256
    and big_endian_bytes(Int(word ^ polarity.mask), 8)[k]
      == if polarity is :upright { byte } else { 255 - byte }
}
