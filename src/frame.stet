// Checks and reads one frame. It's laid out as a CCSDS AOS frame: a header, a pointer to the first
// packet that starts in it, data, and a CRC-16.
import crc

const header_size = 8  // with the pointer
const check_size = 2
const version = 1

// A channel's count starts again at 0 after this many frames.
const count_modulus = 1 << 24

// A frame with this channel or this pointer holds only filler.
pub const idle_channel = 63
const idle_pointer = 0x7fe

// This pointer says that all of the data continues an earlier packet.
const no_start_pointer = 0x7ff

const ccitt = crc.HighCrc.of(0x1021, 16)

// A frame's size in bytes, without its marker. The pointer's 11 bits set the upper limit.
pub type FrameSize = Int where header_size + check_size < it <= 2048

pub type Channel = Int where 0 <= it < 64
pub type Count = Int where 0 <= it < count_modulus

pub data Frame {
  channel: Channel,
  count: Count,
  pointer: Size?,  // where in `data` the first packet starts, if any does
  data: List<u8>,  // empty for an idle frame
} where (pointer else 0) <= data.size

// Returns none if the bytes fail their check, or aren't a frame.
pub fn parse(bytes: [u8]) -> Frame? {
  require bytes.size >= header_size + check_size

  // The numbers here are from README.md's layout.
  spec end = bytes.size - 2
  spec start = 256 * (bytes[6] % 8) + bytes[7]
  spec is_filler = bytes[1] % 64 == 63 or start == 0x7fe
  claim (result is not none)
    == (bytes[0] / 64 == 1
      and ccitt.update_raw(0xffff, bytes[..end]) == big_endian(bytes[end..])
      and (is_filler or start == 0x7ff or start < end - 8))

  claim if result is some(frame) {
    frame.channel == bytes[1] % 64
      and frame.count == 65_536 * bytes[2] + 256 * bytes[3] + bytes[4]
      and frame.pointer == if is_filler or start == 0x7ff { none } else { some(start) }
      and frame.data == if is_filler { [] } else { bytes[8..end] }
  }

  data_end = bytes.size - check_size
  if bytes[0] >> 6 != version { return none }
  if ccitt.update_raw(0xffff, bytes[..data_end]) != bytes.load_be16(data_end) { return none }

  channel = Int(bytes[1] & 0x3f)
  count = Int(bytes.load_be32(2) >> 8)
  pointer = Int(bytes.load_be16(6) & 0x7ff)
  data = bytes[header_size..data_end]
  if channel == idle_channel or pointer == idle_pointer {
    Frame { channel, count, pointer: none, data: [] }
  } else if pointer == no_start_pointer {
    Frame { channel, count, pointer: none, data }
  } else if pointer < data.size {
    Frame { channel, count, pointer, data }
  } else {
    none
  }
}

// The count that the next frame on this channel should have.
pub fn Frame.next_count(self) -> Count { (@count + 1) % count_modulus }
