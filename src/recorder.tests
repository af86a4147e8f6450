// Plays the recorder in tests. It's written from README.md's layout, and shares no code or constant
// with the server, apart from the library's CRC-32.
import crc

// The pointers of a frame in which no packet starts, and of one that holds only filler.
pub const no_start = 0x7ff
pub const only_filler = 0x7fe

fn crc16(bytes: [u8]) -> u16 {
  var register: u16 = 0xffff
  for byte in bytes {
    register ^= u16(byte) << 8
    for _ in 0..8 {
      register = (register <<% 1) ^ if register >= 0x8000 { 0x1021 } else { 0 }
    }
  }

  register
}

pub fn with_check(bytes: [u8]) -> List<u8> { concat([bytes, crc16(bytes).be_bytes()]) }

pub fn frame(channel: Int, count: Int, pointer: Int, data: [u8]) -> List<u8> {
  var bytes = List<u8>()
  bytes.put_be16(u16(0x4000 + (42 << 6) + channel))
  bytes.put_be32(u32(count << 8))
  bytes.put_be16(u16(pointer))
  bytes.extend(data)
  with_check(bytes)
}

pub fn packet(apid: Int, payload: [u8]) -> List<u8> {
  var bytes = List<u8>()
  bytes.put_be16(u16(apid))
  bytes.put_be16(0xc000)
  bytes.put_be16(u16(payload.size - 1))
  bytes.extend(payload)
  bytes
}

// Packets of up to `segment_size` bytes of a file each, which cover it from `start` up to `end`.
pub fn file_packets(
  id: Int,
  contents: [u8],
  start: Int,
  end: Int,
  apid: Int = 100,
  segment_size: Size = 50,
) -> List<List<u8>> {
  var packets = List<List<u8>>()
  for offset in start..end by segment_size {
    var payload = List<u8>()
    payload.put_be32(u32(id))
    payload.put_be32(u32(contents.size))
    payload.put_be32(crc.crc32(0, contents))
    payload.put_be32(u32(offset))
    payload.extend(contents[offset..min(offset + segment_size, end)])
    packets.push(packet(apid, payload))
  }

  packets
}

// Lays packets end to end in frames of `frame_size` bytes, and fills the last with a filler packet.
pub fn frames_of(
  packets: [List<u8>],
  frame_size: Int,
  channel: Int = 1,
  first_count: Int = 0,
) -> List<List<u8>> {
  room = frame_size - 10
  var data = List<u8>(), starts = List<Int>()
  for bytes in packets {
    starts.push(data.size)
    data.extend(bytes)
  }

  if data.size % room != 0 {
    starts.push(data.size)
    data.extend(packet(0x7ff, List.filled(room - (data.size + 6) % room, u8(0))))
  }

  List.filled_by(data.size / room, i => {
    from = i * room
    pointer = starts.first_where(start => from <= start < from + room).map(start => start - from)
    frame(channel, (first_count + i) % 0x1000000, pointer else no_start, data[from..from + room])
  })
}

// Multiplies two elements of the code's field, whose bits stand for α⁷ down to α⁰.
pub fn product(a: u8, b: u8) -> u8 {
  var sum: u8 = 0
  for bit in reverse 0..8 {
    sum = (sum <<% 1) ^ if sum >= 0x80 { 0x87 } else { 0 }
    if ((b >> bit) & 1) == 1 { sum ^= a }
  }

  sum
}

// The byte that such an element is sent as.
pub fn dual(element: u8) -> u8 {
  var sum: u8 = 0
  basis: [u8] = [0x8d, 0xef, 0xec, 0x86, 0xfa, 0x99, 0xaf, 0x7b]
  for i, byte in basis {
    if ((element >> (7 - i)) & 1) == 1 { sum ^= byte }
  }

  sum
}

const elements: Map<u8, u8> = Map.of_pairs(List.filled_by(256, i => (dual(u8(i)), u8(i))))

// The polynomial that has the first `count` of the generator's roots.
pub fn generator(count: Size) -> List<u8> {
  var polynomial: List<u8> = [1]
  for j in 112..112 + count {
    var root: u8 = 1
    for _ in 0..11 * j % 255 { root = product(root, 2) }
    polynomial.push(0)
    for i in reverse 1..polynomial.size { polynomial[i] ^= product(polynomial[i - 1], root) }
  }

  polynomial
}

const whole_generator: List<u8> = generator(32)

// The message, and then its remainder by the generator.
pub fn codeword(message: [u8]) -> List<u8> {
  var rest = message.map(byte => elements[byte]) + List.filled(32, u8(0))
  for at in 0..message.size {
    factor = rest[at]
    for i, coefficient in whole_generator { rest[at + i] ^= product(coefficient, factor) }
  }

  message + rest[message.size..].map(element => dual(element))
}

pub fn randomized(block: [u8]) -> List<u8> {
  var bits = List.filled(8, true)
  for i in 8..8 * block.size {
    bits.push([1, 3, 5, 8].count(back => bits[i - back]) % 2 == 1)
  }

  sequence = to_bytes(bits)
  List.filled_by(block.size, i => block[i] ^ sequence[i])
}

// A frame and the check bytes of `depth` codewords. A depth of 0 adds none.
pub fn block(frame_bytes: [u8], depth: Size, is_randomized: Bool = false) -> List<u8> {
  var bytes = frame_bytes + List.filled(32 * depth, u8(0))
  for first in 0..depth {
    var message = List<u8>()
    for at in first..frame_bytes.size by depth { message.push(frame_bytes[at]) }
    for i, byte in codeword(message) { bytes[first + i * depth] = byte }
  }

  if is_randomized { randomized(bytes) } else { bytes }
}

pub const marker: [u8] = [0x1a, 0xcf, 0xfc, 0x1d]

// A stream is kept as one item for each bit, so that a test can easily damage it.
pub fn to_bits(bytes: [u8]) -> List<Bool> {
  List.filled_by(8 * bytes.size, i => ((bytes[i / 8] >> (7 - i % 8)) & 1) == 1)
}

// Fills the last byte with zeros.
pub fn to_bytes(bits: [Bool]) -> List<u8> {
  var bytes = List.filled(bits.size.ceil_div(8), u8(0))
  for i, bit in bits {
    if bit { bytes[i / 8] |= u8(0x80 >> (i % 8)) }
  }

  bytes
}

pub fn stream(frames: [List<u8>]) -> List<Bool> {
  frames.flat_map(bytes => to_bits(concat([marker, bytes])))
}

pub fn invert(edit bits: [Bool]) {
  for edit bit in bits { bit = not bit }
}
