// CCSDS's randomizer, which XORs each block with the same sequence of bits.

// The bits repeat after 255, so the bytes do too.
const period = 255

const sequence: List<u8> = first_bytes(period)

fn first_bytes(count: Size) -> List<u8> {
  var bytes = List<u8>()
  var recent: u8 = 0xff  // the last eight bits, with the newest lowest
  for _ in 0..count {
    bytes.push(recent)
    for _ in 0..8 {
      // The next bit is the XOR of those 1, 3, 5 and 8 places before it.
      recent = (recent <<% 1) | u8((recent & 0b1001_0101).count_ones() % 2)
    }
  }

  bytes
}

pub spec fn undone(block: [u8]) -> [u8] {
  claim result.size == block.size

  range_list(0, block.size).map(at => block[at] ^ sequence[at % 255])
}

pub fn undo(edit block: [u8]) {
  claim block == undone(old block)

  for at, edit byte in block { byte ^= sequence[at % period] }
}
