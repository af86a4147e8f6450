// Reads the part of a file that one packet carries.

const header_size = 16

// Every segment carries its file's label, so any one of them shows what else is missing. The whole
// label identifies a file, so an id that's used again doesn't mix two files.
pub data Label {
  id: u32,
  size: u32,
  checksum: u32,  // the CRC-32 of the whole file
} where size > 0 or checksum == 0

pub data Segment { label: Label, offset: Size, data: [u8] } where offset + data.size <= label.size

// Returns none if no file could have this label.
pub fn checked_label(id: u32, size: u32, checksum: u32) -> Label? {
  if size > 0 or checksum == 0 { Label { id, size, checksum } } else { none }
}

// Returns none if the payload is too short, or contradicts itself.
pub fn parse(payload: [u8]) -> Segment? {
  claim if payload.size < 16 {
    result is none
  } else {
    (id, size) = (big_endian(payload[..4]), big_endian(payload[4..8]))
    (checksum, offset) = (big_endian(payload[8..12]), big_endian(payload[12..16]))
    is_possible = offset + payload.size - 16 <= size and (size > 0 or checksum == 0)
    (result is not none) == is_possible
      and if result is some(part) {
        part.label.id == id
          and part.label.size == size
          and part.label.checksum == checksum
          and part.offset == offset
          and part.data == payload[16..]
      }
  }

  if payload.size < header_size { return none }
  label = try checked_label(payload.load_be32(0), payload.load_be32(4), payload.load_be32(8))
  offset = Int(payload.load_be32(12))
  data = payload[header_size..]
  if offset + data.size <= label.size { Segment { label, offset, data } } else { none }
}
