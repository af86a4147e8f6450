// The files and playbacks that the tests of the whole server share, and the replies to them.
import codec
import crc
import ../recorder
import ./caller { done }

// The tests' files aren't in the default application's packets, so `--apid` has to work.
pub const apid = 9

pub fn from_hex(hex: Str) -> List<u8> { codec.from_hex(hex) else panic("it's hex") }

pub fn marked(frames: [List<u8>]) -> List<u8> {
  frames.flat_map(bytes => concat([recorder.marker, bytes]))
}

pub const digits: Text = "0123456789".repeat(20)
pub const label = "7 200 4129a340"

// Plays part of `digits` as file 7. Each 50 bytes of it fill one frame.
pub fn played(start: Int, end: Int) -> List<Bool> {
  recorder.stream(recorder.frames_of(recorder.file_packets(7, digits, start, end, apid), 82))
}

// The whole file, but the stream loses three bits and inverts in its second frame.
pub fn slipped_playback() -> List<u8> {
  var bits = played(0, 200)
  bits.remove_range(1000, 1003)
  recorder.invert(edit bits[1000..])
  recorder.to_bytes(bits)
}

pub const slipped_report: Text = "partial {label}\nreplay 7 50 100\n"
  + done(frames: 3, damaged: 1, alignments: 2, segments: 3, breaks: 1)

// This is more than the network holds, so the server has to wait for the caller to read it.
pub const large_file: Text = digits.repeat(500)

pub fn large_playback() -> List<u8> {
  packets = recorder.file_packets(7, large_file, 0, large_file.size, apid, segment_size: 50_000)
  marked(recorder.frames_of(packets, 82))
}

pub const large_handed_over: Text =
  "file 7 100000 {crc.crc32(0, large_file).hex(8)}\n{large_file}\n"

pub const large_report: Text = large_handed_over + done(frames: 1390, alignments: 1, segments: 2)

// A file whose bytes depend on its id.
pub fn numbered_file(id: Int, size: Size) -> Text { "{id} ".repeat(size).first_bytes(size) }

// How a report gives that file.
pub fn handed_over(id: Int, size: Size) -> Text {
  contents = numbered_file(id, size)
  "file {id} {size} {crc.crc32(0, contents).hex(8)}\n{contents}\n"
}

// How it gives the files from 1 to `count`.
pub fn all_handed_over(count: Int, size: Size) -> Text {
  List.filled_by(count, i => handed_over(i + 1, size)).join("")
}

// Frames of 1115 bytes that hold the files from 1 to `count`.
pub fn numbered_frames(count: Int, size: Size, segment_size: Size = 1000) -> List<List<u8>> {
  var packets = List<List<u8>>()
  for id in 1..=count {
    packets.append(recorder.file_packets(id, numbered_file(id, size), 0, size, apid, segment_size))
  }

  recorder.frames_of(packets, 1115)
}

// Files 1 to 3, in a frame each.
pub fn three_frames() -> List<List<u8>> { numbered_frames(3, 1083, segment_size: 1083) }

pub const three_frames_done: Text = done(frames: 3, alignments: 1, segments: 3)

pub fn filler(channel: Int, count: Int) -> List<u8> {
  recorder.frame(channel, count, recorder.only_filler, List.filled(1105, u8(0)))
}

pub fn with_wrong_bit(take bytes: List<u8>) -> List<u8> {
  bytes[500] ^= 1
  bytes
}

// Three good frames, one that has lost two bytes, and then `last`. It comes too early for the
// alignment to notice the slip, so only a last hunt finds it.
pub fn left_to_last_hunt(last: List<u8>) -> List<List<u8>> {
  [filler(2, 0), filler(2, 1), filler(2, 2), copy filler(2, 3)[2..], last]
}
