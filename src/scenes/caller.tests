// Plays a caller in the tests of the whole server.
import net
import server/scenarios { write_bytes }

pub const closed = "(the connection closed)"

// How a conversation ends in an error.
pub fn closed_with(error: Str) -> Text { "error {error}\n{closed}" }

// Sends bytes on the named connection. Returns what arrives within a second, and then `closed` if
// the server hung up. It reads as it goes, or a follower and the server would wait for each other.
pub fn send(connection: Str, bytes: [u8]) -> Text {
  var text = "", rest = bytes
  loop {
    part = rest.first_items(50_000)
    rest = rest[part.size..]
    reply = write_bytes(connection, part, 1s)
    text.add(reply.bytes().utf8_lossy())
    if reply.is_closed() { return text + closed }
    if rest.is_empty() { return text }
  }
}

pub fn send_without_reading(connection: Str, bytes: [u8]) {
  expect write_bytes(connection, bytes, 0s).bytes().is_empty()
}

// A plain socket, which can write without reading and can close just its own side.
pub fn connect() -> net.Conn {
  :ok(socket) = Net.connect("127.0.0.1", 8090) else panic("the server is listening")
  socket
}

// Returns the rest of what comes on a plain socket, as `send` would.
pub fn read_to_end(socket: net.Conn) -> Text {
  var reply = List<u8>()
  loop {
    outcome = Net.read(socket, edit reply, 1 << 20)
    if outcome is not :ok(_) {
      return reply.utf8_lossy() + if outcome is :closed { closed } else { "" }
    }
  }
}

pub fn data_command(playback: [u8]) -> List<u8> { concat(["data {playback.size}\n", playback]) }

// The playback in `data` commands of this size.
pub fn data_commands(playback: [u8], size: Size) -> List<u8> {
  playback.chunks(size).map(part => data_command(part)).flatten()
}

pub fn play(connection: Str, playback: [u8]) -> Text {
  send(connection, concat([data_command(playback), "end\n"]))
}

// Wants that many files, which never come. Each takes 1 KiB of the quota.
pub fn wants(count: Int) -> Text {
  List.filled_by(count, i => "want {i + 1} 5 00000001\n").join("")
}

// A report's last line. With check bytes, `repairs` is the frames repaired and the bytes corrected.
pub fn done(
  frames: Int = 0,
  damaged: Int = 0,
  alignments: Int = 0,
  segments: Int = 0,
  malformed: Int = 0,
  corrupt: Int = 0,
  breaks: Int = 0,
  repairs: (Int, Int)? = none,
) -> Text {
  var line = "done frames={frames} damaged={damaged} alignments={alignments} segments={segments}"
  line.add(" malformed={malformed} corrupt={corrupt} breaks={breaks}")
  if repairs is some((repaired, corrected)) {
    line.add(" repaired={repaired} corrected={corrected}")
  }

  line + "\n"
}

expect done(1, 2, 3, 4, 5, 6, 7, (8, 9))
  == "done frames=1 damaged=2 alignments=3 segments=4 malformed=5 corrupt=6 breaks=7"
    + " repaired=8 corrected=9\n"
