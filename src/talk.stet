// Handles one connection: it reads each command, and sends the replies. Connections share nothing.
import net
import server/listener

const max_line_size = 256
const max_read_size = 16 << 10

pub const options: listener.Options = listener.Options {
  idle_timeout: 10m,  // A live playback goes quiet during a fade.
  shutdown_timeout: 4s,
  files_per_connection: 0,
}

type Command = data(Size) | end

fn parse_command(line: [u8]) -> Command? {
  match (try line.utf8()).words().list() {
    ["data", size] => :data(try Size.of(try size.parse_digits(10)))
    ["end"] => :end
    else => none
  }
}

pub fn handle_connection(edit connection: listener.Connection) {
  var received = 0
  loop {
    connection.mark_idle()  // A shutdown doesn't wait for a connection that is between commands.
    line = connection.read_line(max_line_size)

    // A bad line closes the connection, since the caller may be speaking some other protocol.
    command = parse_command(line) else return connection.send("error bad command\n")
    match command {
      :data(size) => {
        receive_playback(edit connection, size)
        received += size
      }
      :end => connection.send("done bytes={received}\n")
    }
  }
}

fn receive_playback(edit connection: listener.Connection, size: Size) {
  var left: Int = size
  while left > 0 {
    bytes = connection.read_some(min(left, max_read_size))
    left -= bytes.size
  }
}

// The listener calls this whenever a connection ends, unless handle_connection returned normally.
pub fn send_goodbye(socket: net.Conn, reason: listener.EndReason) {
  match reason {
    :full => _ = Net.write(socket, "error server full\n")
    :draining => _ = Net.write(socket, "error shutting down\n")
    :idle => _ = Net.write(socket, "error idle\n")
    :too_long => _ = Net.write(socket, "error bad command\n")
    :stopped(_) | :closed | :aborted => {}
  }
}
