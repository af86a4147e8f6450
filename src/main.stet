// slipbits --listen HOST:PORT [--frame-size BYTES] [--rs-depth N] [--randomized] [--apid N]
//   [--quota-mib N]
//
// Recovers files from a recorder's raw playback, and says which byte ranges to play again.
// README.md describes the protocol and the playback's layout.

import cli
import net
import tasks
import server/listener
import ./block { Depth, Layout }
import ./frame { FrameSize }
import ./output
import ./packets { Apid }
import ./receiver { Settings }
import ./talk

type Mebibytes = Int where 1 <= it <= 1 << 20

data Options is cli.Cli {
  listen: net.Address,           // where callers connect
  frame_size: FrameSize = 1115,  // the bytes in a frame, without its marker or check bytes
  rs_depth: Depth?,              // each frame is followed by 32 check bytes, this many times
  randomized: Bool,              // the bytes between markers are randomized
  apid: Apid = 100,              // the application id of the packets that carry files
  quota_mib: Mebibytes = 1024,   // the memory that one caller's files may take
}

// The exit code is 2 for a bad option, and 1 for any other failure.
fn main() {
  Options { listen: address, frame_size, rs_depth, randomized, apid, quota_mib } =
    cli.read<Options>("slipbits")
  if rs_depth is some(depth) and not block.fits(frame_size, depth) {
    fail cli.invalid(
      "slipbits",
      "with --rs-depth {depth}, --frame-size must be a multiple of {depth}, and at most {223 * depth}",
    )
  }

  layout = Layout { frame_size, depth: rs_depth, is_randomized: randomized }
  quota = quota_mib << 20
  has_listened = listener.serve(
    address.host,
    address.port,
    talk.options(quota),
    port => Console.line("listening on {address.line_with_port(port)}"),
    connection => talk.handle_connection(edit connection, Settings { layout, apid, quota }),
    output.send_goodbye,
  )
  if not has_listened { tasks.quit(1) }
}
