// Sends a connection's replies, and closes it.
import net
import tasks
import server/listener
import ./files { File }
import ./receiver { Receiver, Report }
import ./reply { Refusal }

const max_discard_size = 16 << 10

// How long a caller may go without sending, or without reading a reply. A live playback goes quiet
// during a fade, and closing the connection forgets its files.
pub const max_silence = 10m

// Every file that has been written to a connection, in order.
pub type Sent = ProofOnly<List<File>>

// Replies go through the listener's buffer until no more commands will be read. After that, we
// discard the caller's input while we send.
type Delivery = buffered | while_discarding

// A caller who doesn't follow only hears of the quota here, since until it asks it may be sending
// and not reading.
pub fn send_report(edit connection: listener.Connection, edit sent: Sent, report: Report) {
  // The quota's error is given just when it's due, and only after every file has been sent.
  claim if succeeds { not report.is_over_quota }
  claim if succeeds or fails Refusal(_) { sent == old sent + report.files }
  claim if fails Refusal(_) {
    report.is_over_quota and every file in report.files {
      any listener.Connection.send(_, bytes) returned _ { bytes == file.contents }
    }
  }

  for file in report.files { send_file(edit connection, edit sent, file, :buffered) }
  if report.is_over_quota { fail Refusal.over_quota }
  connection.send(reply.summary(report))
}

// Sends files outside a report. They're flushed, since the listener holds output back for as long
// as input keeps coming.
pub fn send_files(edit connection: listener.Connection, edit sent: Sent, files: [File]) {
  claim if succeeds { sent == old sent + files }
  claim if succeeds {
    after listener.Connection.send returned _ { listener.Connection.flush returned _ }
  }

  if files.is_empty() { return }
  for file in files { send_file(edit connection, edit sent, file, :buffered) }
  connection.flush()
}

// Sends the files that are waiting, and then the error.
pub fn refuse(
  edit connection: listener.Connection,
  edit sent: Sent,
  edit session: Receiver,
  refusal: Refusal,
) {
  proved require sent == session.handed_over()

  connection.flush()
  files = session.collect()
  for done, file in files {
    invariant sent + files[done..] == session.handed_over()

    send_file(edit connection, edit sent, file, :while_discarding)
  }

  send_refusal(connection.socket, sent, session, refusal)
}

fn send_refusal(socket: net.ConnId, sent: Sent, session: Receiver, refusal: Refusal) {
  // No error costs a finished file.
  proved require sent == session.handed_over() and session.waiting().is_empty()

  send_while_discarding(socket, refusal.line)
}

fn send_file(
  edit connection: listener.Connection,
  edit sent: Sent,
  file: File,
  delivery: Delivery,
) {
  claim if succeeds { sent == old sent + [file] }
  claim if succeeds and delivery is :buffered {
    listener.Connection.send.calls.size == 3
      and any listener.Connection.send(_, bytes) returned _ { bytes == file.contents }
  }

  claim if succeeds and delivery is :while_discarding {
    send_while_discarding.calls.size == 3
      and any send_while_discarding(_, bytes) returned _ { bytes == file.contents }
  }

  send(edit connection, reply.file_line(file), delivery)
  send(edit connection, file.contents, delivery)
  send(edit connection, "\n", delivery)
  sent = proof_only(sent + [file])
}

fn send(edit connection: listener.Connection, bytes: [u8], delivery: Delivery) {
  match delivery {
    :buffered => connection.send(bytes)
    :while_discarding => send_while_discarding(connection.socket, bytes)
  }
}

// A caller who doesn't know of its mistake may send the rest of its pass before it reads. If we
// stopped reading, each side would wait for the other. It has time for as long as it does either.
fn send_while_discarding(socket: net.ConnId, bytes: [u8]) {
  var rest = bytes
  while tasks.yield_now() and Net.write_some(socket, rest) is :sent(count) {
    rest = rest[count..]
    if rest.is_empty() { return }

    var unwanted = List<u8>(), to_read = List<net.ConnId>()
    if Net.read_some(socket, edit unwanted, max_discard_size) is :ok(_) { to_read.push(socket) }
    if tasks.limit_waits(max_silence, () => Net.wait_for_any(to_read, [socket])) is not :ready(_) {
      break
    }
  }

  fail listener.EndReason.aborted
}

// Closes our side, and waits for the caller to close its own. Anything that it sent to a fully
// closed socket would reset the connection, and lose the files that were still on their way.
pub fn hang_up(edit connection: listener.Connection) {
  Net.shutdown(connection.socket)
  loop {
    connection.mark_idle()

    // However it ends, we've said all.
    _ = connection.read_some(max_discard_size) catch _ { return }
  }
}

// The listener calls this whenever a connection ends, unless handle_connection returned normally.
pub fn send_goodbye(socket: net.Conn, reason: listener.EndReason) {
  match reason {
    :full => _ = Net.write(socket, Refusal.server_full.line)
    :draining => _ = Net.write(socket, Refusal.shutting_down.line)
    :idle | :too_long => {}  // These are refusals, which handle_connection has answered.
    :stopped(_) | :closed | :aborted => {}
  }
}
