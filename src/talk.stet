// Handles one connection: it reads each command, and sends the replies. Connections share nothing.
import net
import tasks
import server/listener
import ./command { parse_command }
import ./files { File }
import ./receiver { Receiver, Report, Settings }
import ./reply { Refusal }

const max_line_size = 256
const max_read_size = 16 << 10

// How long a caller may go without sending, or without reading a reply. A live playback goes quiet
// during a fade, and closing the connection forgets its files.
const max_silence = 10m

// `quota` is how many bytes of memory one caller's files may take.
pub fn options(quota: Int) -> listener.Options {
  listener.Options {
    idle_timeout: max_silence,
    write_timeout: max_silence,
    shutdown_timeout: 4s,
    files_per_connection: 0,
    memory_per_connection: 1 << 20,
    // This is only a backstop. It leaves room to join a file's pieces, and to build a report.
    limits: tasks.Limits { memory: 3 * quota + (16 << 20) },
  }
}

// Every file that has been written to a connection, in order.
type Sent = ProofOnly<List<File>>

pub fn handle_connection(edit connection: listener.Connection, settings: Settings) {
  serve_until_refused(edit connection, settings)
  hang_up(edit connection)
}

fn serve_until_refused(edit connection: listener.Connection, settings: Settings) {
  var session = Receiver(settings), sent: Sent = proof_only([])
  run_commands(edit connection, edit sent, edit session) catch Refusal(refusal) {
    connection.flush()
    files = session.collect()
    for done, file in files {
      invariant sent + files[done..] == session.handed_over()

      send_last_file(connection.socket, edit sent, file)
    }

    send_refusal(connection.socket, sent, session, refusal)
  }
}

fn send_refusal(socket: net.ConnId, sent: Sent, session: Receiver, refusal: Refusal) {
  // No error costs a finished file.
  proved require sent == session.handed_over() and session.waiting().is_empty()

  send_while_discarding(socket, refusal.line)
}

// A caller who doesn't know of its mistake may send the rest of its pass before it reads. If we
// stopped reading, each side would wait for the other. It has time for as long as it does either.
fn send_while_discarding(socket: net.ConnId, bytes: [u8]) {
  var rest = bytes
  while tasks.yield_now() and Net.write_some(socket, rest) is :sent(count) {
    rest = rest[count..]
    if rest.is_empty() { return }

    var unwanted = List<u8>(), to_read = List<net.ConnId>()
    if Net.read_some(socket, edit unwanted, max_read_size) is :ok(_) { to_read.push(socket) }
    if tasks.limit_waits(max_silence, () => Net.wait_for_any(to_read, [socket])) is not :ready(_) {
      break
    }
  }

  fail listener.EndReason.aborted
}

// Closes our side, and waits for the caller to close its own. Anything that it sent to a fully
// closed socket would reset the connection, and lose the files that were still on their way.
fn hang_up(edit connection: listener.Connection) {
  Net.shutdown(connection.socket)
  loop {
    connection.mark_idle()
    _ = connection.read_some(max_read_size) catch _ { return }  // However it ends, we've said all.
  }
}

// Just the files that were handed over have been sent, in that order. For a caller who follows,
// that's every file that's finished. This holds whenever we read a command or more playback.
spec fn is_up_to_date(sent: [File], session: Receiver) -> Bool {
  sent == session.handed_over() and if session.is_following { session.waiting().is_empty() }
}

// A follower who is over the quota will get no more files, so it mustn't be left waiting for them.
// This never holds when we read a command or more playback.
spec fn is_following_in_vain(session: Receiver) -> Bool {
  session.is_following and session.is_over_quota()
}

fn run_commands(edit connection: listener.Connection, edit sent: Sent, edit session: Receiver) {
  proved require is_up_to_date(sent, session) and not session.is_following
  claim if fails Refusal(_) { is_up_to_date(sent, session) }

  loop {
    // This states rule 11 of the whole connection, and what rule 13 says of files.
    invariant is_up_to_date(sent, session) and session.is_following == Receiver.follow called

    // This states what rule 13 says of the quota, though no other proof needs it.
    invariant not is_following_in_vain(session)

    connection.mark_idle()  // A shutdown doesn't wait for a connection that is between commands.
    line = connection.read_line(max_line_size) catch reason { fail_read(reason) }

    // A bad line closes the connection, since the caller may be speaking some other protocol.
    command = parse_command(line) else fail Refusal.bad_command
    match command {
      :data(size) => receive_playback(edit connection, edit sent, edit session, size)
      :want(label) => send_files(edit connection, edit sent, session.want(label))
      :follow => send_files(edit connection, edit sent, session.follow())
      :report => send_report(edit connection, edit sent, session.report())
      :end => send_report(edit connection, edit sent, session.end_playback())
    }

    check_follower(session)
  }
}

// The listener would end the connection for these too, but it doesn't have the caller's files.
fn fail_read(reason: listener.EndReason) -> never {
  match reason {
    :too_long => fail Refusal.bad_command
    :idle => fail Refusal.idle
    :full | :draining | :stopped(_) | :closed | :aborted => fail reason
  }
}

// A follower reads while it sends, so it can be told of the quota at once.
fn check_follower(session: Receiver) {
  if session.is_following and session.is_over_quota() { fail Refusal.over_quota }
}

fn receive_playback(
  edit connection: listener.Connection,
  edit sent: Sent,
  edit session: Receiver,
  size: Size,
) {
  proved require is_up_to_date(sent, session) and not is_following_in_vain(session)

  // Exactly `size` bytes are read, and their effect doesn't depend on how they were divided.
  spec start = (old connection.consumed).size
  claim if succeeds {
    connection.consumed.size == start + size
      and identical(receiver.after_bytes(old session, connection.consumed[start..]), some(session))
  }

  claim if succeeds {
    is_up_to_date(sent, session) and not is_following_in_vain(session)
  }

  claim session.is_following == old session.is_following

  // Only a follower's command is cut short by the quota, and not before its files have been sent.
  claim if fails Refusal(_) { is_up_to_date(sent, session) }
  claim if fails :over_quota {
    is_following_in_vain(session)
      and identical(receiver.after_bytes(old session, connection.consumed[start..]), some(session))
  }

  var left: Int = size
  while left > 0 {
    // A finished file doesn't wait for the rest of the command.
    invariant is_up_to_date(sent, session) and not is_following_in_vain(session)
    invariant 0 <= left <= size and connection.consumed.size == start + size - left
    invariant identical(
      receiver.after_bytes(old session, connection.consumed[start..]),
      some(session),
    )

    spec earlier = connection.consumed[start..]
    bytes = connection.read_some(min(left, max_read_size)) catch reason { fail_read(reason) }
    proof receiver.division_is_ignored(old session, earlier, bytes)
    send_files(edit connection, edit sent, session.feed(bytes))
    check_follower(session)
    left -= bytes.size
  }
}

// A caller who doesn't follow only hears of the quota here, since until it asks it may be sending
// and not reading.
fn send_report(edit connection: listener.Connection, edit sent: Sent, report: Report) {
  // The quota's error is given just when it's due, and only after every file has been sent.
  claim if succeeds { not report.is_over_quota }
  claim if succeeds or fails Refusal(_) { sent == old sent + report.files }
  claim if fails Refusal(_) {
    report.is_over_quota and every file in report.files {
      any listener.Connection.send(_, bytes) returned _ { bytes == file.contents }
    }
  }

  for file in report.files { send_file(edit connection, edit sent, file) }
  if report.is_over_quota { fail Refusal.over_quota }
  connection.send(reply.summary(report))
}

// Sends files outside a report. They're flushed, since the listener holds output back for as long
// as input keeps coming.
fn send_files(edit connection: listener.Connection, edit sent: Sent, files: [File]) {
  claim if succeeds { sent == old sent + files }
  claim if succeeds {
    after listener.Connection.send returned _ { listener.Connection.flush returned _ }
  }

  if files.is_empty() { return }
  for file in files { send_file(edit connection, edit sent, file) }
  connection.flush()
}

fn send_file(edit connection: listener.Connection, edit sent: Sent, file: File) {
  claim if succeeds { sent == old sent + [file] }
  claim if succeeds {
    listener.Connection.send.calls.size == 3
      and any listener.Connection.send(_, bytes) returned _ { bytes == file.contents }
  }

  connection.send(reply.file_line(file))
  connection.send(file.contents)
  connection.send("\n")
  sent = proof_only(sent + [file])
}

// Does the same when no more commands will be read.
fn send_last_file(socket: net.ConnId, edit sent: Sent, file: File) {
  claim if succeeds { sent == old sent + [file] }
  claim if succeeds {
    send_while_discarding.calls.size == 3
      and any send_while_discarding(_, bytes) returned _ { bytes == file.contents }
  }

  send_while_discarding(socket, reply.file_line(file))
  send_while_discarding(socket, file.contents)
  send_while_discarding(socket, "\n")
  sent = proof_only(sent + [file])
}

// The listener calls this whenever a connection ends, unless handle_connection returned normally.
pub fn send_goodbye(socket: net.Conn, reason: listener.EndReason) {
  match reason {
    :full => _ = Net.write(socket, Refusal.server_full.line)
    :draining => _ = Net.write(socket, Refusal.shutting_down.line)
    :idle | :too_long => {}  // These are refusals, which handle_connection has answered.
    :stopped(_) | :closed | :aborted => {}
  }
}
