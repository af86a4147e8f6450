// Handles one connection: it reads each command, and runs it. Connections share nothing.
import tasks
import server/listener
import ./command { parse_command }
import ./files { File }
import ./output { Sent, max_silence, send_files, send_report }
import ./receiver { Receiver, Settings }
import ./reply { Refusal }

const max_line_size = 256
const max_read_size = 16 << 10

// `quota` is how many bytes of memory one caller's files may take.
pub fn options(quota: Int) -> listener.Options {
  listener.Options {
    idle_timeout: max_silence,
    write_timeout: max_silence,
    shutdown_timeout: 4s,
    files_per_connection: 0,
    memory_per_connection: 1 << 20,
    limits: tasks.Limits { memory: memory_limit(quota) },
  }
}

// The most that one connection may allocate. This is only a backstop. Three quotas leave room to
// join a file's pieces and to build a report, and the 16 MiB is for what the quota doesn't count,
// such as unfinished packets. README.md says to allow 32 MiB, since that's the process's memory. It
// also has to hold the runtime, and what a connection takes before this loose limit stops it.
fn memory_limit(quota: Int) -> Int { 3 * quota + (16 << 20) }

pub fn handle_connection(edit connection: listener.Connection, settings: Settings) {
  serve_until_refused(edit connection, settings)  // This frees the caller's memory before we wait.
  output.hang_up(edit connection)
}

fn serve_until_refused(edit connection: listener.Connection, settings: Settings) {
  var session = Receiver(settings), sent: Sent = proof_only([])
  run_commands(edit connection, edit sent, edit session) catch Refusal(refusal) {
    output.refuse(edit connection, edit sent, edit session, refusal)
  }
}

// Just the files that were handed over have been sent, in that order. For a caller who follows,
// that's every file that's finished. This holds whenever we read a command or more playback.
spec fn is_up_to_date(sent: [File], session: Receiver) -> Bool {
  sent == session.handed_over() and if session.is_following { session.waiting().is_empty() }
}

// A follower who is over the quota will get no more files, so it mustn't be left waiting for them.
// This never holds when we read a command or more playback.
spec fn is_following_in_vain(session: Receiver) -> Bool {
  session.is_following and session.is_over_quota()
}

fn run_commands(edit connection: listener.Connection, edit sent: Sent, edit session: Receiver) {
  proved require is_up_to_date(sent, session) and not session.is_following
  claim if fails Refusal(_) { is_up_to_date(sent, session) }

  loop {
    // This states rule 11 of the whole connection, and what rule 13 says of files.
    invariant is_up_to_date(sent, session) and session.is_following == Receiver.follow called

    // This states what rule 13 says of the quota, though no other proof needs it.
    invariant not is_following_in_vain(session)

    connection.mark_idle()  // A shutdown doesn't wait for a connection that is between commands.
    line = connection.read_line(max_line_size) catch reason { fail_read(reason) }

    // A bad line closes the connection, since the caller may be speaking some other protocol.
    command = parse_command(line) else fail Refusal.bad_command
    match command {
      :data(size) => receive_playback(edit connection, edit sent, edit session, size)
      :want(label) => send_files(edit connection, edit sent, session.want(label))
      :follow => send_files(edit connection, edit sent, session.follow())
      :report => send_report(edit connection, edit sent, session.report())
      :end => send_report(edit connection, edit sent, session.end_playback())
    }

    refuse_follower_over_quota(session)
  }
}

// The listener would end the connection for these too, but it doesn't have the caller's files.
fn fail_read(reason: listener.EndReason) -> never {
  match reason {
    :too_long => fail Refusal.bad_command
    :idle => fail Refusal.idle
    :full | :draining | :stopped(_) | :closed | :aborted => fail reason
  }
}

// A follower reads while it sends, so it can be told of the quota at once.
fn refuse_follower_over_quota(session: Receiver) {
  if session.is_following and session.is_over_quota() { fail Refusal.over_quota }
}

fn receive_playback(
  edit connection: listener.Connection,
  edit sent: Sent,
  edit session: Receiver,
  size: Size,
) {
  proved require is_up_to_date(sent, session) and not is_following_in_vain(session)

  // Exactly `size` bytes are read, and their effect doesn't depend on how they were divided.
  spec start = (old connection.consumed).size
  claim if succeeds {
    connection.consumed.size == start + size
      and identical(receiver.after_bytes(old session, connection.consumed[start..]), some(session))
  }

  claim if succeeds {
    is_up_to_date(sent, session) and not is_following_in_vain(session)
  }

  claim session.is_following == old session.is_following

  // Only a follower's command is cut short by the quota, and not before its files have been sent.
  claim if fails Refusal(_) { is_up_to_date(sent, session) }
  claim if fails :over_quota {
    is_following_in_vain(session)
      and identical(receiver.after_bytes(old session, connection.consumed[start..]), some(session))
  }

  var left: Int = size
  while left > 0 {
    // A finished file doesn't wait for the rest of the command.
    invariant is_up_to_date(sent, session) and not is_following_in_vain(session)
    invariant 0 <= left <= size and connection.consumed.size == start + size - left
    invariant identical(
      receiver.after_bytes(old session, connection.consumed[start..]),
      some(session),
    )

    spec earlier = connection.consumed[start..]
    bytes = connection.read_some(min(left, max_read_size)) catch reason { fail_read(reason) }
    proof receiver.division_is_ignored(old session, earlier, bytes)
    send_files(edit connection, edit sent, session.feed(bytes))
    refuse_follower_over_quota(session)
    left -= bytes.size
  }
}
