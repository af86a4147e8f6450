// Callers who go quiet or don't read, and a shutdown while they do. Silence ends a conversation
// as a bad line does, so two of these tests try both.
import server/scenarios { checkpoint, send_sigterm, wait }
import ../main { with_server }
import ./caller {
  closed, closed_with, connect, data_command, read_to_end, send, send_without_reading,
}
import ./playbacks {
  all_handed_over, handed_over, large_handed_over, large_playback, large_report, left_to_last_hunt,
  marked, numbered_frames, three_frames,
}

test "a caller may be silent for ten minutes" with scenarios {
  with_server(frame_size: 82, () => {
    expect send("a", "data 2\nx") == ""
    wait(9m)
    expect send("a", "y") == ""
    wait(11m)
    expect send("a", "") == closed_with("idle")
  })
}

test "a caller who is silent at any point has ten minutes, and no more" with scenarios {
  // It stops before, inside or after each part of the conversation, and doesn't read meanwhile.
  playback = large_playback()
  parts = [concat(["data {playback.size}\n"]), playback, concat(["{each("report", "end")}\n"])]
  stop = each(0..parts.size)
  at = parts[..stop].sum(part => part.size) + each(0, 1, parts[stop].size)
  conversation = parts.flatten()
  silence = each(10m - 5s, 10m + 5s)
  with_server(frame_size: 82, () => {
    send_without_reading("a", conversation[..at])
    wait(silence)
    if silence < 10m {
      expect send("a", conversation[at..]) == large_report
    } else {
      expect send("a", "").ends_with(closed)
    }
  })
}

test "a caller who waits two minutes to read a large file still gets it" with scenarios {
  with_server(frame_size: 82, () => {
    expect send("a", data_command(large_playback())) == ""
    send_without_reading("a", "end\n")
    wait(2m)
    reply = send("a", "")
    expect reply.size == large_report.size
    expect reply == large_report
  })
}

test "the waiting files come before the error for silence, even inside a command" with scenarios {
  rest = each("", "repo", "data 5\nxy")
  with_server(() => {
    expect send("a", concat([data_command(marked(three_frames())), rest])) == ""
    wait(10m - 5s)
    expect send("a", "") == ""
    wait(5s)
    expect send("a", "more") == all_handed_over(3, 1083) + closed_with("idle")
  })
}

test "neither error starts a last hunt" with scenarios {
  frames = numbered_frames(1, 100) + left_to_last_hunt(numbered_frames(2, 100)[0])
  with_server(() => {
    for caller in ["a", "b", "c"] { expect send(caller, data_command(marked(frames))) == "" }
    expect send("a", "end\n").starts_with(all_handed_over(2, 100))
    expect send("b", "\n") == handed_over(1, 100) + closed_with("bad command")
    wait(11m)
    expect send("c", "") == handed_over(1, 100) + closed_with("idle")
  })
}

test "a caller who plays on for an hour after an error, and only then reads, gets its files"
    with scenarios {
  (stray, silence, error) = each(("\n", 0s, "bad command"), ("", 11m, "idle"))
  with_server(frame_size: 82, () => {
    // A scene's own writes also read what has come, so this uses a plain socket.
    socket = connect()
    expect Net.write(socket, concat([data_command(large_playback()), stray])) is :sent
    wait(silence)
    for _ in 0..12 {
      expect Net.write(socket, data_command(List.filled(100_000, u8(0)))) is :sent
      wait(5m)
    }

    expect read_to_end(socket) == large_handed_over + closed_with(error)
  })
}

test "silence and a shutdown get their errors after a followed file" with scenarios {
  playback = marked(three_frames()[..1])
  with_server(() => {
    for (caller, size) in [("a", 1119), ("b", 2000), ("c", 1119)] {
      expect send(caller, concat(["follow\ndata {size}\n", playback])) == handed_over(1, 1083)
    }

    wait(9m)
    expect send("c", "want 9 0 0\n") == "file 9 0 00000000\n\n"
    wait(2m)
    for caller in ["a", "b"] { expect send(caller, "") == closed_with("idle") }
    send_sigterm()
    expect send("c", "") == closed_with("shutting down")
  })
}

test "a shutdown doesn't wait for an idle caller" with scenarios {
  with_server(frame_size: 82, () => {
    expect send("a", "data 1\nx") == ""
    since = checkpoint()
    send_sigterm()
    expect since.exit_codes() == [0]
    expect checkpoint().at - since.at < 1000
    expect send("a", "") == closed_with("shutting down")
  })
}
