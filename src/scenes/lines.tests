// Which lines are commands, and what comes of one that isn't.
import server/scenarios { wait }
import ../main { with_options, with_server }
import ./caller {
  closed, closed_with, connect, data_command, done, read_to_end, send, send_without_reading,
}
import ./playbacks {
  all_handed_over, large_handed_over, large_playback, marked, three_frames, three_frames_done,
}

test "a line may have 256 bytes" with scenarios {
  with_server(frame_size: 82, () => {
    expect send("a", "{"end".pad_end(256)}\n") == done()
    expect send("a", "{"end".pad_end(257)}\n") == closed_with("bad command")
  })
}

test "a line may have extra spaces, zeros and a carriage return, but no capital command"
    with scenarios {
  with_options("", () => {
    expect send("a", "  want  007 2 D8932AAC \r\nreport\r\n")
      == "partial 7 2 d8932aac\nreplay 7 0 2\n" + done()
    expect send("a", "End\n") == closed_with("bad command")
  })
}

test "the last line before a close is answered only if it has its newline" with scenarios {
  (line, reply) = each(("end\n", all_handed_over(3, 1083) + three_frames_done), ("end", ""))
  with_server(() => {
    socket = connect()
    expect Net.write(socket, concat([data_command(marked(three_frames())), line])) is :sent
    Net.shutdown(socket)
    expect read_to_end(socket) == reply + closed
  })
}

test "playback isn't mistaken for commands, and only its end is answered" with scenarios {
  with_server(frame_size: 82, () => {
    expect send("a", "data 4\nend\ndata 0\n") == ""
    expect send("a", "end\n") == done()
  })
}

test "a bad line closes the connection" with scenarios {
  line = each(
    "",
    "play",
    "data",
    "data -1",
    "data 99999999999999999999",
    "end now",
    "want 1 4294967296 0",
    "want 1 0 5",
    "x".repeat(300),
  )
  with_server(frame_size: 82, () => {
    expect send("a", "{line}\nend\n") == closed_with("bad command")
  })
}

test "the waiting files come before a bad line's error, unless a report had them" with scenarios {
  command = data_command(marked(three_frames()))
  stray = "{each("", "x".repeat(300))}\n{"y".repeat(100_000)}"
  files = all_handed_over(3, 1083)
  with_server(() => {
    expect send("a", concat([command, stray])) == files + closed_with("bad command")
    expect send("b", concat([command, "report\n", stray]))
      == files + three_frames_done + closed_with("bad command")
  })
}

test "a followed file comes before the error for a bad line just behind it" with scenarios {
  line = each("play", "x".repeat(300))
  with_server(() => {
    expect send("a", concat(["follow\n", data_command(marked(three_frames())), "{line}\n"]))
      == all_handed_over(3, 1083) + closed_with("bad command")
  })
}

test "a caller who is silent after a bad line has ten minutes to read its files" with scenarios {
  silence = each(10m - 5s, 10m + 5s)
  with_server(frame_size: 82, () => {
    send_without_reading("a", concat([data_command(large_playback()), "\n"]))
    wait(silence)
    reply = send("a", "")
    expect reply.ends_with(closed)
    expect (reply == large_handed_over + closed_with("bad command")) == (silence < 10m)
  })
}
