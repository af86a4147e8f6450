// These tests run the real main on a simulated network and clock.
import server/scenarios { checkpoint, send_sigterm, wait, write_bytes }

fn with_server(scenario: fn()) {
  scenarios.run(main, settings: ["--listen", "127.0.0.1:8090"], scenario)
}

// Sends bytes on the named connection, which stays open, and returns what arrives within a second.
fn send(connection: Str, bytes: [u8]) -> Text {
  write_bytes(connection, bytes, 1s).bytes().utf8_lossy()
}

test "playback isn't mistaken for commands, and only its end is answered" with scenarios {
  with_server(() => {
    expect send("a", "data 4\nend\ndata 0\n") == ""
    expect send("a", "end\n") == "done bytes=4\n"
  })
}

test "a bad line closes the connection" with scenarios {
  line =
    each("", "play", "data", "data -1", "data 99999999999999999999", "end now", "x".repeat(300))
  with_server(() => {
    reply = write_bytes("a", "{line}\nend\n", 1s)
    expect reply.bytes() == "error bad command\n"
    expect reply.is_closed()
  })
}

test "a caller may be silent for ten minutes" with scenarios {
  with_server(() => {
    expect send("a", "data 2\nx") == ""
    wait(9m)
    expect send("a", "y") == ""
    wait(11m)
    expect send("a", "") == "error idle\n"
  })
}

test "a shutdown doesn't wait for an idle caller" with scenarios {
  with_server(() => {
    expect send("a", "data 1\nx") == ""
    since = checkpoint()
    send_sigterm()
    expect since.exit_codes() == [0]
    expect checkpoint().at - since.at < 1000
    expect send("a", "") == "error shutting down\n"
  })
}
