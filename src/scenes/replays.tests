// Reports, the replays that they ask for, and replays on later passes.
import tasks
import server/scenarios
import ../main { with_options, with_server }
import ../recorder
import ./caller { data_command, done, play, send }
import ./playbacks {
  apid, digits, from_hex, handed_over, label, marked, numbered_file, played, slipped_playback,
  slipped_report,
}

// Plays part of a file of 3,249 bytes. Each 1,083 bytes of it fill one frame.
fn long_file_frames(start: Int = 0, end: Int = 3249) -> List<List<u8>> {
  recorder.frames_of(recorder.file_packets(1, numbered_file(1, 3249), start, end, apid, 1083), 1115)
}

// The first recording lacks one frame, and another has damage that passes the CRC-16.
fn flawed_recording(lost: Int, spoiled: Int) -> List<u8> {
  var frames = long_file_frames()
  for i, error in [u8(0x01), 0x10, 0x21] { frames[spoiled][96 + i] ^= error }
  frames.remove(lost)
  marked(frames)
}

// Sends each playback and its `end` on a new connection, and returns the last reply.
fn later_pass(playbacks: [List<u8>]) -> Text {
  var reply = ""
  for playback in playbacks { reply = play("a", playback) }
  scenarios.close("a")
  reply
}

test "the conversation in README.md goes as shown" with scenarios {
  frames = [
    "1ACFFC1D40010000000000000064C0000013000000070000000C2738C5570000000048656C6C2289",
    "1ACFFC1D40010000010000000064C0000013000000070000000C2738C557000000046F2C204D3B2D",
    "1ACFFC1D40010000020000000064C0000013000000070000000C2738C5570000000861727321BA74",
  ].map(hex => from_hex(hex))
  var playback = frames.flatten()
  playback.remove(75)
  with_options("--frame-size 36", () => {
    expect play("a", playback)
      == "partial 7 12 2738c557\nreplay 7 4 8\n"
        + done(frames: 2, damaged: 1, alignments: 2, segments: 2, breaks: 1)
    expect play("a", frames[1])
      == "file 7 12 2738c557\nHello, Mars!\n" + done(frames: 1, alignments: 1, segments: 1)
  })
}

test "a slip is answered with a range, and its replay with the file" with scenarios {
  with_server(frame_size: 82, () => {
    expect play("a", slipped_playback()) == slipped_report
    expect play("a", recorder.to_bytes(played(50, 100)))
      == "file {label}\n{digits}\n" + done(frames: 1, alignments: 1, segments: 1)
    expect send("a", "end\n") == done()
  })
}

test "the reply is the same however the stream is divided among reads and commands" with scenarios {
  size = each(1, 5, 86)
  with_server(frame_size: 82, () => {
    for part in data_command(slipped_playback()).chunks(size) { expect send("a", part) == "" }
    expect send("a", "end\n") == slipped_report

    for part in slipped_playback().chunks(size) { expect send("b", data_command(part)) == "" }
    expect send("b", "end\n") == slipped_report
  })
}

test "a report partway through a frame doesn't disturb the playback" with scenarios {
  playback = recorder.to_bytes(played(0, 200))
  with_server(frame_size: 82, () => {
    expect send("a", data_command(playback[..100])) == ""
    expect send("a", "report\n")
      == "partial {label}\nreplay 7 50 200\n" + done(frames: 1, alignments: 1, segments: 1)
    expect play("a", playback[100..])
      == "file {label}\n{digits}\n" + done(frames: 4, alignments: 1, segments: 4)
  })
}

test "a wanted file is asked for even if none of it came" with scenarios {
  with_server(frame_size: 82, () => {
    expect send("a", "want {label}\nend\n") == "partial {label}\nreplay 7 0 200\n" + done()
    expect play("a", slipped_playback()) == slipped_report

    // Wanting it again loses nothing.
    expect send("a", "want {label}\nend\n") == "partial {label}\nreplay 7 50 100\n" + done()
  })
}

test "callers who send halves of one file at once don't see each other's" with scenarios {
  with_server(frame_size: 82, () => {
    replies = simulate(only: [], () => tasks.map_index(2, i => {
      play("caller-{i}", recorder.to_bytes(played(100 * i, 100 * i + 100)))
    }))

    expect replies[0].starts_with("partial {label}\nreplay 7 100 200\ndone frames=2 ")
    expect replies[1].starts_with("partial {label}\nreplay 7 0 100\ndone frames=2 ")
  })
}

test "a later pass needs the first recording and every replay since" with scenarios {
  recording = flawed_recording(lost: 1, spoiled: 0)
  (middle, whole) = (marked(long_file_frames(1083, 2166)), marked(long_file_frames()))
  with_server(() => {
    expect later_pass([recording]).contains("\nreplay 1 1083 2166\ndone ")
    reply = later_pass([recording, middle])
    expect reply.contains("\nreplay 1 0 3249\ndone ") and reply.contains(" corrupt=1 ")
    expect later_pass([recording, middle, whole]).starts_with(handed_over(1, 3249))

    // With just the latest replay, the recording's bad bytes are the first copy again.
    expect later_pass([recording, whole]).contains("\nreplay 1 0 2166\ndone ")
  })
}

test "two clean replays on later passes finish a file, whichever frames were hit" with scenarios {
  var playbacks = [flawed_recording(lost: each(0..3), spoiled: each(0..3))].list()
  with_server(() => {
    for _ in 0..2 {
      line =
        later_pass(playbacks).lines().first_where(line => line.starts_with("replay ")) else break
      [_, start, end] = line.words().filter_map(word => word.to_int()) else panic("it has a range")
      playbacks.push(marked(long_file_frames(start, end)))
    }

    expect later_pass(playbacks).starts_with(handed_over(1, 3249))
  })
}
