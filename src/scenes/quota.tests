// Callers at the quota: first those who ask for reports, and then those who follow.
import crc
import server/scenarios { checkpoint, send_sigterm, wait }
import ../main { with_server }
import ../recorder
import ./caller {
  closed_with, data_command, data_commands, done, play, send, send_without_reading, wants,
}
import ./playbacks {
  all_handed_over, apid, handed_over, label, left_to_last_hunt, marked, numbered_file,
  numbered_frames, slipped_playback, slipped_report, three_frames,
}

test "a caller who goes over the quota is told so, and nobody else is affected" with scenarios {
  with_server(frame_size: 82, quota_mib: 1, () => {
    expect send("b", data_command(slipped_playback())) == ""
    expect send("a", List.filled_by(1024, id => "want {id} 1 0\n").join("")) == ""
    expect send("a", each(concat(["want {label}\n"]), data_command(slipped_playback()))) == ""
    expect send("a", each("report\n", "end\n")) == closed_with("over quota")
    expect send("b", "end\n") == slipped_report
  })
}

test "going over the quota for a moment counts, wherever the reads end" with scenarios {
  // The file's eight pieces are too many, but what's held once they're joined isn't.
  var packets = List.filled_by(8, at => recorder.file_packets(1, "abcdefgh", at, at + 1, apid)[0])
  packets.append(recorder.file_packets(2, "xy", 0, 1, apid))
  command = data_command(recorder.to_bytes(recorder.stream(recorder.frames_of(packets, 82))))
  size = each(1, 86, command.size)
  with_server(frame_size: 82, quota_mib: 1, () => {
    wants = List.filled_by(1021, id => "want {id} 1 0\n").join("")
    expect send("a", "{wants}want 2 2 {crc.crc32(0, "xy").hex(8)}\n") == ""
    for part in command.chunks(size) { expect send("a", part) == "" }
    expect send("a", "report\n")
      == "file 1 8 {crc.crc32(0, "abcdefgh").hex(8)}\nabcdefgh\n" + closed_with("over quota")
  })
}

test "the finished files come before the quota's error, however the data is divided"
    with scenarios {
  playback = marked(numbered_frames(2000, 100))
  commands = data_commands(playback, each(playback.size, 7))
  with_server(quota_mib: 1, () => {
    expect send("a", commands) == ""
    expect send("a", "report\n") == all_handed_over(933, 100) + closed_with("over quota")
  })
}

test "reports keep a long playback within the quota" with scenarios {
  parts = numbered_frames(20, 100_000).chunks(400).map(frames => marked(frames))
  with_server(quota_mib: 1, () => {
    var replies = ""
    for part in parts {
      replies.add(send("a", concat([data_command(part), "report\n"])))
    }

    replies.add(send("a", "end\n"))
    lines = replies.lines().filter(line => {
      not ["partial ", "replay ", "done "].any(word => line.starts_with(word))
    })

    expect lines == all_handed_over(20, 100_000).lines()
  })
}

test "playback is discarded once wants have gone over the quota" with scenarios {
  with_server(quota_mib: 1, () => {
    expect send("a", concat([wants(1025), data_command(marked(numbered_frames(1, 100)))])) == ""
    expect send("a", "end\n") == closed_with("over quota")
  })
}

test "a last hunt that goes over the quota is answered by its own end" with scenarios {
  frames = left_to_last_hunt(numbered_frames(5, 100)[0])
  with_server(quota_mib: 1, () => {
    expect send("a", concat([wants(1022), data_command(marked(frames))])) == ""
    expect send("a", "report\n").ends_with(" segments=0 malformed=0 corrupt=0 breaks=0\n")
    expect send("a", "end\n") == all_handed_over(2, 100) + closed_with("over quota")
  })
}

test "a file that was handed over doesn't come again at the quota" with scenarios {
  with_server(quota_mib: 1, () => {
    expect play("a", marked(numbered_frames(1, 100))).starts_with(handed_over(1, 100))
    expect send("a", concat([data_command(marked(numbered_frames(2, 100))), wants(1025)])) == ""
    expect send("a", "end\n") == handed_over(2, 100) + closed_with("over quota")
  })
}

test "the other errors are the same over the quota" with scenarios {
  file = "file 1 0 00000000\n\n"
  with_server(frame_size: 82, quota_mib: 1, () => {
    for caller in ["a", "b", "c"] { expect send(caller, "want 1 0 0\n{wants(1025)}") == "" }
    expect send("a", "want 1 0 5\n") == file + closed_with("bad command")
    wait(9m)
    expect send("c", "data 1\nx") == ""
    wait(2m)
    expect send("b", "") == file + closed_with("idle")
    send_sigterm()
    expect send("c", "") == closed_with("shutting down")
  })
}

test "a caller who is over the quota has ten minutes to read its files" with scenarios {
  count = each(1, 10)  // The network holds one of these files, and not ten.
  with_server(quota_mib: 1, () => {
    expect send("a", concat([data_command(marked(numbered_frames(count, 20_000))), wants(1025)]))
      == ""
    send_without_reading("a", "report\n")
    wait(10m - 5s)
    expect send("a", "data 1\nxend\n") == all_handed_over(count, 20_000) + closed_with("over quota")
  })
}

test "a shutdown doesn't wait for a caller who has yet to read the quota's error" with scenarios {
  with_server(frame_size: 82, quota_mib: 1, () => {
    send_without_reading("a", "{wants(1025)}end\n")
    wait(1m)
    since = checkpoint()
    send_sigterm()
    expect since.exit_codes() == [0]
    expect checkpoint().at - since.at < 1000
    expect send("a", "") == closed_with("over quota")
  })
}

test "following keeps a long playback within the quota, even in one command" with scenarios {
  playback = marked(numbered_frames(30, 100_000))
  size = each(1119, playback.size)
  with_server(quota_mib: 1, () => {
    expect send("a", "follow\n") == ""
    expect send("a", data_commands(playback, size)) == all_handed_over(30, 100_000)
    expect send("a", "end\n") == done(frames: 2775, alignments: 1, segments: 3000)
  })
}

test "a follower hears of the quota unasked, after its files" with scenarios {
  packets = recorder.file_packets(1, numbered_file(1, 1000), 0, 1000, apid, 1000)
    + recorder.file_packets(2, numbered_file(2, 2_000_000), 0, 2_000_000, apid, 1000)
  with_server(quota_mib: 1, () => {
    expect send("a", "follow\n") == ""
    expect send("a", data_commands(marked(recorder.frames_of(packets, 1115)), 1119))
      == handed_over(1, 1000) + closed_with("over quota")
  })
}

test "a follower hears of the quota partway through a data command" with scenarios {
  playback = marked(numbered_frames(2000, 100))
  with_server(quota_mib: 1, () => {
    expect send("a", concat(["follow\ndata 1000000\n", playback]))
      == all_handed_over(1023, 100) + closed_with("over quota")
  })
}

test "the followed files at the quota are the same however the data is divided" with scenarios {
  // File 1023 goes over the quota, with the eight that were finished before it in its frame.
  playback = marked(numbered_frames(2000, 100))
  size = each(7, 1119, 5000, playback.size)
  with_server(quota_mib: 1, () => {
    expect send("a", "follow\n") == ""
    expect send("a", data_commands(playback, size))
      == all_handed_over(1023, 100) + closed_with("over quota")
  })
}

test "a follow over the quota gets the waiting files and the error" with scenarios {
  playback = marked(numbered_frames(2000, 100))
  with_server(quota_mib: 1, () => {
    expect send("a", data_command(playback)) == ""
    expect send("a", "follow\n") == all_handed_over(933, 100) + closed_with("over quota")

    later_wants = List.filled_by(1099, i => "want {i + 2} 5 1\n").join("")
    expect send("b", concat([data_command(marked(three_frames()[..1])), later_wants])) == ""
    expect send("b", "follow\n") == handed_over(1, 1083) + closed_with("over quota")
  })
}

test "after follow, the want that goes over the quota sends its file and the error" with scenarios {
  with_server(frame_size: 82, quota_mib: 1, () => {
    expect send("a", "follow\n{wants(1024)}") == ""
    expect send("a", "want 1 0 0\n{each("", "want 2 0 0\n")}")
      == "file 1 0 00000000\n\n" + closed_with("over quota")
  })
}
