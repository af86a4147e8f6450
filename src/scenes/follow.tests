// Files that are sent as they're finished, after `follow`.
import server/scenarios { wait }
import ../main { with_server }
import ./caller { closed_with, data_command, done, play, send, send_without_reading }
import ./playbacks {
  all_handed_over, filler, handed_over, large_playback, large_report, left_to_last_hunt, marked,
  numbered_frames, slipped_playback, slipped_report, three_frames, three_frames_done,
}

test "after follow, files come unasked, and no report repeats them" with scenarios {
  frames = three_frames()
  with_server(() => {
    expect send("a", "follow\n") == ""
    expect send("a", data_command(marked(frames[..1]))) == handed_over(1, 1083)
    expect send("a", data_command(marked(frames[1..])))
      == handed_over(2, 1083) + handed_over(3, 1083)
    expect send("a", "end\n") == three_frames_done
  })
}

test "follow is answered with the waiting files, and a second one changes nothing" with scenarios {
  frames = three_frames()
  with_server(() => {
    expect send("a", data_command(marked(frames[..2]))) == ""
    expect send("a", "follow\n") == all_handed_over(2, 1083)
    expect send("a", concat(["follow\n", data_command(marked(frames[2..])), "report\n"]))
      == handed_over(3, 1083) + three_frames_done
  })
}

test "follow is for one connection, and takes no other word" with scenarios {
  with_server(() => {
    expect send("a", "follow\n") == ""
    expect send("b", data_command(marked(three_frames()[..1]))) == ""
    expect send("a", "") == ""
    expect send("b", "follow now\n") == handed_over(1, 1083) + closed_with("bad command")
  })
}

test "a followed file comes with its last byte, and not again in the next playback" with scenarios {
  playback = marked(three_frames())
  with_server(() => {
    expect send("a", concat(["follow\n", data_command(playback[..1118])])) == ""
    expect send("a", data_command(playback[1118..1119])) == handed_over(1, 1083)
    expect send("a", "end\n") == done(frames: 1, alignments: 1, segments: 1)
    expect send("a", data_command(playback)) == handed_over(2, 1083) + handed_over(3, 1083)
    expect send("a", "end\n") == three_frames_done
  })
}

test "a followed file comes without the rest of its data command" with scenarios {
  command = data_command(marked(three_frames()))
  with_server(() => {
    expect send("a", concat(["follow\n", command[..1500]])) == handed_over(1, 1083)
    expect send("a", command[1500..]) == handed_over(2, 1083) + handed_over(3, 1083)
  })
}

test "after follow, a want sends an empty file, and only a report tells of another" with scenarios {
  with_server(() => {
    expect send("a", "follow\nwant 9 0 0\n") == "file 9 0 00000000\n\n"
    expect send("a", "want 5 10 1\n") == ""
    expect send("a", "report\n") == "partial 5 10 00000001\nreplay 5 0 10\n" + done()
  })
}

test "after a slip, a followed file waits until the frame that was due has come" with scenarios {
  var frames = three_frames()
  frames[1].remove(557)
  playback = marked(List.filled_by(3, count => filler(63, count)) + frames)
  with_server(() => {
    expect send("a", concat(["follow\n", data_command(playback)])) == handed_over(1, 1083)
    expect send("a", data_command([0])) == handed_over(3, 1083)
  })
}

test "after follow, a file that only the last hunt finds comes once, in its report" with scenarios {
  frames = left_to_last_hunt(numbered_frames(1, 100)[0])
  with_server(() => {
    expect send("a", concat(["follow\n", data_command(marked(frames))])) == ""
    expect send("a", "end\nend\n")
      == handed_over(1, 100) + done(frames: 4, damaged: 2, alignments: 2, segments: 1) + done()
  })
}

test "a follower who is slow to read loses nothing, and delays nobody" with scenarios {
  with_server(frame_size: 82, () => {
    send_without_reading("a", concat(["follow\n", data_command(large_playback()), "end\n"]))
    wait(10m - 5s)
    expect play("b", slipped_playback()) == slipped_report
    expect send("a", "") == large_report
  })
}
