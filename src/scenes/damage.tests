// What a report shows of frames that are missing, damaged or cut short.
import server/scenarios
import ../main { with_server }
import ./caller { data_command, done, play, send }
import ./playbacks { all_handed_over, filler, handed_over, marked, three_frames, with_wrong_bit }

fn fillers(counts: [Int]) -> List<u8> { marked(counts.map(count => filler(1, count))) }

test "a frame that's cut out cleanly, or damaged, is a break" with scenarios {
  frames = three_frames()
  files = handed_over(1, 1083) + handed_over(3, 1083)
  with_server(() => {
    expect play("a", marked([frames[0], frames[2]]))
      == files + done(frames: 2, alignments: 1, segments: 2, breaks: 1)
    expect play("b", marked([frames[0], with_wrong_bit(frames[1]), frames[2]]))
      == files + done(frames: 2, damaged: 1, alignments: 2, segments: 2, breaks: 1)
  })
}

test "damage between counts that follow on is no break" with scenarios {
  frames = [
    filler(1, 16_777_215),
    filler(2, 40),
    filler(63, 0),
    with_wrong_bit(filler(63, 1)),
    filler(63, 9),
    filler(1, 0),
    filler(2, 41),
  ]
  with_server(() => {
    expect play("a", marked(frames)) == done(frames: 6, damaged: 1, alignments: 1)
  })
}

test "breaks are counted across a report, and afresh after an end" with scenarios {
  with_server(() => {
    expect send("a", data_command(fillers([5, 6]))) == ""
    expect send("a", "report\n").ends_with(" breaks=0\n")
    expect play("a", fillers([6, 7, 100, 0, 1])) == done(frames: 7, alignments: 1, breaks: 3)
    expect play("a", fillers([50])).ends_with(" breaks=0\n")
  })
}

test "a last frame that's cut short is damaged at the end, and not in a report" with scenarios {
  playback = marked(three_frames())
  files = all_handed_over(2, 1083)
  clean = done(frames: 2, alignments: 1, segments: 2)
  damaged = done(frames: 2, damaged: 1, alignments: 1, segments: 2)
  with_server(() => {
    expect send("a", concat([data_command(playback[..3 * 1119 - 1]), "report\n"])) == files + clean
    expect send("a", "end\n") == damaged
    expect play("b", playback[..2 * 1119 + 4]) == files + damaged
    expect play("c", playback[..2 * 1119 + 3]) == files + clean
    expect play("d", playback[..1119 - 1]) == done()
  })
}
