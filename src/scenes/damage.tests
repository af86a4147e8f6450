// What a report shows of frames that are missing, damaged or cut short, and what it doesn't.
import server/scenarios
import ../main { with_options, with_server }
import ../recorder
import ./caller { data_command, done, play, send }
import ./playbacks {
  all_handed_over, filler, from_hex, handed_over, marked, numbered_frames, three_frames,
  with_wrong_bit,
}

fn fillers(counts: [Int]) -> List<u8> { marked(counts.map(count => filler(1, count))) }

test "a frame that's cut out cleanly, or damaged, is a break" with scenarios {
  frames = three_frames()
  files = handed_over(1, 1083) + handed_over(3, 1083)
  with_server(() => {
    expect play("a", marked([frames[0], frames[2]]))
      == files + done(frames: 2, alignments: 1, segments: 2, breaks: 1)
    expect play("b", marked([frames[0], with_wrong_bit(frames[1]), frames[2]]))
      == files + done(frames: 2, damaged: 1, alignments: 2, segments: 2, breaks: 1)
  })
}

test "damage between counts that follow on is no break" with scenarios {
  frames = [
    filler(1, 16_777_215),
    filler(2, 40),
    filler(63, 0),
    with_wrong_bit(filler(63, 1)),
    filler(63, 9),
    filler(1, 0),
    filler(2, 41),
  ]
  with_server(() => {
    expect play("a", marked(frames)) == done(frames: 6, damaged: 1, alignments: 1)
  })
}

test "breaks are counted across a report, and afresh after an end" with scenarios {
  with_server(() => {
    expect send("a", data_command(fillers([5, 6]))) == ""
    expect send("a", "report\n").ends_with(" breaks=0\n")
    expect play("a", fillers([6, 7, 100, 0, 1])) == done(frames: 7, alignments: 1, breaks: 3)
    expect play("a", fillers([50])).ends_with(" breaks=0\n")
  })
}

test "a last frame that's cut short is damaged at the end, and not in a report" with scenarios {
  playback = marked(three_frames())
  files = all_handed_over(2, 1083)
  clean = done(frames: 2, alignments: 1, segments: 2)
  damaged = done(frames: 2, damaged: 1, alignments: 1, segments: 2)
  with_server(() => {
    expect send("a", concat([data_command(playback[..3 * 1119 - 1]), "report\n"])) == files + clean
    expect send("a", "end\n") == damaged
    expect play("b", playback[..2 * 1119 + 4]) == files + damaged
    expect play("c", playback[..2 * 1119 + 3]) == files + clean
    expect play("d", playback[..1119 - 1]) == done()
  })
}

test "damage to an id that passes the CRC-16 hands a file over under the wrong id" with scenarios {
  playback =
    from_hex("1ACFFC1D40410000000000000064C00000110001102600000002D8932AAC0000000068693544")
  with_options("--frame-size 34", () => {
    expect send("a", "want 7 2 d8932aac\n") == ""
    expect play("a", playback)
      == "file 69670 2 d8932aac\nhi\npartial 7 2 d8932aac\nreplay 7 0 2\n"
        + done(frames: 1, alignments: 1, segments: 1)
  })
}

test "the unused bits of a frame and its packet may all be set" with scenarios {
  playback =
    from_hex("1ACFFC1D4001000000FFF800F864FFFF00110000000700000002D8932AAC0000000068690D12")
  with_options("--frame-size 34", () => {
    expect play("a", playback)
      == "file 7 2 d8932aac\nhi\n" + done(frames: 1, alignments: 1, segments: 1)
  })
}

fn from_spacecraft(id: u8, frame: [u8]) -> List<u8> {
  header = (frame.load_be16(0) & 0xc03f) | (u16(id) << 6)
  recorder.with_check(concat([header.be_bytes(), frame[2..frame.size - 2]]))
}

test "a packet is joined across frames from different spacecraft" with scenarios {
  frames = numbered_frames(1, 2000, segment_size: 2000)
  with_server(() => {
    expect play("a", marked([from_spacecraft(1, frames[0]), from_spacecraft(2, frames[1])]))
      == handed_over(1, 2000) + done(frames: 2, alignments: 1, segments: 1)
  })
}
