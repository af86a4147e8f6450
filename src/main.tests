// These tests run the real main on a simulated network and clock.
import codec
import crc
import tasks
import server/scenarios { checkpoint, send_sigterm, wait }
import ./recorder
import ./scenes/caller {
  closed, closed_with, data_command, data_commands, done, play, send, send_without_reading, wants,
}
import ./scenes/playbacks {
  all_handed_over, apid, digits, filler, handed_over, label, large_handed_over, large_playback,
  large_report, left_to_last_hunt, marked, numbered_file, numbered_frames, played, slipped_playback,
  slipped_report, three_frames, three_frames_done, with_wrong_bit,
}

fn with_options(options: Str, scenario: fn()) {
  settings: List<Text> = "--listen 127.0.0.1:8090 {options}".words().map(word => copy word)
  scenarios.run(main, settings: settings, scenario)
}

fn with_server(frame_size: Int = 1115, quota_mib: Int = 1024, scenario: fn()) {
  with_options("--frame-size {frame_size} --apid {apid} --quota-mib {quota_mib}", scenario)
}

test "a slip is answered with a range, and its replay with the file" with scenarios {
  with_server(frame_size: 82, () => {
    expect play("a", slipped_playback()) == slipped_report
    expect play("a", recorder.to_bytes(played(50, 100)))
      == "file {label}\n{digits}\n" + done(frames: 1, alignments: 1, segments: 1)
    expect send("a", "end\n") == done()
  })
}

test "the reply is the same however the stream is divided among reads and commands" with scenarios {
  size = each(1, 5, 86)
  with_server(frame_size: 82, () => {
    for part in data_command(slipped_playback()).chunks(size) { expect send("a", part) == "" }
    expect send("a", "end\n") == slipped_report

    for part in slipped_playback().chunks(size) { expect send("b", data_command(part)) == "" }
    expect send("b", "end\n") == slipped_report
  })
}

test "a report partway through a frame doesn't disturb the playback" with scenarios {
  playback = recorder.to_bytes(played(0, 200))
  with_server(frame_size: 82, () => {
    expect send("a", data_command(playback[..100])) == ""
    expect send("a", "report\n")
      == "partial {label}\nreplay 7 50 200\n" + done(frames: 1, alignments: 1, segments: 1)
    expect play("a", playback[100..])
      == "file {label}\n{digits}\n" + done(frames: 4, alignments: 1, segments: 4)
  })
}

test "a wanted file is asked for even if none of it came" with scenarios {
  with_server(frame_size: 82, () => {
    expect send("a", "want {label}\nend\n") == "partial {label}\nreplay 7 0 200\n" + done()
    expect play("a", slipped_playback()) == slipped_report

    // Wanting it again loses nothing.
    expect send("a", "want {label}\nend\n") == "partial {label}\nreplay 7 50 100\n" + done()
  })
}

// Plays part of a file of 3,249 bytes. Each 1,083 bytes of it fill one frame.
fn long_file_frames(start: Int = 0, end: Int = 3249) -> List<List<u8>> {
  recorder.frames_of(recorder.file_packets(1, numbered_file(1, 3249), start, end, apid, 1083), 1115)
}

// The first recording lacks one frame, and another has damage that passes the CRC-16.
fn flawed_recording(lost: Int, spoiled: Int) -> List<u8> {
  var frames = long_file_frames()
  for i, error in [u8(0x01), 0x10, 0x21] { frames[spoiled][96 + i] ^= error }
  frames.remove(lost)
  marked(frames)
}

// Sends each playback and its `end` on a new connection, and returns the last reply.
fn later_pass(playbacks: [List<u8>]) -> Text {
  var reply = ""
  for playback in playbacks { reply = play("a", playback) }
  scenarios.close("a")
  reply
}

test "a later pass needs the first recording and every replay since" with scenarios {
  recording = flawed_recording(lost: 1, spoiled: 0)
  (middle, whole) = (marked(long_file_frames(1083, 2166)), marked(long_file_frames()))
  with_server(() => {
    expect later_pass([recording]).contains("\nreplay 1 1083 2166\ndone ")
    reply = later_pass([recording, middle])
    expect reply.contains("\nreplay 1 0 3249\ndone ") and reply.contains(" corrupt=1 ")
    expect later_pass([recording, middle, whole]).starts_with(handed_over(1, 3249))

    // With just the latest replay, the recording's bad bytes are the first copy again.
    expect later_pass([recording, whole]).contains("\nreplay 1 0 2166\ndone ")
  })
}

test "two clean replays on later passes finish a file, whichever frames were hit" with scenarios {
  var playbacks = [flawed_recording(lost: each(0..3), spoiled: each(0..3))].list()
  with_server(() => {
    for _ in 0..2 {
      line =
        later_pass(playbacks).lines().first_where(line => line.starts_with("replay ")) else break
      [_, start, end] = line.words().filter_map(word => word.to_int()) else panic("it has a range")
      playbacks.push(marked(long_file_frames(start, end)))
    }

    expect later_pass(playbacks).starts_with(handed_over(1, 3249))
  })
}

test "a frame that's cut out cleanly, or damaged, is a break" with scenarios {
  frames = three_frames()
  files = handed_over(1, 1083) + handed_over(3, 1083)
  with_server(() => {
    expect play("a", marked([frames[0], frames[2]]))
      == files + done(frames: 2, alignments: 1, segments: 2, breaks: 1)
    expect play("b", marked([frames[0], with_wrong_bit(frames[1]), frames[2]]))
      == files + done(frames: 2, damaged: 1, alignments: 2, segments: 2, breaks: 1)
  })
}

test "damage between counts that follow on is no break" with scenarios {
  frames = [
    filler(1, 16_777_215),
    filler(2, 40),
    filler(63, 0),
    with_wrong_bit(filler(63, 1)),
    filler(63, 9),
    filler(1, 0),
    filler(2, 41),
  ]
  with_server(() => {
    expect play("a", marked(frames)) == done(frames: 6, damaged: 1, alignments: 1)
  })
}

fn fillers(counts: [Int]) -> List<u8> { marked(counts.map(count => filler(1, count))) }

test "breaks are counted across a report, and afresh after an end" with scenarios {
  with_server(() => {
    expect send("a", data_command(fillers([5, 6]))) == ""
    expect send("a", "report\n").ends_with(" breaks=0\n")
    expect play("a", fillers([6, 7, 100, 0, 1])) == done(frames: 7, alignments: 1, breaks: 3)
    expect play("a", fillers([50])).ends_with(" breaks=0\n")
  })
}

// The owner's sample: a marker, a frame of 34 bytes and its 64 check bytes, randomized.
const sample: List<u8> = codec.from_hex(
  "1ACFFC1DBF490EC09A0D70BC8E4853ADA7A646CE5A907DCC32A067AD20BCF18894CD"
    + "82D855952204667A8C920BAA962BB70D0DDF537DD24B31A88D4B27B2F35733355ABE"
    + "5AA238DA64E037976A6B13959748B950B5F0AC359954F007F73B65913352296D41FD"
) else panic("it's hex")

fn sample_report(repairs: (Int, Int)? = none) -> Text {
  "file 7 2 d8932aac\nhi\n" + done(frames: 1, alignments: 1, segments: 1, repairs: repairs)
}

test "a randomized frame is read in either polarity, and only with the option" with scenarios {
  mask: u8 = each(0, 0xff)
  (option, reply) = each(("--randomized", sample_report()), ("", done()))
  with_options("--frame-size 34 {option}", () => {
    expect play("a", sample[..38].map(byte => byte ^ mask)) == reply
  })
}

test "the owner's sample is read, inverted or damaged, but not cut short" with scenarios {
  var damaged = copy sample
  damaged[4..36].fill(0)
  with_options("--frame-size 34 --rs-depth 2 --randomized", () => {
    expect play("a", sample) == sample_report(repairs: (0, 0))
    expect play("b", sample.map(byte => ~byte)) == sample_report(repairs: (0, 0))
    expect play("c", damaged) == sample_report(repairs: (1, 32))
    expect play("d", sample[..101]) == done(repairs: (0, 0))
  })
}

fn with_check_bytes(scenario: fn()) {
  with_options("--rs-depth 5 --randomized --apid {apid}", scenario)
}

fn blocks_of(frames: [List<u8>]) -> List<List<u8>> {
  frames.map(bytes => recorder.block(bytes, 5, is_randomized: true))
}

fn with_inverted(take bytes: List<u8>, start: Int, end: Int, step: Int = 1) -> List<u8> {
  for at in start..end by step { bytes[at] ^= 0xff }
  bytes
}

fn all_three(repairs: (Int, Int)) -> Text {
  all_handed_over(3, 1083) + done(frames: 3, alignments: 1, segments: 3, repairs: repairs)
}

fn without_second(repairs: (Int, Int) = (0, 0)) -> Text {
  handed_over(1, 1083)
    + handed_over(3, 1083)
    + done(frames: 2, damaged: 1, alignments: 2, segments: 2, breaks: 1, repairs: repairs)
}

test "a last frame that's cut short is damaged at the end, and not in a report" with scenarios {
  playback = marked(three_frames())
  files = all_handed_over(2, 1083)
  clean = done(frames: 2, alignments: 1, segments: 2)
  damaged = done(frames: 2, damaged: 1, alignments: 1, segments: 2)
  with_server(() => {
    expect send("a", concat([data_command(playback[..3 * 1119 - 1]), "report\n"])) == files + clean
    expect send("a", "end\n") == damaged
    expect play("b", playback[..2 * 1119 + 4]) == files + damaged
    expect play("c", playback[..2 * 1119 + 3]) == files + clean
    expect play("d", playback[..1119 - 1]) == done()
  })
}

test "a slip just before the last frame doesn't look clean" with scenarios {
  packets = recorder.file_packets(1, numbered_file(1, 2000), 0, 2000, apid, 2000)
  var playback = marked(blocks_of(recorder.frames_of(packets, 1115)))
  playback.remove(1279 - 10)
  with_check_bytes(() => {
    expect play("a", playback) == done(frames: 2, damaged: 1, alignments: 2, repairs: (1, 10))
  })
}

test "a burst of 80 bytes is repaired, and one of 81 costs its frame" with scenarios {
  [first, second, third] = blocks_of(three_frames()) else panic("there are three")
  with_check_bytes(() => {
    expect play("a", marked([first, with_inverted(second, 100, 180), third]))
      == all_three(repairs: (1, 80))
    expect play("b", marked([first, with_inverted(second, 100, 181), third])) == without_second()
  })
}

test "a frame needs both its codewords and its CRC" with scenarios {
  [first, second, third] = blocks_of(three_frames()) else panic("there are three")
  var unnoticed = copy second
  for i, error in [u8(0x01), 0x10, 0x21] { unnoticed[100 + i] ^= error }
  born_wrong = blocks_of([with_wrong_bit(three_frames()[1])])[0]
  with_check_bytes(() => {
    expect play("a", marked([first, unnoticed, third])) == all_three(repairs: (1, 3))
    expect play("b", marked([first, with_inverted(second, 1115, 1196, 5), third]))
      == without_second()
    expect play("c", marked([first, born_wrong, third])) == without_second()

    // Repairing a frame that then turns out bad counts for nothing.
    expect play("d", marked([first, with_inverted(born_wrong, 0, 9), third])) == without_second()
  })
}

test "a first marker may have three wrong bits, which count as no repair" with scenarios {
  var playback = marked(blocks_of(three_frames()))
  with_check_bytes(() => {
    playback[0] ^= 0xe0
    expect play("a", playback) == all_three(repairs: (0, 0))
    playback[0] ^= 0x10
    expect play("b", playback)
      == handed_over(2, 1083)
        + handed_over(3, 1083)
        + done(frames: 2, alignments: 1, segments: 2, repairs: (0, 0))
  })
}

test "after a slip, a damaged block is found behind a damaged marker" with scenarios {
  var bits = recorder.stream(blocks_of(three_frames()))
  period = 8 * 1279
  recorder.invert(edit bits[2 * period..][..2])
  recorder.invert(edit bits[2 * period + 32..][..8])
  bits.remove_range(period + 32 + 8 * 600, period + 32 + 8 * 600 + 3)
  with_check_bytes(() => {
    expect play("a", recorder.to_bytes(bits)) == without_second(repairs: (1, 1))
  })
}

test "repairs are counted across a report, and afresh after an end" with scenarios {
  block = blocks_of([filler(63, 0)])[0]
  with_check_bytes(() => {
    expect send("a", data_command(marked([with_inverted(block, 1110, 1117), block]))) == ""
    expect send("a", "report\n").ends_with(" repaired=1 corrected=7\n")
    expect play("a", marked([with_inverted(block, 1274, 1275)]))
      .ends_with(" repaired=2 corrected=8\n")
    expect play("a", marked([block])).ends_with(" repaired=0 corrected=0\n")
  })
}

test "a caller who goes over the quota is told so, and nobody else is affected" with scenarios {
  with_server(frame_size: 82, quota_mib: 1, () => {
    expect send("b", data_command(slipped_playback())) == ""
    expect send("a", List.filled_by(1024, id => "want {id} 1 0\n").join("")) == ""
    expect send("a", each(concat(["want {label}\n"]), data_command(slipped_playback()))) == ""
    expect send("a", each("report\n", "end\n")) == closed_with("over quota")
    expect send("b", "end\n") == slipped_report
  })
}

test "going over the quota for a moment counts, wherever the reads end" with scenarios {
  // The file's eight pieces are too many, but what's held once they're joined isn't.
  var packets = List.filled_by(8, at => recorder.file_packets(1, "abcdefgh", at, at + 1, apid)[0])
  packets.append(recorder.file_packets(2, "xy", 0, 1, apid))
  command = data_command(recorder.to_bytes(recorder.stream(recorder.frames_of(packets, 82))))
  size = each(1, 86, command.size)
  with_server(frame_size: 82, quota_mib: 1, () => {
    wants = List.filled_by(1021, id => "want {id} 1 0\n").join("")
    expect send("a", "{wants}want 2 2 {crc.crc32(0, "xy").hex(8)}\n") == ""
    for part in command.chunks(size) { expect send("a", part) == "" }
    expect send("a", "report\n")
      == "file 1 8 {crc.crc32(0, "abcdefgh").hex(8)}\nabcdefgh\n" + closed_with("over quota")
  })
}

test "the finished files come before the quota's error, however the data is divided"
    with scenarios {
  playback = marked(numbered_frames(2000, 100))
  commands = data_commands(playback, each(playback.size, 7))
  with_server(quota_mib: 1, () => {
    expect send("a", commands) == ""
    expect send("a", "report\n") == all_handed_over(933, 100) + closed_with("over quota")
  })
}

test "reports keep a long playback within the quota" with scenarios {
  parts = numbered_frames(20, 100_000).chunks(400).map(frames => marked(frames))
  with_server(quota_mib: 1, () => {
    var replies = ""
    for part in parts {
      replies.add(send("a", concat([data_command(part), "report\n"])))
    }

    replies.add(send("a", "end\n"))
    lines = replies.lines().filter(line => {
      not ["partial ", "replay ", "done "].any(word => line.starts_with(word))
    })

    expect lines == all_handed_over(20, 100_000).lines()
  })
}

test "playback is discarded once wants have gone over the quota" with scenarios {
  with_server(quota_mib: 1, () => {
    expect send("a", concat([wants(1025), data_command(marked(numbered_frames(1, 100)))])) == ""
    expect send("a", "end\n") == closed_with("over quota")
  })
}

test "a last hunt that goes over the quota is answered by its own end" with scenarios {
  frames = left_to_last_hunt(numbered_frames(5, 100)[0])
  with_server(quota_mib: 1, () => {
    expect send("a", concat([wants(1022), data_command(marked(frames))])) == ""
    expect send("a", "report\n").ends_with(" segments=0 malformed=0 corrupt=0 breaks=0\n")
    expect send("a", "end\n") == all_handed_over(2, 100) + closed_with("over quota")
  })
}

test "a file that was handed over doesn't come again at the quota" with scenarios {
  with_server(quota_mib: 1, () => {
    expect play("a", marked(numbered_frames(1, 100))).starts_with(handed_over(1, 100))
    expect send("a", concat([data_command(marked(numbered_frames(2, 100))), wants(1025)])) == ""
    expect send("a", "end\n") == handed_over(2, 100) + closed_with("over quota")
  })
}

test "the other errors are the same over the quota" with scenarios {
  file = "file 1 0 00000000\n\n"
  with_server(frame_size: 82, quota_mib: 1, () => {
    for caller in ["a", "b", "c"] { expect send(caller, "want 1 0 0\n{wants(1025)}") == "" }
    expect send("a", "want 1 0 5\n") == file + closed_with("bad command")
    wait(9m)
    expect send("c", "data 1\nx") == ""
    wait(2m)
    expect send("b", "") == file + closed_with("idle")
    send_sigterm()
    expect send("c", "") == closed_with("shutting down")
  })
}

test "after follow, files come unasked, and no report repeats them" with scenarios {
  frames = three_frames()
  with_server(() => {
    expect send("a", "follow\n") == ""
    expect send("a", data_command(marked(frames[..1]))) == handed_over(1, 1083)
    expect send("a", data_command(marked(frames[1..])))
      == handed_over(2, 1083) + handed_over(3, 1083)
    expect send("a", "end\n") == three_frames_done
  })
}

test "follow is answered with the waiting files, and a second one changes nothing" with scenarios {
  frames = three_frames()
  with_server(() => {
    expect send("a", data_command(marked(frames[..2]))) == ""
    expect send("a", "follow\n") == all_handed_over(2, 1083)
    expect send("a", concat(["follow\n", data_command(marked(frames[2..])), "report\n"]))
      == handed_over(3, 1083) + three_frames_done
  })
}

test "a followed file comes with its last byte, and not again in the next playback" with scenarios {
  playback = marked(three_frames())
  with_server(() => {
    expect send("a", concat(["follow\n", data_command(playback[..1118])])) == ""
    expect send("a", data_command(playback[1118..1119])) == handed_over(1, 1083)
    expect send("a", "end\n") == done(frames: 1, alignments: 1, segments: 1)
    expect send("a", data_command(playback)) == handed_over(2, 1083) + handed_over(3, 1083)
    expect send("a", "end\n") == three_frames_done
  })
}

test "after follow, a want sends an empty file, and only a report tells of another" with scenarios {
  with_server(() => {
    expect send("a", "follow\nwant 9 0 0\n") == "file 9 0 00000000\n\n"
    expect send("a", "want 5 10 1\n") == ""
    expect send("a", "report\n") == "partial 5 10 00000001\nreplay 5 0 10\n" + done()
  })
}

test "follow is for one connection, and takes no other word" with scenarios {
  with_server(() => {
    expect send("a", "follow\n") == ""
    expect send("b", data_command(marked(three_frames()[..1]))) == ""
    expect send("a", "") == ""
    expect send("b", "follow now\n") == handed_over(1, 1083) + closed_with("bad command")
  })
}

test "a followed file comes without the rest of its data command" with scenarios {
  command = data_command(marked(three_frames()))
  with_server(() => {
    expect send("a", concat(["follow\n", command[..1500]])) == handed_over(1, 1083)
    expect send("a", command[1500..]) == handed_over(2, 1083) + handed_over(3, 1083)
  })
}

test "after follow, a file that only the last hunt finds comes once, in its report" with scenarios {
  frames = left_to_last_hunt(numbered_frames(1, 100)[0])
  with_server(() => {
    expect send("a", concat(["follow\n", data_command(marked(frames))])) == ""
    expect send("a", "end\nend\n")
      == handed_over(1, 100) + done(frames: 4, damaged: 2, alignments: 2, segments: 1) + done()
  })
}

test "a followed file comes before the error for a bad line just behind it" with scenarios {
  line = each("play", "x".repeat(300))
  with_server(() => {
    expect send("a", concat(["follow\n", data_command(marked(three_frames())), "{line}\n"]))
      == all_handed_over(3, 1083) + closed_with("bad command")
  })
}

test "silence and a shutdown get their errors after a followed file" with scenarios {
  playback = marked(three_frames()[..1])
  with_server(() => {
    for (caller, size) in [("a", 1119), ("b", 2000), ("c", 1119)] {
      expect send(caller, concat(["follow\ndata {size}\n", playback])) == handed_over(1, 1083)
    }

    wait(9m)
    expect send("c", "want 9 0 0\n") == "file 9 0 00000000\n\n"
    wait(2m)
    for caller in ["a", "b"] { expect send(caller, "") == closed_with("idle") }
    send_sigterm()
    expect send("c", "") == closed_with("shutting down")
  })
}

test "following keeps a long playback within the quota, even in one command" with scenarios {
  playback = marked(numbered_frames(30, 100_000))
  size = each(1119, playback.size)
  with_server(quota_mib: 1, () => {
    expect send("a", "follow\n") == ""
    expect send("a", data_commands(playback, size)) == all_handed_over(30, 100_000)
    expect send("a", "end\n") == done(frames: 2775, alignments: 1, segments: 3000)
  })
}

test "a follower hears of the quota unasked, after its files" with scenarios {
  packets = recorder.file_packets(1, numbered_file(1, 1000), 0, 1000, apid, 1000)
    + recorder.file_packets(2, numbered_file(2, 2_000_000), 0, 2_000_000, apid, 1000)
  with_server(quota_mib: 1, () => {
    expect send("a", "follow\n") == ""
    expect send("a", data_commands(marked(recorder.frames_of(packets, 1115)), 1119))
      == handed_over(1, 1000) + closed_with("over quota")
  })
}

test "a follower hears of the quota partway through a data command" with scenarios {
  playback = marked(numbered_frames(2000, 100))
  with_server(quota_mib: 1, () => {
    expect send("a", concat(["follow\ndata 1000000\n", playback]))
      == all_handed_over(1023, 100) + closed_with("over quota")
  })
}

test "the followed files at the quota are the same however the data is divided" with scenarios {
  // File 1023 goes over the quota, with the eight that were finished before it in its frame.
  playback = marked(numbered_frames(2000, 100))
  size = each(7, 1119, 5000, playback.size)
  with_server(quota_mib: 1, () => {
    expect send("a", "follow\n") == ""
    expect send("a", data_commands(playback, size))
      == all_handed_over(1023, 100) + closed_with("over quota")
  })
}

test "a follow over the quota gets the waiting files and the error" with scenarios {
  playback = marked(numbered_frames(2000, 100))
  with_server(quota_mib: 1, () => {
    expect send("a", data_command(playback)) == ""
    expect send("a", "follow\n") == all_handed_over(933, 100) + closed_with("over quota")

    later_wants = List.filled_by(1099, i => "want {i + 2} 5 1\n").join("")
    expect send("b", concat([data_command(marked(three_frames()[..1])), later_wants])) == ""
    expect send("b", "follow\n") == handed_over(1, 1083) + closed_with("over quota")
  })
}

test "after follow, the want that goes over the quota sends its file and the error" with scenarios {
  with_server(frame_size: 82, quota_mib: 1, () => {
    expect send("a", "follow\n{wants(1024)}") == ""
    expect send("a", "want 1 0 0\n{each("", "want 2 0 0\n")}")
      == "file 1 0 00000000\n\n" + closed_with("over quota")
  })
}

test "callers who send halves of one file at once don't see each other's" with scenarios {
  with_server(frame_size: 82, () => {
    replies = simulate(only: [], () => tasks.map_index(2, i => {
      play("caller-{i}", recorder.to_bytes(played(100 * i, 100 * i + 100)))
    }))

    expect replies[0].starts_with("partial {label}\nreplay 7 100 200\ndone frames=2 ")
    expect replies[1].starts_with("partial {label}\nreplay 7 0 100\ndone frames=2 ")
  })
}

// Two of these share an id, and the checksum of "c" starts with a zero.
const originals: List<(Int, Text)> = [(1, "abcdef"), (1, "uvwxyz"), (4_000_000_000, "c")]

type Which = Int where 0 <= it < 3
type Offset = Int where 0 <= it < 6
type Length = Int where 1 <= it <= 6

type Action =
  | send(Which, Offset, Length)
  | spoil(Which, Offset)
  | malformed
  | count_from(Offset)
  | want(Which)
  | follow
  | report
  | end

type Actions = List<Action> where it.size <= 20

// What README.md and NOTES.md say of one connection, kept a byte at a time.
type Model {
  arrived: Map<Which, List<u8?>> = Map(),
  finished: Set<Which> = Set(),
  uncollected: Text = "",
  is_following: Bool = false,
  frames: Int = 0,
  malformed: Int = 0,
  corrupt: Int = 0,
  breaks: Int = 0,
  last_count: Int = 0,
  count: Int = 0,  // of the recorder's next frame
}

fn label_of(which: Which) -> Text {
  (id, contents) = originals[which]
  "{id} {contents.size} {crc.crc32(0, contents).hex(8)}"
}

fn Model.add(edit self, which: Which, offset: Int, data: [u8]) {
  if @finished.has(which) { return }
  contents = originals[which].1
  blank: List<u8?> = List.filled(contents.size, none)
  edit bytes = @arrived.get_or_insert(which, blank)
  for i, byte in data { bytes[offset + i] = bytes[offset + i] else byte }
  if bytes.has(none) { return }

  if bytes.filter_map(byte => byte) == contents.bytes {
    @finished.add(which)
    @uncollected.add("file {label_of(which)}\n{contents}\n")
  } else {
    bytes = blank
    @corrupt += 1
  }
}

// What comes after any command but `report` and `end`.
fn Model.unasked(edit self) -> Text {
  if @is_following { replace(edit @uncollected, "") } else { "" }
}

fn Model.report(edit self) -> Text {
  var text = replace(edit @uncollected, "")
  for which, bytes in @arrived {
    if @finished.has(which) { continue }
    text.add("partial {label_of(which)}\n")
    var at = 0
    for run in bytes.chunks_by(byte => byte is none) {
      if run[0] is none {
        text.add("replay {originals[which].0} {at} {at + run.size}\n")
      }

      at += run.size
    }
  }

  text + done(
    frames: @frames,
    alignments: min(@frames, 1),
    segments: @frames - @malformed,
    malformed: @malformed,
    corrupt: @corrupt,
    breaks: @breaks,
  )
}

// Plays a packet in a frame of its own.
fn Model.play(edit self, packet: List<u8>) {
  if @frames > 0 and @count != @last_count + 1 { @breaks += 1 }
  @frames += 1
  @last_count = @count
  playback = marked(recorder.frames_of([packet], 82, first_count: @count))
  @count += 1
  expect send("a", data_command(playback)) == @unasked()
}

fn Model.perform(edit self, action: Action) {
  match action {
    :send(which, offset, length) => {
      (id, contents) = originals[which]
      start = offset % contents.size
      packet =
        recorder.file_packets(id, contents, start, min(start + length, contents.size), apid)[0]
      @add(which, start, packet[22..])
      @play(packet)
    }
    :spoil(which, offset) => {
      (id, contents) = originals[which]
      at = offset % contents.size
      var packet = copy recorder.file_packets(id, contents, at, at + 1, apid)[0]
      packet[22] = '?'
      @add(which, at, "?")
      @play(packet)
    }
    :malformed => {
      @malformed += 1
      @play(recorder.packet(9, "short"))
    }
    :count_from(count) => @count = count
    :want(which) => {
      @add(which, 0, [])
      expect send("a", "want {label_of(which)}\n") == @unasked()
    }
    :follow => {
      @is_following = true
      expect send("a", "follow\n") == @unasked()
    }
    :report => expect send("a", "report\n") == @report()
    :end => {
      expect send("a", "end\n") == @report()
      @frames = 0
      @malformed = 0
      @corrupt = 0
      @breaks = 0
    }
  }
}

fn expect_agreement(actions: [Action]) {
  with_server(frame_size: 82, () => {
    var model = Model {}
    for action in actions { model.perform(action) }
    model.perform(:end)
  })
}

test "the reports agree with a plain model" (actions: Actions) with scenarios {
  expect_agreement(actions)
}

test "so does a connection that never follows" (actions: Actions) with scenarios {
  expect_agreement(actions.filter(action => action is not :follow))
}

test "a report lists several files and ranges, in order" with scenarios {
  expect_agreement([
    :send(1, 1, 1),
    :send(1, 3, 1),
    :want(2),
    :send(0, 2, 2),
    :malformed,
    :report,
    :spoil(2, 0),
    :spoil(2, 0),
    :send(0, 0, 6),
    :send(2, 0, 1),
    :send(1, 0, 6),
  ])
}

test "a line may have 256 bytes" with scenarios {
  with_server(frame_size: 82, () => {
    expect send("a", "{"end".pad_end(256)}\n") == done()
    expect send("a", "{"end".pad_end(257)}\n") == closed_with("bad command")
  })
}

test "playback isn't mistaken for commands, and only its end is answered" with scenarios {
  with_server(frame_size: 82, () => {
    expect send("a", "data 4\nend\ndata 0\n") == ""
    expect send("a", "end\n") == done()
  })
}

test "a bad line closes the connection" with scenarios {
  line = each(
    "",
    "play",
    "data",
    "data -1",
    "data 99999999999999999999",
    "end now",
    "want 1 4294967296 0",
    "want 1 0 5",
    "x".repeat(300),
  )
  with_server(frame_size: 82, () => {
    expect send("a", "{line}\nend\n") == closed_with("bad command")
  })
}

test "a caller may be silent for ten minutes" with scenarios {
  with_server(frame_size: 82, () => {
    expect send("a", "data 2\nx") == ""
    wait(9m)
    expect send("a", "y") == ""
    wait(11m)
    expect send("a", "") == closed_with("idle")
  })
}

test "the waiting files come before a bad line's error, unless a report had them" with scenarios {
  command = data_command(marked(three_frames()))
  stray = "{each("", "x".repeat(300))}\n{"y".repeat(100_000)}"
  files = all_handed_over(3, 1083)
  with_server(() => {
    expect send("a", concat([command, stray])) == files + closed_with("bad command")
    expect send("b", concat([command, "report\n", stray]))
      == files + three_frames_done + closed_with("bad command")
  })
}

test "the waiting files come before the error for silence, even inside a command" with scenarios {
  rest = each("", "repo", "data 5\nxy")
  with_server(() => {
    expect send("a", concat([data_command(marked(three_frames())), rest])) == ""
    wait(10m - 5s)
    expect send("a", "") == ""
    wait(5s)
    expect send("a", "more") == all_handed_over(3, 1083) + closed_with("idle")
  })
}

test "neither error starts a last hunt" with scenarios {
  frames = numbered_frames(1, 100) + left_to_last_hunt(numbered_frames(2, 100)[0])
  with_server(() => {
    for caller in ["a", "b", "c"] { expect send(caller, data_command(marked(frames))) == "" }
    expect send("a", "end\n").starts_with(all_handed_over(2, 100))
    expect send("b", "\n") == handed_over(1, 100) + closed_with("bad command")
    wait(11m)
    expect send("c", "") == handed_over(1, 100) + closed_with("idle")
  })
}

test "a caller who waits two minutes to read a large file still gets it" with scenarios {
  with_server(frame_size: 82, () => {
    expect send("a", data_command(large_playback())) == ""
    send_without_reading("a", "end\n")
    wait(2m)
    reply = send("a", "")
    expect reply.size == large_report.size
    expect reply == large_report
  })
}

test "a follower who is slow to read loses nothing, and delays nobody" with scenarios {
  with_server(frame_size: 82, () => {
    send_without_reading("a", concat(["follow\n", data_command(large_playback()), "end\n"]))
    wait(10m - 5s)
    expect play("b", slipped_playback()) == slipped_report
    expect send("a", "") == large_report
  })
}

test "a caller who is silent at any point has ten minutes, and no more" with scenarios {
  // It stops before, inside or after each part of the conversation, and doesn't read meanwhile.
  playback = large_playback()
  parts = [concat(["data {playback.size}\n"]), playback, concat(["{each("report", "end")}\n"])]
  stop = each(0..parts.size)
  at = parts[..stop].sum(part => part.size) + each(0, 1, parts[stop].size)
  conversation = parts.flatten()
  silence = each(10m - 5s, 10m + 5s)
  with_server(frame_size: 82, () => {
    send_without_reading("a", conversation[..at])
    wait(silence)
    if silence < 10m {
      expect send("a", conversation[at..]) == large_report
    } else {
      expect send("a", "").ends_with(closed)
    }
  })
}

test "a caller who plays on for an hour after an error, and only then reads, gets its files"
    with scenarios {
  (stray, silence, error) = each(("\n", 0s, "bad command"), ("", 11m, "idle"))
  with_server(frame_size: 82, () => {
    // A scene's own writes also read what has come, so this uses a plain socket.
    :ok(socket) = Net.connect("127.0.0.1", 8090) else panic("the server is listening")
    expect Net.write(socket, concat([data_command(large_playback()), stray])) is :sent
    wait(silence)
    for _ in 0..12 {
      expect Net.write(socket, data_command(List.filled(100_000, u8(0)))) is :sent
      wait(5m)
    }

    var reply = List<u8>()
    while Net.read(socket, edit reply, 1 << 20) is :ok(_) {}
    expect reply == "{large_handed_over}error {error}\n".bytes
  })
}

test "a caller who is silent after a bad line has ten minutes to read its files" with scenarios {
  silence = each(10m - 5s, 10m + 5s)
  with_server(frame_size: 82, () => {
    send_without_reading("a", concat([data_command(large_playback()), "\n"]))
    wait(silence)
    reply = send("a", "")
    expect reply.ends_with(closed)
    expect (reply == large_handed_over + closed_with("bad command")) == (silence < 10m)
  })
}

test "a caller who is over the quota has ten minutes to read its files" with scenarios {
  count = each(1, 10)  // The network holds one of these files, and not ten.
  with_server(quota_mib: 1, () => {
    expect send("a", concat([data_command(marked(numbered_frames(count, 20_000))), wants(1025)]))
      == ""
    send_without_reading("a", "report\n")
    wait(10m - 5s)
    expect send("a", "data 1\nxend\n") == all_handed_over(count, 20_000) + closed_with("over quota")
  })
}

test "a shutdown doesn't wait for a caller who has yet to read the quota's error" with scenarios {
  with_server(frame_size: 82, quota_mib: 1, () => {
    send_without_reading("a", "{wants(1025)}end\n")
    wait(1m)
    since = checkpoint()
    send_sigterm()
    expect since.exit_codes() == [0]
    expect checkpoint().at - since.at < 1000
    expect send("a", "") == closed_with("over quota")
  })
}

test "a shutdown doesn't wait for an idle caller" with scenarios {
  with_server(frame_size: 82, () => {
    expect send("a", "data 1\nx") == ""
    since = checkpoint()
    send_sigterm()
    expect since.exit_codes() == [0]
    expect checkpoint().at - since.at < 1000
    expect send("a", "") == closed_with("shutting down")
  })
}
