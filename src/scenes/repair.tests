// Playbacks with check bytes or the randomizer.
import server/scenarios
import ../main { with_options }
import ../recorder
import ./caller { data_command, done, play, send }
import ./playbacks {
  all_handed_over, apid, filler, from_hex, handed_over, marked, numbered_file, three_frames,
  with_wrong_bit,
}

fn with_check_bytes(scenario: fn()) {
  with_options("--rs-depth 5 --randomized --apid {apid}", scenario)
}

fn blocks_of(frames: [List<u8>]) -> List<List<u8>> {
  frames.map(bytes => recorder.block(bytes, 5, is_randomized: true))
}

fn with_inverted(take bytes: List<u8>, start: Int, end: Int, step: Int = 1) -> List<u8> {
  for at in start..end by step { bytes[at] ^= 0xff }
  bytes
}

fn all_three(repairs: (Int, Int)) -> Text {
  all_handed_over(3, 1083) + done(frames: 3, alignments: 1, segments: 3, repairs: repairs)
}

fn without_second(repairs: (Int, Int) = (0, 0)) -> Text {
  handed_over(1, 1083)
    + handed_over(3, 1083)
    + done(frames: 2, damaged: 1, alignments: 2, segments: 2, breaks: 1, repairs: repairs)
}

// The owner's sample: a marker, a frame of 34 bytes and its 64 check bytes, randomized.
const sample: List<u8> = from_hex(
  "1ACFFC1DBF490EC09A0D70BC8E4853ADA7A646CE5A907DCC32A067AD20BCF18894CD"
    + "82D855952204667A8C920BAA962BB70D0DDF537DD24B31A88D4B27B2F35733355ABE"
    + "5AA238DA64E037976A6B13959748B950B5F0AC359954F007F73B65913352296D41FD"
)

fn sample_report(repairs: (Int, Int)? = none) -> Text {
  "file 7 2 d8932aac\nhi\n" + done(frames: 1, alignments: 1, segments: 1, repairs: repairs)
}

test "a randomized frame is read in either polarity, and only with the option" with scenarios {
  mask: u8 = each(0, 0xff)
  (option, reply) = each(("--randomized", sample_report()), ("", done()))
  with_options("--frame-size 34 {option}", () => {
    expect play("a", sample[..38].map(byte => byte ^ mask)) == reply
  })
}

test "the owner's sample is read, inverted or damaged, but not cut short" with scenarios {
  var damaged = copy sample
  damaged[4..36].fill(0)
  with_options("--frame-size 34 --rs-depth 2 --randomized", () => {
    expect play("a", sample) == sample_report(repairs: (0, 0))
    expect play("b", sample.map(byte => ~byte)) == sample_report(repairs: (0, 0))
    expect play("c", damaged) == sample_report(repairs: (1, 32))
    expect play("d", sample[..101]) == done(repairs: (0, 0))
  })
}

test "a burst of 80 bytes is repaired, and one of 81 costs its frame" with scenarios {
  [first, second, third] = blocks_of(three_frames()) else panic("there are three")
  with_check_bytes(() => {
    expect play("a", marked([first, with_inverted(second, 100, 180), third]))
      == all_three(repairs: (1, 80))
    expect play("b", marked([first, with_inverted(second, 100, 181), third])) == without_second()
  })
}

test "a frame needs both its codewords and its CRC" with scenarios {
  [first, second, third] = blocks_of(three_frames()) else panic("there are three")
  var unnoticed = copy second
  for i, error in [u8(0x01), 0x10, 0x21] { unnoticed[100 + i] ^= error }
  born_wrong = blocks_of([with_wrong_bit(three_frames()[1])])[0]
  with_check_bytes(() => {
    expect play("a", marked([first, unnoticed, third])) == all_three(repairs: (1, 3))
    expect play("b", marked([first, with_inverted(second, 1115, 1196, 5), third]))
      == without_second()
    expect play("c", marked([first, born_wrong, third])) == without_second()

    // Repairing a frame that then turns out bad counts for nothing.
    expect play("d", marked([first, with_inverted(born_wrong, 0, 9), third])) == without_second()
  })
}

test "a first marker may have three wrong bits, which count as no repair" with scenarios {
  var playback = marked(blocks_of(three_frames()))
  with_check_bytes(() => {
    playback[0] ^= 0xe0
    expect play("a", playback) == all_three(repairs: (0, 0))
    playback[0] ^= 0x10
    expect play("b", playback)
      == handed_over(2, 1083)
        + handed_over(3, 1083)
        + done(frames: 2, alignments: 1, segments: 2, repairs: (0, 0))
  })
}

test "after a slip, a damaged block is found behind a damaged marker" with scenarios {
  var bits = recorder.stream(blocks_of(three_frames()))
  period = 8 * 1279
  recorder.invert(edit bits[2 * period..][..2])
  recorder.invert(edit bits[2 * period + 32..][..8])
  bits.remove_range(period + 32 + 8 * 600, period + 32 + 8 * 600 + 3)
  with_check_bytes(() => {
    expect play("a", recorder.to_bytes(bits)) == without_second(repairs: (1, 1))
  })
}

test "a slip just before the last frame doesn't look clean" with scenarios {
  packets = recorder.file_packets(1, numbered_file(1, 2000), 0, 2000, apid, 2000)
  var playback = marked(blocks_of(recorder.frames_of(packets, 1115)))
  playback.remove(1279 - 10)
  with_check_bytes(() => {
    expect play("a", playback) == done(frames: 2, damaged: 1, alignments: 2, repairs: (1, 10))
  })
}

test "repairs are counted across a report, and afresh after an end" with scenarios {
  block = blocks_of([filler(63, 0)])[0]
  with_check_bytes(() => {
    expect send("a", data_command(marked([with_inverted(block, 1110, 1117), block]))) == ""
    expect send("a", "report\n").ends_with(" repaired=1 corrected=7\n")
    expect play("a", marked([with_inverted(block, 1274, 1275)]))
      .ends_with(" repaired=2 corrected=8\n")
    expect play("a", marked([block])).ends_with(" repaired=0 corrected=0\n")
  })
}
