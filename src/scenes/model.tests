// Compares whole conversations with a plain model of the server.
import crc
import server/scenarios
import ../main { with_server }
import ../recorder
import ./caller { data_command, done, play, send }
import ./playbacks { apid, marked }

// Two of these share an id, and the checksum of "c" starts with a zero.
const originals: List<(Int, Text)> = [(1, "abcdef"), (1, "uvwxyz"), (4_000_000_000, "c")]

type Which = Int where 0 <= it < 3
type Offset = Int where 0 <= it < 6
type Length = Int where 1 <= it <= 6

type Action =
  | send(Which, Offset, Length)
  | spoil(Which, Offset)
  | malformed
  | count_from(Offset)
  | want(Which)
  | follow
  | report
  | end

type Actions = List<Action> where it.size <= 20

// What README.md and NOTES.md say of one connection, kept a byte at a time.
type Model {
  arrived: Map<Which, List<u8?>> = Map(),
  finished: Set<Which> = Set(),
  uncollected: Text = "",
  is_following: Bool = false,
  frames: Int = 0,
  malformed: Int = 0,
  corrupt: Int = 0,
  breaks: Int = 0,
  last_count: Int = 0,
  count: Int = 0,  // of the recorder's next frame
}

fn label_of(which: Which) -> Text {
  (id, contents) = originals[which]
  "{id} {contents.size} {crc.crc32(0, contents).hex(8)}"
}

fn Model.add(edit self, which: Which, offset: Int, data: [u8]) {
  if @finished.has(which) { return }
  contents = originals[which].1
  blank: List<u8?> = List.filled(contents.size, none)
  edit bytes = @arrived.get_or_insert(which, blank)
  for i, byte in data { bytes[offset + i] = bytes[offset + i] else byte }
  if bytes.has(none) { return }

  if bytes.filter_map(byte => byte) == contents.bytes {
    @finished.add(which)
    @uncollected.add("file {label_of(which)}\n{contents}\n")
  } else {
    bytes = blank
    @corrupt += 1
  }
}

// What comes after any command but `report` and `end`.
fn Model.unasked(edit self) -> Text {
  if @is_following { replace(edit @uncollected, "") } else { "" }
}

fn Model.report(edit self) -> Text {
  var text = replace(edit @uncollected, "")
  for which, bytes in @arrived {
    if @finished.has(which) { continue }
    text.add("partial {label_of(which)}\n")
    var at = 0
    for run in bytes.chunks_by(byte => byte is none) {
      if run[0] is none {
        text.add("replay {originals[which].0} {at} {at + run.size}\n")
      }

      at += run.size
    }
  }

  text + done(
    frames: @frames,
    alignments: min(@frames, 1),
    segments: @frames - @malformed,
    malformed: @malformed,
    corrupt: @corrupt,
    breaks: @breaks,
  )
}

// Plays a packet in a frame of its own.
fn Model.play(edit self, packet: List<u8>) {
  if @frames > 0 and @count != @last_count + 1 { @breaks += 1 }
  @frames += 1
  @last_count = @count
  playback = marked(recorder.frames_of([packet], 82, first_count: @count))
  @count += 1
  expect send("a", data_command(playback)) == @unasked()
}

fn Model.perform(edit self, action: Action) {
  match action {
    :send(which, offset, length) => {
      (id, contents) = originals[which]
      start = offset % contents.size
      packet =
        recorder.file_packets(id, contents, start, min(start + length, contents.size), apid)[0]
      @add(which, start, packet[22..])
      @play(packet)
    }
    :spoil(which, offset) => {
      (id, contents) = originals[which]
      at = offset % contents.size
      var packet = copy recorder.file_packets(id, contents, at, at + 1, apid)[0]
      packet[22] = '?'
      @add(which, at, "?")
      @play(packet)
    }
    :malformed => {
      @malformed += 1
      @play(recorder.packet(9, "short"))
    }
    :count_from(count) => @count = count
    :want(which) => {
      @add(which, 0, [])
      expect send("a", "want {label_of(which)}\n") == @unasked()
    }
    :follow => {
      @is_following = true
      expect send("a", "follow\n") == @unasked()
    }
    :report => expect send("a", "report\n") == @report()
    :end => {
      expect send("a", "end\n") == @report()
      @frames = 0
      @malformed = 0
      @corrupt = 0
      @breaks = 0
    }
  }
}

fn expect_agreement(actions: [Action]) {
  with_server(frame_size: 82, () => {
    var model = Model {}
    for action in actions { model.perform(action) }
    model.perform(:end)
  })
}

test "the reports agree with a plain model" (actions: Actions) with scenarios {
  expect_agreement(actions)
}

test "so does a connection that never follows" (actions: Actions) with scenarios {
  expect_agreement(actions.filter(action => action is not :follow))
}

test "a report lists several files and ranges, in order" with scenarios {
  expect_agreement([
    :send(1, 1, 1),
    :send(1, 3, 1),
    :want(2),
    :send(0, 2, 2),
    :malformed,
    :report,
    :spoil(2, 0),
    :spoil(2, 0),
    :send(0, 0, 6),
    :send(2, 0, 1),
    :send(1, 0, 6),
  ])
}
