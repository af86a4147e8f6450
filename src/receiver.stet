// Joins the layers that turn one caller's bits into files: frames, packets and segments. It uses no
// port, so its answers depend on nothing but what it's given.
import ./block { Layout }
import ./continuity { Continuity, breaks_in }
import ./files { Assembler, File, Replay }
import ./frame { Frame }
import ./packets { Apid, Extractor }
import ./segment { Label, Segment }
import ./sync { Found, Synchronizer }

pub data Settings {
  layout: Layout,
  apid: Apid,
  quota: Int,  // how many bytes of memory one caller's files may take
}

// The numbers on a report's `done` line, which are all about one playback.
pub data Counts {
  frames: Int = 0,
  damaged: Int = 0,
  alignments: Int = 0,
  segments: Int = 0,
  malformed: Int = 0,
  corrupt: Int = 0,
  breaks: Int = 0,
  repairs: Repairs? = none,  // none if there are no check bytes
}

pub data Repairs {
  repaired: Int = 0,   // good frames whose blocks needed repair
  corrected: Int = 0,  // the bytes that were changed in those blocks
}

pub data Report {
  files: List<File>,
  replays: List<Replay>,
  counts: Counts,
  is_over_quota: Bool,  // if so, the rest of the playback was ignored, and only `files` is of use
}

// All that starts afresh with each playback.
type Playback {
  synchronizer: Synchronizer,
  continuity: Continuity = Continuity(),
  extractor: Extractor = Extractor(),
  segments: Int = 0,
  malformed: Int = 0,  // packets that should have held a segment, and didn't
  corrupt: Int = 0,    // files that failed their checksum
  repairs: Repairs = Repairs {},
}
  claim @synchronizer.is_caught_up()

fn Playback.new(layout: Layout) -> Playback { Playback { synchronizer: Synchronizer(layout) } }

pub type Receiver {
  settings: Settings,
  assembler: Assembler,
  pub readonly is_following: Bool = false,  // if so, files don't wait for a report
  playback: Playback,
}

pub fn Receiver.new(settings: Settings) -> Receiver {
  claim result.handed_over().is_empty() and not result.is_following

  Receiver { settings, assembler: Assembler(), playback: Playback(settings.layout) }
}

// Takes the playback's next bytes. They go in one at a time, so that no layer can tell where one
// read ended and the next began. Returns the files that are handed over to a caller who follows.
pub fn Receiver.feed(edit self, bytes: [u8]) -> List<File> {
  claim identical(after_bytes(old self, bytes), some(self))

  // Nothing has any effect once the quota is passed, even later in the same read.
  claim if (old self).is_over_quota() { identical(self, old self) }
  claim has_kept_files(old self, result, self) and is_follow_honored(old self, result, self)

  var files = List<File>()
  for at, byte in bytes {
    invariant identical(after_bytes(old self, bytes[..at]), some(self))
    invariant has_kept_files(old self, files, self) and is_follow_honored(old self, files, self)

    if @is_over_quota() {
      proof division_is_ignored(old self, bytes[..at], bytes[at..])
      proof excess_is_ignored(self, bytes[at..])
      return files
    }

    finished = @push(byte)
    if not finished.is_empty() { files.append(finished) }  // Even an empty append takes time.
  }

  files
}

// Every file that has been handed over, in order.
pub spec fn Receiver.handed_over(self) -> [File] { @assembler.collected }

// The finished files that have yet to be handed over, in order.
pub spec fn Receiver.waiting(self) -> [File] { @assembler.uncollected }

// Just `files` have been handed over, and no file that was waiting has been lost, changed or moved.
spec fn has_kept_files(before: Receiver, files: [File], after: Receiver) -> Bool {
  (earlier, later) = (before.waiting(), files + after.waiting())
  after.handed_over() == before.handed_over() + files
    and earlier.size <= later.size
    and later[..earlier.size] == earlier
}

// A caller who follows has no file left waiting, and one who doesn't is handed none.
spec fn is_follow_honored(before: Receiver, files: [File], after: Receiver) -> Bool {
  after.is_following == before.is_following
    and if before.is_following {
      if before.waiting().is_empty() { after.waiting().is_empty() }
    } else {
      files.is_empty()
    }
}

// One step of `feed`, in a form that a claim can call.
fn after_byte(receiver: Receiver, byte: u8) -> Receiver? {
  if receiver.is_over_quota() { return receiver }
  var next = receiver
  _ = next.push(byte)
  next
}

// What a receiver becomes when it's given these bytes.
pub spec fn after_bytes(receiver: Receiver, bytes: [u8]) -> Receiver? {
  last = bytes.last() else return receiver
  after_byte(try after_bytes(receiver, bytes[..bytes.size - 1]), last)
}

// Two reads leave a receiver just as one read of the same bytes does.
pub proof fn division_is_ignored(receiver: Receiver, first: [u8], second: [u8]) {
  claim if after_bytes(receiver, first) is some(between) {
    identical(after_bytes(between, second), after_bytes(receiver, first + second))
  }
}

proof fn excess_is_ignored(receiver: Receiver, bytes: [u8]) {
  require receiver.is_over_quota()
  claim identical(after_bytes(receiver, bytes), some(receiver))
}

// Returns the files that this byte finishes, if the caller follows.
fn Receiver.push(edit self, byte: u8) -> List<File> {
  claim @playback.synchronizer.stream() == (old @playback.synchronizer).stream() + [byte]
  claim has_kept_files(old self, result, self) and is_follow_honored(old self, result, self)
  claim last Synchronizer.push returned frames and Extractor.extract.calls.size == frames.size
  claim before Extractor.extract(_, frame, follows_gap) {
    last Synchronizer.push returned frames and is_next_of(frames, frame, follows_gap)
  }

  claim last Synchronizer.push returned frames
    and @playback.continuity.frames == old @playback.continuity.frames + frames_in(frames)

  frames = @playback.synchronizer.push(byte)
  if frames.is_empty() { return [] }  // Most bytes find none, so this is all that they cost.
  @accept_frames(frames)

  // This can't wait for the end of a read, or the division would decide what fits in the quota.
  @collect_if_following()
}

// Without `inline`, the loop in `feed` compiles to code that's about 7% slower.
inline fn Receiver.accept_frames(edit self, frames: [Found]) {
  claim Extractor.extract.calls.size == frames.size
  claim before Extractor.extract(_, frame, follows_gap) { is_next_of(frames, frame, follows_gap) }
  claim @playback.continuity.frames == old @playback.continuity.frames + frames_in(frames)
  claim if (old self).is_over_quota() { @is_over_quota() and identical(@assembler, old @assembler) }

  for done, found in frames {
    invariant Extractor.extract.calls.size == done

    @accept_frame(found)
  }
}

spec fn frames_in(frames: [Found]) -> [Frame] { frames.map(found => found.frame) }

// The extractor is given the frames that were found in order, and is told of each gap among them.
spec fn is_next_of(frames: [Found], frame: Frame, follows_gap: Bool) -> Bool {
  frames.get(Extractor.extract.calls.size) is some(found)
    and found.frame == frame
    and found.follows_gap == follows_gap
}

spec fn segment_in(packet: [u8], apid: Apid) -> Segment? {
  if 6 <= packet.size <= 1 << 48 {
    segment.parse(try packets.payload_for(packet, apid))
  } else {
    none
  }
}

fn Receiver.accept_frame(edit self, found: Found) {
  claim @playback.continuity.frames == old @playback.continuity.frames + [found.frame]
  claim @playback.repairs.repaired == old @playback.repairs.repaired + Int(found.corrected != 0)
  claim @playback.repairs.corrected == old @playback.repairs.corrected + found.corrected
  claim has_kept_files(old self, [], self)

  // The segment that goes over the quota is the last that has any effect.
  claim before Assembler.add(assembler, _) { assembler.peak_held <= (old self).settings.quota }
  claim if (old self).is_over_quota() { @is_over_quota() and identical(@assembler, old @assembler) }

  // Within the quota, the assembler is given every segment in the frame's packets, and no other.
  spec apid = (old self).settings.apid
  claim if not @is_over_quota() {
    last Extractor.extract returned ended and every packet in ended {
      segment_in(packet, apid) is not some(carried)
        or any Assembler.add(_, part) returned _ { part == carried }
    }
  }

  claim before Assembler.add(_, part) {
    last Extractor.extract returned ended
      and any packet in ended { segment_in(packet, apid) == part }
  }

  @playback.repairs.repaired += Int(found.corrected > 0)
  @playback.repairs.corrected += found.corrected
  @playback.continuity.add(found.frame)
  ended = @playback.extractor.extract(found.frame, found.follows_gap)
  for done, packet in ended {
    invariant every earlier in ended[..done] {
      segment_in(earlier, apid) is not some(carried)
        or any Assembler.add(_, part) returned _ { part == carried }
    }

    if @is_over_quota() { return }
    payload = packets.payload_for(packet, @settings.apid) else continue
    part = segment.parse(payload) else {
      @playback.malformed += 1
      continue
    }

    @playback.segments += 1
    if @assembler.add(part) is :corrupt { @playback.corrupt += 1 }
  }
}

// Makes a file known, so that it's asked for even if none of its packets arrive. That finishes an
// empty one, which is returned if the caller follows.
pub fn Receiver.want(edit self, label: Label) -> List<File> {
  claim has_kept_files(old self, result, self) and is_follow_honored(old self, result, self)
  claim if (old self).is_over_quota() {
    identical(self, old self)
  } else {
    @assembler.is_partial(label) or @assembler.is_finished(label)
  }

  claim every any_label: Label {
    every at: Int {
      @assembler.lacks(any_label, at) == (old @assembler).lacks(any_label, at)
    }
  }

  if @is_over_quota() { return [] }
  _ = @assembler.add(Segment { label, offset: 0, data: [] })
  @collect_if_following()
}

fn Receiver.collect_if_following(edit self) -> List<File> {
  if @is_following { @assembler.collect() } else { [] }
}

// Hands over the files that are waiting, with no last hunt and no report.
pub fn Receiver.collect(edit self) -> List<File> {
  claim result == (old self).waiting() and @waiting().is_empty()
  claim has_kept_files(old self, result, self)

  @assembler.collect()
}

// Hands over the files that are waiting. From now on, `feed` and `want` hand over their own.
pub fn Receiver.follow(edit self) -> List<File> {
  claim @is_following and result == (old self).waiting() and @waiting().is_empty()
  claim has_kept_files(old self, result, self) and @is_over_quota() == (old self).is_over_quota()

  // A second one changes nothing.
  claim if old @is_following and (old self).waiting().is_empty() { identical(self, old self) }

  @is_following = true
  @assembler.collect()
}

// Once this is true it stays true, and no later segment or `want` has any effect.
pub fn Receiver.is_over_quota(self) -> Bool { @assembler.peak_held > @settings.quota }

// Hands over the newly finished files, and says what's missing so far.
pub fn Receiver.report(edit self) -> Report {
  claim result.files == (old self).waiting() and @waiting().is_empty()
  claim has_kept_files(old self, result.files, self) and @is_following == old @is_following
  claim (old @assembler).is_asked_for(result.replays) and @assembler.is_asked_for(result.replays)
  claim result.counts.breaks == breaks_in(@playback.continuity.frames)
    and identical(@playback.continuity, old @playback.continuity)
  claim result.is_over_quota == (old @assembler.peak_held > old @settings.quota)

  Report {
    files: @assembler.collect(),
    replays: @assembler.replays(),
    counts: @counts(),
    is_over_quota: @is_over_quota(),
  }
}

fn Receiver.counts(self) -> Counts {
  Playback { synchronizer, continuity, segments, malformed, corrupt, repairs, .. } = @playback
  sync.Tally { frames, damaged, alignments } = synchronizer.tally
  Counts {
    frames,
    damaged,
    alignments,
    segments,
    malformed,
    corrupt,
    breaks: continuity.breaks,
    repairs: if @settings.layout.depth is none { none } else { repairs },
  }
}

// Ends the playback with a report. Later bytes are a new playback, which may finish the same files.
pub fn Receiver.end_playback(edit self) -> Report {
  claim @assembler.is_asked_for(result.replays) and @waiting().is_empty()
  claim has_kept_files(old self, result.files, self) and @is_following == old @is_following
  claim result.is_over_quota == (@assembler.peak_held > old @settings.quota)
  claim if (old self).is_over_quota() {
    result.is_over_quota and result.files == (old self).waiting()
  }

  claim Assembler.collect.calls.size == 1
    and last Assembler.collect returned files
    and result.files == files

  claim last Synchronizer.finish returned frames and Extractor.extract.calls.size == frames.size
  claim before Extractor.extract(_, frame, follows_gap) {
    last Synchronizer.finish returned frames and is_next_of(frames, frame, follows_gap)
  }

  claim last Synchronizer.finish returned frames
    and result.counts.breaks == breaks_in(old @playback.continuity.frames + frames_in(frames))
    and @playback.continuity.frames.is_empty()

  // A playback that looks clean wasn't cut short.
  claim if result.counts.frames > 0 and result.counts.damaged == 0 {
    last Synchronizer.finish returned frames
      and (old @playback.synchronizer).ends_with_good_frame(frames)
  }

  frames = @playback.synchronizer.finish()
  @accept_frames(frames)
  report = @report()
  @playback = Playback(@settings.layout)
  report
}
