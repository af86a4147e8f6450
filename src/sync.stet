// Finds frames in a stream of bits that may slip or invert. Each frame comes in a block after a
// marker, and a frame's position is that of its marker's first bit.
part sync_rules

import ./block { Layout, Reading }
import ./frame { Frame }
import ./window { Polarity, Window }

const marker: u32 = 0x1acf_fc1d
const marker_bits = 32

// How many bits may be wrong in a marker. Without check bytes, a hunt needs an exact one.
const max_marker_errors = 3

// An alignment gains a point for each good frame, and loses one for each bad frame.
const max_confidence = 4

type Confidence = Int where 1 <= it <= max_confidence

type Alignment {
  due: Int,  // the position of the next frame
  polarity: Polarity,
  confidence: Confidence,
}

type State =
  // There's no alignment, so every position is tried.
  | hunting
  // The alignment is healthy, so only the position that's due is tried.
  | locked(Alignment)
  // Neither a marker nor a good frame came when one was due. That may be a fade or a slip, so the
  // alignment is kept while the positions before the next that's due are tried.
  | coasting(Alignment)

pub data Found {
  frame: Frame,
  corrected: Size,  // how many bytes of its block were repaired
  position: Int,
  follows_gap: Bool,  // false only if it starts at the bit after the last frame that was found
}

// What the synchronizer has seen so far.
pub data Tally {
  frames: Int = 0,
  damaged: Int = 0,  // frames that were due, and failed their check or were cut short
  alignments: Int = 0,
}

pub type Synchronizer {
  layout: Layout,
  period: Size,  // the bits from one marker to the next, kept since every step needs it
  window: Window = Window(),
  state: State = :hunting,
  // Where a hunt goes on from. While locked, this waits just past the start of the last good frame.
  // A slip is only noticed afterward, and this lets the hunt go back for the frames in between.
  hunt_from: Int = 0,
  last_frame_end: Int? = none,
  pub readonly tally: Tally = Tally {},
}
  claim @period == period_of(@layout)
  // The bits that a hunt may go back for are never dropped.
  claim @window.start <= @hunt_from
  // An alignment is in step with the last good frame, and has paid for each bad one since.
  claim if @state is :locked(alignment) | :coasting(alignment) {
    @last_frame_end is some(end) and @is_in_step(end, alignment.due, 4 - alignment.confidence)
  }
  claim @tally.damaged >= 0 and @tally.frames >= 0
  claim (@tally.frames > 0) == (@last_frame_end is not none)
  // Until a frame is counted as damaged, the one that's due is just after the last good one.
  claim if @tally.damaged == 0 and @last_frame_end is some(end) {
    @state is :locked(alignment) | :coasting(alignment) and alignment.due == end
  }
  // A hunt never goes back as far as the last good frame.
  claim @last_frame_end is not some(end) or end - @period < @hunt_from

pub fn Synchronizer.new(layout: Layout) -> Synchronizer {
  claim result.is_caught_up()

  Synchronizer { layout, period: marker_bits + 8 * layout.block_size() }
}

// Takes the stream's next byte, and returns the frames that it lets us find.
pub fn Synchronizer.push(edit self, byte: u8) -> List<Found> {
  proved require @is_caught_up()
  claim @is_caught_up() and @window.stream == old @window.stream + [byte]
  claim if old @state is :locked(healthy) { is_alignment_honored(healthy, result, self) }
  claim are_gaps_marked(old self, result, self)
  claim is_none_overlooked(old self, result, self)
  claim every found in result { @is_in_stream(found) }

  @window.push(byte)
  if @can_step() { @catch_up() } else { [] }
}

// Ends the stream, and returns its last frames. A slip may have brought one in early, and no more
// bits will come to show that the one that's due is missing. But an alignment stays healthy if the
// stream just stops before its next marker, or a hunt could take data for a frame.
pub fn Synchronizer.finish(edit self) -> List<Found> {
  proved require @is_caught_up()
  claim @is_caught_up()
  claim if old @state is :locked(healthy) {
    if (old self).may_have_marker(healthy.due) {
      result.is_empty() and @state == old @state
    } else {
      has_hunted(result, self)
    }
  }

  claim if @tally.frames > 0 and @tally.damaged == 0 { (old self).ends_with_good_frame(result) }
  claim are_gaps_marked(old self, result, self)
  claim is_none_overlooked(old self, result, self)
  claim every found in result { @is_in_stream(found) }

  // The frame that's due will never be whole. A last hunt moves the alignment, so this comes first.
  if @state is :locked(alignment) | :coasting(alignment)
      and @window.end() - alignment.due >= marker_bits {
    @tally.damaged += 1
  }

  if @state is :locked(alignment) and @lacks_marker_at(alignment.due) {
    @state = :coasting(alignment)
  }

  @catch_up()
}

fn Synchronizer.next_position(self) -> Int {
  if @state is :locked(alignment) { alignment.due } else { @hunt_from }
}

// Nothing is decided about a position until a whole block has arrived there.
fn Synchronizer.can_step(self) -> Bool { @next_position() + @period <= @window.end() }

fn Synchronizer.catch_up(edit self) -> List<Found> {
  claim @is_caught_up() and @window.stream == old @window.stream
  claim if old @state is :locked(healthy) and not @has_backlog(healthy) {
    is_alignment_honored(healthy, result, self)
  }

  claim if (old self).is_only_hunting() { has_hunted(result, self) }
  claim has_advanced(old self, self)
  claim if (old self).is_caught_up() { result.is_empty() and @tally == old @tally }

  claim are_gaps_marked(old self, result, self)
  claim is_none_overlooked(old self, result, self)
  claim every found in result { @is_in_stream(found) }

  var frames = List<Found>()
  while @can_step() {
    invariant if old @state is :locked(healthy) and not @has_backlog(healthy) {
      (frames.is_empty() and @state == old @state) or is_alignment_honored(healthy, frames, self)
    }

    if @step() is some(found) { frames.push(found) }
  }

  @window.release_before(@hunt_from)
  frames
}

// Tries the next position.
fn Synchronizer.step(edit self) -> Found? {
  proved require not @is_caught_up()

  // This is rule 1. A hunt that went back may leave a backlog, where the callers' claims say
  // nothing, so it's stated for every step. The step that ends an alignment yields no frame.
  claim if old @state is :locked(healthy) {
    if @ends_health(healthy) {
      result is none and @state is not :locked(_) and (@has_backlog(healthy) or @is_only_hunting())
    } else {
      is_alignment_honored(healthy, listed(result), self)
    }
  }

  // `catch_up` builds its claims of many steps from these.
  claim if (old self).is_only_hunting() { has_hunted(listed(result), self) }
  claim has_advanced(old self, self) and @window.stream == old @window.stream
  claim are_gaps_marked(old self, listed(result), self)
  claim is_hunt_moved_rightly(old self, result, self)
  claim if result is some(found) { @is_in_stream(found) }

  match @state {
    :locked(alignment) => @check_due(alignment)
    :coasting(alignment) if @hunt_from == alignment.due => @check_due(alignment)
    :coasting(_) | :hunting => @hunt()
  }
}

// A marker may just be data, so it takes a good frame behind it to start an alignment.
fn Synchronizer.hunt(edit self) -> Found? {
  claim (result is not none) == @has_intact_frame(old @hunt_from)
  claim if result is some(found) {
    @marker_in_stream(found.position, 3) is some(polarity)
      and @frame_in_stream(found.position, polarity) == found.reading()
      and @is_locked_on(found.position + @period, polarity, 1)
  }

  position = @hunt_from
  @hunt_from += 1
  max_errors = if @layout.depth is none { 0 } else { max_marker_errors }
  polarity = try @marker_at(position, max_errors)
  good_frame = try @frame_at(position, polarity)
  @tally.alignments += 1
  @lock_on(good_frame, position, polarity, 1)
}

fn Synchronizer.check_due(edit self, alignment: Alignment) -> Found? {
  proved require @state == :locked(alignment) or @state == :coasting(alignment)

  Alignment { due, confidence, .. } = alignment
  seen = @marker_at(due, max_marker_errors)
  polarity = seen else alignment.polarity
  if @frame_at(due, polarity) is some(good_frame) {
    return @lock_on(good_frame, due, polarity, min(confidence + 1, max_confidence))
  }

  @tally.damaged += 1
  if confidence == 1 {
    @state = :hunting
  } else {
    weaker = Alignment { due: due + @period, polarity, confidence: confidence - 1 }
    @state = if seen is none { :coasting(weaker) } else { :locked(weaker) }
  }

  none
}

fn Synchronizer.lock_on(
  edit self,
  take good_frame: Reading,
  position: Int,
  polarity: Polarity,
  confidence: Confidence,
) -> Found {
  proved require @window.start <= position

  follows_gap = @last_frame_end != position
  end = position + @period
  @state = :locked(Alignment { due: end, polarity, confidence })
  @hunt_from = position + 1
  @last_frame_end = end
  @tally.frames += 1
  Found { frame: good_frame.frame, corrected: good_frame.corrected, position, follows_gap }
}

fn Synchronizer.frame_at(self, position: Int, polarity: Polarity) -> Reading? {
  claim result == @frame_in_stream(position, polarity)

  block.read(@window.bytes_at(position + marker_bits, @layout.block_size(), polarity), @layout)
}

// The polarity of the marker at `position`, if at most `max_errors` of its bits are wrong.
fn Synchronizer.marker_at(self, position: Int, max_errors: Int) -> Polarity? {
  claim result == @marker_in_stream(position, max_errors)

  marker_polarity(@window.word_at(position), max_errors)
}

// Whether the bits that have arrived at `position` are enough to show that no marker is there.
fn Synchronizer.lacks_marker_at(self, position: Int) -> Bool {
  claim result == not @may_have_marker(position)

  count = min(@window.end() - position, marker_bits)
  errors = (@window.bits_at(position, count) ^ (u64(marker) >> (marker_bits - count))).count_ones()
  min(errors, count - errors) > max_marker_errors
}

fn marker_polarity(word: u32, max_errors: Int) -> Polarity? {
  claim if max_errors == 0 {
    (result == :upright) == (word == 0x1acf_fc1d) and (result == :inverted) == (word == 0xe530_03e2)
  }

  errors = (word ^ marker).count_ones()

  // A hunt asks at every bit, so the usual answer takes just one branch.
  if min(errors, marker_bits - errors) > max_errors { return none }
  if errors <= max_errors { :upright } else { :inverted }
}
