// The terms in the synchronizer's claims. They speak of the caller's whole stream, and take their
// numbers from README.md and not from the code's constants.
part of sync

import cursor/bits { number_at }

// All that has been pushed.
pub spec fn Synchronizer.stream(self) -> [u8] { @window.stream }

// The bits from one marker to the next.
spec fn period_of(layout: Layout) -> Int { 32 + 8 * layout.block_size() }

// The polarity of the marker at `position`, if at most `max_errors` of its bits are wrong.
spec fn Synchronizer.marker_in_stream(self, position: Int, max_errors: Int) -> Polarity? {
  errors = wrong_bits(@window.stream, position, 32)
  if errors <= max_errors { :upright } else if errors >= 32 - max_errors { :inverted } else { none }
}

// Whether as much as has arrived at `position` could be a marker.
spec fn Synchronizer.may_have_marker(self, position: Int) -> Bool {
  count = (8 * @window.stream.size - position).clamp(0, 32)
  errors = wrong_bits(@window.stream, position, count)
  errors <= 3 or errors >= count - 3
}

// How many of the `count` bits at `position` differ from an upright marker's.
spec fn wrong_bits(stream: [u8], position: Int, count: Int) -> Int {
  require 0 <= count <= 32

  (u64.wrap(number_at(stream, position, count)) ^ (u64(0x1acf_fc1d) >> (32 - count))).count_ones()
}

// The frame behind the marker's place at `position`, if it's good.
spec fn Synchronizer.frame_in_stream(self, position: Int, polarity: Polarity) -> Reading? {
  block.read(
    window.bytes_in(@window.stream, position + 32, @layout.block_size(), polarity),
    @layout,
  )
}

spec fn Found.reading(self) -> Reading { Reading { frame: @frame, corrected: @corrected } }

spec fn Synchronizer.is_in_stream(self, found: Found) -> Bool {
  any polarity: Polarity {
    @frame_in_stream(found.position, polarity) == found.reading()
  }
}

// Whether a marker is at `position`, upright or inverted, with a good frame behind it. Without
// check bytes, the marker has to be exact.
spec fn Synchronizer.has_intact_frame(self, position: Int) -> Bool {
  if @layout.depth is not none {
    polarity = @marker_in_stream(position, 3) else return false
    return @frame_in_stream(position, polarity) is not none
  }

  word = number_at(@window.stream, position, 32)
  (word == 0x1acf_fc1d and @frame_in_stream(position, :upright) is not none)
    or (word == 0xe530_03e2 and @frame_in_stream(position, :inverted) is not none)
}

// Whether `position` is a whole number of frames after `end`, and at most `max_between` of them.
spec fn Synchronizer.is_in_step(self, end: Int, position: Int, max_between: Int) -> Bool {
  any between in 0..4 {
    between <= max_between and position == end + between * period_of(@layout)
  }
}

// Nothing is left to decide until more of the stream arrives.
pub spec fn Synchronizer.is_caught_up(self) -> Bool {
  next = if @state is :locked(alignment) { alignment.due } else { @hunt_from }
  8 * @window.stream.size < next + period_of(@layout)
}

// What comes of a healthy alignment. `frames` were found, and `after` is what's left. All of it is
// decided by the marker and the frame that are due, so a marker anywhere else has no effect.
spec fn is_alignment_honored(healthy: Alignment, frames: [Found], after: Synchronizer) -> Bool {
  Alignment { due, confidence, .. } = healthy
  end = due + period_of(after.layout)
  polarity = after.marker_in_stream(due, 3) else healthy.polarity
  if 8 * after.window.stream.size < end {
    frames.is_empty() and after.state == :locked(healthy)
  } else if after.ends_health(healthy) {
    has_hunted(frames, after)
  } else if after.frame_in_stream(due, polarity) is some(good) {
    // A good frame is kept even if its marker is spoiled.
    frames is [found]
      and found.reading() == good
      and found.position == due
      and after.is_locked_on(end, polarity, min(confidence + 1, 4))
  } else {
    frames.is_empty() and after.is_locked_on(end, polarity, confidence - 1)
  }
}

// Whether the frame that's due is bad, and either has no marker or takes the last point.
spec fn Synchronizer.ends_health(self, healthy: Alignment) -> Bool {
  seen = @marker_in_stream(healthy.due, 3)
  @frame_in_stream(healthy.due, seen else healthy.polarity) is none
    and (seen is none or healthy.confidence == 1)
}

// Whether the block after the one that's due has arrived too.
spec fn Synchronizer.has_backlog(self, healthy: Alignment) -> Bool {
  8 * @window.stream.size >= healthy.due + 2 * period_of(@layout)
}

// What one step found, in the form that the terms for many steps take.
spec fn listed(step: Found?) -> [Found] {
  if step is some(found) { [found] } else { [] }
}

// A hunt has either found a frame, or is still going on.
spec fn has_hunted(frames: [Found], after: Synchronizer) -> Bool {
  not frames.is_empty() or after.is_only_hunting()
}

// No alignment is healthy, and no frame that's due has arrived.
spec fn Synchronizer.is_only_hunting(self) -> Bool {
  match @state {
    :hunting => true
    :coasting(weak) => 8 * @window.stream.size < weak.due + period_of(@layout)
    :locked(_) => false
  }
}

spec fn Synchronizer.is_locked_on(self, due: Int, polarity: Polarity, confidence: Int) -> Bool {
  @state is :locked(now)
    and now.due == due
    and now.polarity == polarity
    and now.confidence == confidence
}

// Each of `frames` follows a gap unless it starts just where the frame before it ended, even if an
// earlier call found that one.
spec fn are_gaps_marked(before: Synchronizer, frames: [Found], after: Synchronizer) -> Bool {
  period = period_of(before.layout)
  after.layout == before.layout
    and every i, found in frames {
      found.follows_gap
        == if i == 0 {
          before.last_frame_end != found.position
        } else {
          frames[i - 1].position + period != found.position
        }
    }
    and if frames.last() is some(last) {
      after.last_frame_end is some(end) and end == last.position + period
    } else {
      after.last_frame_end == before.last_frame_end
    }
}

// No damaged frame is forgotten, and the last good frame is no earlier than it was.
spec fn has_advanced(before: Synchronizer, after: Synchronizer) -> Bool {
  after.tally.damaged >= before.tally.damaged
    and if before.last_frame_end is some(earlier) {
      after.last_frame_end is some(end) and end >= earlier
    }
}

// Whether fewer than 32 bits come after the last good frame, once `frames` have been found too.
pub spec fn Synchronizer.ends_with_good_frame(self, frames: [Found]) -> Bool {
  if frames.last() is some(last) {
    8 * @window.stream.size < last.position + period_of(@layout) + 32
  } else {
    @last_frame_end is some(end) and 8 * @window.stream.size < end + 32
  }
}

// One step takes the hunt past a position only if no intact frame is there, or to just after the
// start of the frame that it found. Only a healthy alignment may skip ahead to that frame.
spec fn is_hunt_moved_rightly(before: Synchronizer, step: Found?, after: Synchronizer) -> Bool {
  if step is some(found) {
    is_due = before.state is :locked(_)
      and before.last_frame_end is some(end)
      and before.is_in_step(end, found.position, 3)
    after.hunt_from == found.position + 1 and (found.position == before.hunt_from or is_due)
  } else {
    after.hunt_from == before.hunt_from
      or after.hunt_from == before.hunt_from + 1 and not after.has_intact_frame(before.hunt_from)
  }
}

// An intact frame is left out of `frames` only if a hunt can still reach it, or if it lies between
// two good frames that are in step, where rule 1 says that it's data.
spec fn is_none_overlooked(before: Synchronizer, frames: [Found], after: Synchronizer) -> Bool {
  every i, found in frames {
    is_due = if i == 0 {
      before.last_frame_end is some(end) and before.is_in_step(end, found.position, 3)
    } else {
      before.is_in_step(frames[i - 1].position + period_of(before.layout), found.position, 3)
    }

    is_due or after.is_barren(before.searched_to(frames[..i]), found.position)
  }
    and after.hunt_from >= before.searched_to(frames)
    and after.is_barren(before.searched_to(frames), after.hunt_from)
}

// Where a hunt would go on from, just after these frames were found.
spec fn Synchronizer.searched_to(self, frames: [Found]) -> Int {
  if frames.last() is some(last) { last.position + 1 } else { @hunt_from }
}

spec fn Synchronizer.is_barren(self, from: Int, to: Int) -> Bool {
  every position in from..to { not @has_intact_frame(position) }
}
