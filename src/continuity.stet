// Counts the breaks in the channels' frame counts, which are all that shows of a frame that was cut
// out of the stream cleanly.
import ./frame { Channel, Count, Frame, idle_channel }

pub type Continuity {
  next_counts: Map<Channel, Count> = Map(),
  pub readonly breaks: Int = 0,
  pub readonly frames: ProofOnly<List<Frame>> = proof_only([]),  // every one that has been added
}
  claim @breaks == breaks_in(@frames)
  claim every channel: Channel {
    if channel != 63 { @next_counts.get(channel) == count_due(@frames, channel) }
  }

pub fn Continuity.new() -> Continuity {
  claim result.frames.is_empty()

  Continuity {}
}

// Takes the playback's next good frame.
pub fn Continuity.add(edit self, frame: Frame) {
  claim @frames == old @frames + [frame]

  @frames = proof_only(@frames + [frame])
  if frame.channel == idle_channel { return }
  if @next_counts.get(frame.channel) is some(due) and frame.count != due { @breaks += 1 }
  @next_counts[frame.channel] = frame.next_count()
}

// The count that follows on from the channel's last frame, if it has had one.
spec fn count_due(frames: [Frame], channel: Int) -> Int? {
  last = try frames.last()
  if last.channel != channel { return count_due(frames[..frames.size - 1], channel) }
  if last.count == 16_777_215 { 0 } else { last.count + 1 }
}

// How many of a playback's good frames are breaks, as README.md defines them.
pub spec fn breaks_in(frames: [Frame]) -> Int {
  claim result >= 0

  last = frames.last() else return 0
  earlier = frames[..frames.size - 1]
  is_break =
    last.channel != 63 and count_due(earlier, last.channel) is some(due) and last.count != due
  breaks_in(earlier) + Int(is_break)
}

// The harm that must never happen: with no break reported, no frame is missing between any two of a
// channel's, however far apart they are.
pub proof fn no_loss_is_silent(frames: [Frame], first: Int, second: Int) {
  require breaks_in(frames) == 0, 0 <= first < second < frames.size
  require frames[first].channel == frames[second].channel, frames[first].channel != 63

  spec steps = frames[first..second].count(each => each.channel == frames[first].channel)
  claim frames[second].count == (frames[first].count + steps) % (1 << 24)

  if second < frames.size - 1 {
    no_loss_is_silent(frames[..frames.size - 1], first, second)
  } else {
    counts_run_on(frames[..second], first)
  }
}

proof fn counts_run_on(frames: [Frame], first: Int) {
  require breaks_in(frames) == 0, 0 <= first < frames.size, frames[first].channel != 63

  spec channel = frames[first].channel
  spec steps = frames[first..].count(each => each.channel == channel)
  claim count_due(frames, channel) is some(due) and due == (frames[first].count + steps) % (1 << 24)

  if first < frames.size - 1 { counts_run_on(frames[..frames.size - 1], first) }
}
