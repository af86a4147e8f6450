// Counts the breaks in the channels' frame counts, which are all that shows of a frame that was cut
// out of the stream cleanly.
import ./frame { Channel, Count, Frame, idle_channel }

pub type Continuity { next_counts: Map<Channel, Count> = Map(), pub readonly breaks: Int = 0 }

pub fn Continuity.new() -> Continuity { Continuity {} }

// Takes the playback's next good frame.
pub fn Continuity.add(edit self, frame: Frame) {
  if frame.channel == idle_channel { return }
  if @next_counts.get(frame.channel) is some(due) and frame.count != due { @breaks += 1 }
  @next_counts[frame.channel] = frame.next_count()
}
