// Cuts frames' data into CCSDS space packets. A packet may span many frames of one channel.
import ./frame { Channel, Count, Frame }

const header_size = 6

// An application process id, which says what a packet is for. 2047 is kept for filler.
pub type Apid = Int where 0 <= it < 0x7ff

// The start of a packet, and the count of the only frame that may continue it.
type Fragment { bytes: List<u8>, next_count: Count }

pub type Extractor { fragments: Map<Channel, Fragment> = Map() }

pub fn Extractor.new() -> Extractor { Extractor {} }

// Returns the packets that end in this frame. `follows_gap` says that something may have been lost
// just before it.
pub fn Extractor.extract(edit self, frame: Frame, follows_gap: Bool) -> List<List<u8>> {
  // Each packet, and the fragment that's kept, is an unbroken stretch of this frame's data and of
  // the fragment that the frame directly continues.
  spec unbroken = (old self).continued_by(frame, follows_gap) + frame.data
  claim every packet in result { is_stretch_of(packet, unbroken) }
  claim @fragments.get(frame.channel) is some(kept)
    and unbroken.ends_with(kept.bytes)
    and kept.next_count == (frame.count + 1) % (1 << 24)

  // Another channel's fragment is left alone, unless there was a gap, which no fragment outlasts.
  claim every other: Channel {
    if other != frame.channel {
      @fragments.get(other) == if follows_gap { none } else { (old @fragments).get(other) }
    }
  }

  // Nobody knows the channels of the frames in a gap. Their counts would nearly always show what's
  // missing, but counts wrap, and a recorder may start them again.
  if follows_gap { @fragments.clear() }

  var carried = List<u8>()
  if @fragments.swap_remove(frame.channel) is some(fragment)
      and fragment.next_count == frame.count {
    carried = fragment.bytes
  }

  packets = cut(edit carried, frame)
  @fragments[frame.channel] = Fragment { bytes: carried, next_count: frame.next_count() }
  packets
}

// The fragment that was left by the frame just before this one, if nothing is missing in between.
spec fn Extractor.continued_by(self, frame: Frame, follows_gap: Bool) -> [u8] {
  fragment = @fragments.get(frame.channel) else return []
  if fragment.next_count == frame.count and not follows_gap { fragment.bytes } else { [] }
}

spec fn is_stretch_of(part: [u8], whole: [u8]) -> Bool {
  any at in 0..=whole.size { appears_at(whole, part, at) }
}

// Returns the packets that end in `frame`. `carried` is the start of the packet that's unfinished
// before the frame, and then of the one that's unfinished after it.
fn cut(edit carried: List<u8>, frame: Frame) -> List<List<u8>> {
  spec unbroken = old carried + frame.data
  claim every packet in result { is_stretch_of(packet, unbroken) }
  claim unbroken.ends_with(carried)

  var packets = List<List<u8>>()
  first_start = frame.pointer else frame.data.size

  // With nothing carried, the data before the pointer is the rest of a packet that's lost.
  if not carried.is_empty() {
    carried.extend(frame.data[..first_start])
    size = whole_packet_size(carried)

    // If a packet's length disagrees with the pointer, the pointer wins and the packet is dropped.
    if size == carried.size { packets.push(replace(edit carried, [])) }
    if size is not none { carried.clear() }
  }

  if frame.pointer is none { return packets }

  var at: Int = first_start
  while whole_packet_size(frame.data[at..]) is some(size) {
    prove appears_at(unbroken, frame.data[at..at + size], (old carried).size + at)
    packets.push(frame.data[at..at + size])
    at += size
  }

  carried = copy frame.data[at..]
  packets
}

// The size of the packet that `bytes` starts with, or none if some of it has yet to come.
fn whole_packet_size(bytes: [u8]) -> Size? {
  size = header_size + Int(try bytes.be16(4)) + 1
  if size <= bytes.size { size } else { none }
}

// What follows the packet's header, or none if the packet is for another application.
pub fn payload_for(packet: [u8], apid: Apid) -> [u8]? {
  require packet.size >= header_size

  if (packet.load_be16(0) & 0x7ff) == apid { packet[header_size..] } else { none }
}
