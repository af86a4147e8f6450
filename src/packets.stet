// Cuts frames' data into CCSDS space packets. A packet may span many frames of one channel.
import ./frame { Channel, Count, Frame }

const header_size = 6

// An application process id, which says what a packet is for. 2047 is kept for filler.
pub type Apid = Int where 0 <= it < 0x7ff

// The start of a packet, and the count of the only frame that may continue it.
type Fragment { bytes: List<u8>, next_count: Count }

pub type Extractor { fragments: Map<Channel, Fragment> = Map() }

pub fn Extractor.new() -> Extractor { Extractor {} }

// Returns the packets that end in this frame. `follows_gap` says that something may have been lost
// just before it.
pub fn Extractor.extract(edit self, frame: Frame, follows_gap: Bool) -> List<List<u8>> {
  // Each packet, and the fragment that's kept, is an unbroken stretch of this frame's data and of
  // the fragment that the frame directly continues.
  spec unbroken = (old self).continued_by(frame, follows_gap) + frame.data
  claim every packet in result { is_stretch_of(packet, unbroken) }
  claim @fragments.get(frame.channel) is some(kept)
    and unbroken.ends_with(kept.bytes)
    and kept.next_count == (frame.count + 1) % (1 << 24)

  // No whole packet is held back, and each starts where the pointer or the one before it says.
  claim @fragments.get(frame.channel) is some(kept)
    and is_right_cut((old self).continued_by(frame, follows_gap), frame, result, kept.bytes)

  // Another channel's fragment is left alone, unless there was a gap, which no fragment outlasts.
  claim every other: Channel {
    if other != frame.channel {
      @fragments.get(other) == if follows_gap { none } else { (old @fragments).get(other) }
    }
  }

  // Nobody knows the channels of the frames in a gap. Their counts would nearly always show what's
  // missing, but counts wrap, and a recorder may start them again.
  if follows_gap { @fragments.clear() }

  var carried = List<u8>()
  if @fragments.swap_remove(frame.channel) is some(fragment)
      and fragment.next_count == frame.count {
    carried = fragment.bytes
  }

  packets = cut(edit carried, frame)
  @fragments[frame.channel] = Fragment { bytes: carried, next_count: frame.next_count() }
  packets
}

// The fragment that was left by the frame just before this one, if nothing is missing in between.
spec fn Extractor.continued_by(self, frame: Frame, follows_gap: Bool) -> [u8] {
  fragment = @fragments.get(frame.channel) else return []
  if fragment.next_count == frame.count and not follows_gap { fragment.bytes } else { [] }
}

spec fn is_stretch_of(part: [u8], whole: [u8]) -> Bool {
  any at in 0..=whole.size { appears_at(whole, part, at) }
}

// Whether `packets` are just those that end in `frame`, and `kept` is the start of the next.
// `earlier` is the fragment that the frame continues. Only one answer fits, since a packet gives
// its own size.
spec fn is_right_cut(earlier: [u8], frame: Frame, packets: [List<u8>], kept: [u8]) -> Bool {
  // The data before the pointer is of use only as the exact rest of a packet.
  joined = if earlier.is_empty() {
    []
  } else {
    earlier + frame.data[..frame.pointer else frame.data.size]
  }

  ended = if is_packet(joined) { joined } else { [] }

  packets.all(packet => is_packet(packet))
    and is_unfinished(kept)
    and if frame.pointer is some(start) {
      end_to_end(packets) + kept == ended + frame.data[start..]
    } else {
      end_to_end(packets) == ended and kept == if is_unfinished(joined) { joined } else { [] }
    }
}

spec fn end_to_end(packets: [List<u8>]) -> [u8] { packets.flat_map(packet => packet) }

spec fn is_packet(bytes: [u8]) -> Bool {
  bytes.size >= 6 and bytes.size == 7 + 256 * bytes[4] + bytes[5]
}

spec fn is_unfinished(bytes: [u8]) -> Bool {
  bytes.size < 6 or bytes.size < 7 + 256 * bytes[4] + bytes[5]
}

// Returns the packets that end in `frame`. `carried` is the start of the packet that's unfinished
// before the frame, and then of the one that's unfinished after it.
fn cut(edit carried: List<u8>, frame: Frame) -> List<List<u8>> {
  spec unbroken = old carried + frame.data
  claim every packet in result { is_stretch_of(packet, unbroken) }
  claim unbroken.ends_with(carried)
  claim is_right_cut(old carried, frame, result, carried)

  var packets = List<List<u8>>()
  first_start = frame.pointer else frame.data.size

  // With nothing carried, the data before the pointer is the rest of a packet that's lost.
  if not carried.is_empty() {
    carried.extend(frame.data[..first_start])
    size = whole_packet_size(carried)

    // If a packet's length disagrees with the pointer, the pointer wins and the packet is dropped.
    if size == carried.size { packets.push(replace(edit carried, [])) }
    if size is not none { carried.clear() }
  }

  if frame.pointer is none { return packets }

  spec ended = end_to_end(packets)
  var at: Int = first_start
  while whole_packet_size(frame.data[at..]) is some(size) {
    invariant end_to_end(packets) == ended + frame.data[first_start..at]

    prove appears_at(unbroken, frame.data[at..at + size], (old carried).size + at)
    packets.push(frame.data[at..at + size])
    at += size
  }

  carried = copy frame.data[at..]
  packets
}

// The size of the packet that `bytes` starts with, or none if some of it has yet to come.
fn whole_packet_size(bytes: [u8]) -> Size? {
  claim if result is some(size) {
    size <= bytes.size and is_packet(bytes[..size])
  } else {
    is_unfinished(bytes)
  }

  size = header_size + Int(try bytes.be16(4)) + 1
  if size <= bytes.size { size } else { none }
}

// What follows the packet's header, or none if the packet is for another application.
pub fn payload_for(packet: [u8], apid: Apid) -> [u8]? {
  require packet.size >= header_size
  claim (result is not none) == (256 * (packet[0] % 8) + packet[1] == apid)
  claim if result is some(payload) { payload == packet[6..] }

  if (packet.load_be16(0) & 0x7ff) == apid { packet[header_size..] } else { none }
}
