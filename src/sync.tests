import ./recorder { invert, to_bits, to_bytes }

const frame_size = 40
const period = 32 + 8 * frame_size

fn numbered_stream(count: Size, data: [u8] = "thirty bytes of ordinary data.") -> List<Bool> {
  recorder.stream(List.filled_by(count, i => recorder.frame(1, i, 0, data)))
}

fn Synchronizer.push_all(edit self, bits: [Bool]) -> List<Found> {
  var frames = List<Found>()
  for byte in to_bytes(bits) { frames.append(@push(byte)) }
  frames
}

fn find(bits: [Bool], layout: Layout = Layout { frame_size }) -> (List<Found>, Tally) {
  var synchronizer = Synchronizer(layout)
  var frames = synchronizer.push_all(bits)
  frames.append(synchronizer.finish())
  (frames, synchronizer.tally)
}

fn numbers_found(bits: [Bool], layout: Layout = Layout { frame_size }) -> List<Int> {
  find(bits, layout).0.map(found => Int(found.frame.count))
}

test "finds every frame, from any bit and in either polarity" {
  lead = each(0..17)
  var bits = List.filled(lead, true) + numbered_stream(3)
  if each(false, true) { invert(edit bits) }
  (frames, tally) = find(bits)
  expect frames.map(found => found.position) == [lead, lead + period, lead + 2 * period]
  expect frames.map(found => found.follows_gap) == [true, false, false]
  expect tally == Tally { frames: 3, alignments: 1 }
}

test "a slip costs only the frame that it's in, even next to the stream's end" {
  bits = numbered_stream(6)
  hit = each(0..6)
  at = hit * period + 100
  size = each(1, 3, 8, 200)
  slipped = bits[..at] + bits[at + each(-min(size, 60), size)..]
  expect numbers_found(slipped) == [0, 1, 2, 3, 4, 5].filter(n => n != hit)
}

test "an inversion costs only the frame that it's in, and keeps the alignment" {
  var bits = numbered_stream(5)
  invert(edit bits[2 * period + 100..])
  (frames, tally) = find(bits)
  expect numbers_found(bits) == [0, 1, 3, 4]
  expect frames.map(found => found.follows_gap) == [true, false, true, false]
  expect tally == Tally { frames: 4, damaged: 1, alignments: 1 }
}

test "a hunt needs an exact marker, but a good frame that's due needs none" {
  var bits = numbered_stream(4)
  errors = each(1, 3, 4, 16)
  invert(edit bits[..errors])
  invert(edit bits[2 * period..2 * period + errors])
  expect numbers_found(bits) == [1, 2, 3]
}

test "a marker with up to three wrong bits still shows that the stream has inverted" {
  var bits = numbered_stream(4)
  errors = each(0..6)
  invert(edit bits[2 * period + errors..])
  expect numbers_found(bits).has(2) == (errors <= 3)
}

test "an alignment outlasts fewer bad frames than it has had good ones, and at most three" {
  good = each(1..7)
  bad = each(1..6)
  var bits = numbered_stream(good + bad + 1)

  // The fade takes the last frame's marker too, so only an alignment can find that frame.
  bits[good * period..(good + bad) * period + 32].fill(false)
  expect numbers_found(bits).has(good + bad) == (bad < min(good, 4))
}

test "markers in the data neither start an alignment nor hold a wrong one" {
  bits = numbered_stream(12, recorder.marker.repeat(8)[..30])
  expect find(bits).1 == Tally { frames: 12, alignments: 1 }
  expect find(bits[8..]).1 == Tally { frames: 11, alignments: 1 }

  // After this slip, the data has a marker wherever the old alignment expects one.
  at = 4 * period + 100
  expect numbers_found(bits[..at] + bits[at + 128..]) == [0, 1, 2, 3, 5, 6, 7, 8, 9, 10, 11]
}

// Four frames, with a decoy that starts in frame 2's data and ends in frame 3's. The decoy has an
// exact marker, and passes the check as frame 99.
fn stream_with_decoy() -> List<Bool> {
  header = recorder.frame(1, 99, 0, [])[..8]
  third = recorder.frame(1, 2, 0, concat(["x".repeat(18), recorder.marker, header]))
  fourth_start = recorder.frame(1, 3, 0, "y".repeat(30))[..24]
  decoy = recorder.with_check(concat([third[30..], recorder.marker, fourth_start]))
  fourth = recorder.frame(1, 3, 0, concat(["y".repeat(16), decoy[38..], "y".repeat(12)]))
  numbered_stream(2) + recorder.stream([third, fourth])
}

test "a healthy alignment ignores even a marker that has a good frame behind it" {
  var bits = stream_with_decoy()
  expect numbers_found(bits) == [0, 1, 2, 3]
  expect numbers_found(bits[..bits.size - 8]) == [0, 1, 2]

  // A hunt is fooled, which shows that the decoy works, but it still finds the real frame.
  expect numbers_found(bits[2 * period + 8..]) == [99, 3]

  // A wrong bit in the frame around the decoy doesn't start a hunt.
  invert(edit bits[2 * period + 100..2 * period + 101])
  expect numbers_found(bits) == [0, 1, 3]
}

test "a playback that ends before the marker that's due doesn't start a hunt" {
  var bits = stream_with_decoy()
  invert(edit bits[bits.size - 1..])  // This spoils the last frame, and not the decoy.

  // It may end partway through the next marker, or in the bits that fill its last byte.
  tail = each(to_bits(recorder.marker)[..each(0..32)], List.filled(7, each(false, true)))
  bits = List.filled((-tail.size).floor_mod(8), true) + bits + tail
  if each(false, true) { invert(edit bits) }
  (frames, tally) = find(bits)
  expect frames.map(found => found.frame.count) == [0, 1, 2]
  expect tally == Tally { frames: 3, damaged: 1, alignments: 1 }
}

test "the frame that's due is damaged if 32 bits of it came, whatever they are, unless hunting" {
  // A bad frame leaves the alignment locked if it has a marker, and coasting if not. Two lose it.
  bad = each(0..3)
  var bits = numbered_stream(2 + bad + 1)
  for i in 2..2 + bad { invert(edit bits[i * period..][each(16, 32)..100]) }
  if each(false, true) { bits[(2 + bad) * period..].fill(true) }
  tail = each(0, 1, 31, 32, 33, period - 1)
  lead = List.filled((-tail).floor_mod(8), true)
  expect find(lead + bits[..(2 + bad) * period + tail]).1
    == Tally { frames: 2, damaged: bad + Int(bad < 2 and tail >= 32), alignments: 1 }
}

test "the frame that's due after a last hunt isn't counted too" {
  bits = numbered_stream(5)

  // One is the short frame, and the other was due after it. The marker at the end adds none.
  expect find(bits[..3 * period - 64] + bits[3 * period..4 * period + 32]).1
    == Tally { frames: 3, damaged: 2, alignments: 2 }
}

test "the last frame is found however little is left of the one before it" {
  bits = numbered_stream(5)
  expect numbers_found(bits[..3 * period + each(0..period - 8)] + bits[4 * period..])
    == [0, 1, 2, 4]
}

test "a hunt can go back even when old bits are about to be dropped" {
  // The window first drops bits after 16 KiB, which is inside frame 372.
  bits = numbered_stream(380)
  hit = each(369..376)
  at = hit * period + 100
  expect numbers_found(bits[..at] + bits[at + 60..])
    == List.filled_by(380, i => i).filter(n => n != hit)
}

test "a spoiled marker is read in the polarity of the one before it" {
  var bits = numbered_stream(5)
  (inverted_from, spoiled) = each((0, 1), (2, 3))
  invert(edit bits[inverted_from * period..])
  invert(edit bits[spoiled * period..spoiled * period + 16])
  expect numbers_found(bits) == [0, 1, 2, 3, 4]
}

test "a long stream isn't kept, whether or not it has frames" {
  var synchronizer = Synchronizer(Layout { frame_size })
  _ = synchronizer.push_all(each(numbered_stream(1000), to_bits("noise".repeat(9000))))
  expect synchronizer.window.end() - synchronizer.window.start < 8 * 17_000
}

const coded = Layout { frame_size, depth: 2 }
const coded_period = period + 8 * 64

fn blocks_for(layout: Layout, count: Size) -> List<Bool> {
  recorder.stream(List.filled_by(count, i => {
    bytes = recorder.frame(1, i, 0, recorder.marker.repeat(8)[..30])
    recorder.block(bytes, layout.depth else 0, layout.is_randomized)
  }))
}

test "a hunt accepts three wrong bits in a marker just when there are check bytes" {
  layout = Layout { frame_size, depth: each(none, some(2)), is_randomized: each(false, true) }
  errors = each(0..6)
  var bits = [true] + blocks_for(layout, 3)
  invert(edit bits[1..1 + errors])
  if each(false, true) { invert(edit bits) }
  is_accepted = errors <= if layout.depth is none { 0 } else { 3 }
  expect numbers_found(bits, layout) == if is_accepted { [0, 1, 2][..] } else { [1, 2][..] }
}

test "nothing is decided until the last check byte has come" {
  bits = blocks_for(coded, 2)
  expect find(bits[..coded_period - 8], coded).1 == Tally {}
  var synchronizer = Synchronizer(coded)
  _ = synchronizer.push_all(bits[..2 * coded_period - 8])
  expect synchronizer.tally == Tally { frames: 1, alignments: 1 }
  expect synchronizer.finish().is_empty()
  expect synchronizer.tally == Tally { frames: 1, damaged: 1, alignments: 1 }
  expect find(bits, coded).0.map(found => found.follows_gap) == [true, false]
}

test "repaired frames earn confidence" {
  good = each(1..6)
  bad = each(1..5)
  var bits = blocks_for(coded, good + bad + 1)
  for i in 0..good { invert(edit bits[i * coded_period + 32..][..100]) }
  bits[good * coded_period..(good + bad) * coded_period + 32].fill(true)
  expect numbers_found(bits, coded).has(good + bad) == (bad < min(good, 4))
}

test "a slip that's repaired costs no frame, but leaves a gap" {
  bits = blocks_for(coded, 4)
  hit = each(0..3)
  at = (hit + 1) * coded_period - 100
  (frames, tally) = find(bits[..at] + bits[at + each(-64, -3, 3, 64)..], coded)
  expect frames.map(found => found.frame.count) == [0, 1, 2, 3]
  expect frames[hit + 1].follows_gap and tally.alignments == 2
}

test "a block that slips back to where it's due, early enough, is repaired" {
  var bits = blocks_for(coded, 5)
  bits.insert(3 * coded_period + 171, true)
  _ = bits.remove(2 * coded_period + 400)
  expect numbers_found(bits, coded) == [0, 1, 3, 4]
}

// A full codeword that's rotated or inverted is another codeword, so only the frame's checks
// object.
test "a block that's read whole bytes out of place, or upside down, is bad" {
  layout = Layout { frame_size: 223, depth: 1, is_randomized: each(false, true) }
  var blocks = List.filled_by(4, i => {
    recorder.block(recorder.frame(1, i, 0, "x".repeat(213)), 1, layout.is_randomized)
  })

  blocks[2] = each(copy blocks[2][3..], [0, 0, 0] + blocks[2], blocks[2].map(byte => ~byte))
  expect numbers_found(recorder.stream(blocks), layout) == [0, 1, 3]
}
