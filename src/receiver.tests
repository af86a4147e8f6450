// The noisy playbacks here come from fixed seeds. One damaged frame in 65,536 passes its CRC-16, so
// exact answers can't be expected of every seed.
import random { Rng }
import ./recorder { file_packets, frames_of, invert, to_bits, to_bytes }

const settings = Settings { layout: Layout { frame_size: 64 }, apid: 100, quota: 1 << 20 }
const frame_room = 54

const layouts: List<Layout> = [
  Layout { frame_size: 64 },
  Layout { frame_size: 64, is_randomized: true },
  Layout { frame_size: 64, depth: 1 },
  Layout { frame_size: 64, depth: 2, is_randomized: true },
]

fn blocks_of(sent: [List<u8>], layout: Layout) -> List<List<u8>> {
  frames_of(sent, 64).map(bytes => recorder.block(bytes, layout.depth else 0, layout.is_randomized))
}

fn clean_playback(sent: [List<u8>], layout: Layout = settings.layout) -> List<u8> {
  to_bytes(recorder.stream(blocks_of(sent, layout)))
}

type Fault = flip | drop_bits | add_bits | inversion | fade | lost_frame

// Damages about one frame in six. Returns the playback, and whether each frame was damaged. Where
// there are check bytes, nearly every block also has wrong bytes that they can repair.
fn noisy_playback(sent: [List<u8>], layout: Layout, edit rng: Rng) -> (List<u8>, List<Bool>) {
  var playback = copy to_bits(rng.bytes(100))[rng.below(800)..], is_damaged = List<Bool>()
  var is_inverted = rng.chance(0.5), blocks = blocks_of(sent, layout)
  for edit bytes in blocks {
    if layout.depth is not none {
      for _ in 0..rng.below(16) { bytes[rng.below(bytes.size)] = u8(rng.below(256)) }
    }

    var bits = recorder.stream([bytes])
    if is_inverted { invert(edit bits) }
    fault = if rng.below(6) == 0 { rng.choice(Fault.all) } else { none }

    // Check bytes could repair a slip that's nearer to either end of its block.
    at = 32 + if layout.depth is none { rng.below(400) } else { 320 + rng.below(80) }
    match fault {
      some(:flip) => invert(edit bits[at..at + 1])
      some(:drop_bits) => bits.remove_range(at, at + 1 + rng.below(9))
      some(:add_bits) => bits = bits[..at] + List.filled(1 + rng.below(9), true) + bits[at..]
      some(:inversion) => {
        invert(edit bits[at..])
        is_inverted = not is_inverted
      }
      some(:fade) => {
        bits = copy to_bits(rng.bytes(500))[rng.below(4000)..]
        is_inverted = rng.chance(0.5)
      }
      some(:lost_frame) => bits.clear()
      none => {}
    }

    playback.append(bits)
    is_damaged.push(fault is not none and (fault != :flip or layout.depth is none))
  }

  (to_bytes(playback), is_damaged)
}

// Random bytes, with a few markers among them.
fn random_file(edit rng: Rng) -> List<u8> {
  var contents = List<u8>()
  for _ in 0..=rng.below(4) { contents.append(rng.bytes(rng.below(150)) + recorder.marker) }
  contents
}

fn packets_of_all(originals: [List<u8>]) -> List<List<u8>> {
  List
    .filled_by(originals.size, id => file_packets(id, originals[id], 0, originals[id].size))
    .flatten()
}

// The file and the offset of each byte whose packet touches a damaged frame. It leaves out a file
// that lost all of its packets, since the receiver can't know of it.
fn lost_bytes(sent: [List<u8>], is_damaged: [Bool]) -> List<(Int, Int)> {
  var lost = List<(Int, Int)>(), seen = Set<Int>(), at = 0
  for packet in sent {
    (id, offset) = (Int(packet.load_be32(6)), Int(packet.load_be32(18)))
    if is_damaged[at / frame_room..=(at + packet.size - 1) / frame_room].has(true) {
      for i in 0..packet.size - 22 { lost.push((id, offset + i)) }
    } else {
      seen.add(id)
    }

    at += packet.size
  }

  lost.filter(((id, _)) => seen.has(id))
}

test "exactly the damaged packets are asked for, and their replay finishes the files" {
  layout = layouts[each(0..layouts.size)]
  var rng = random.new(each(0..300))
  originals = List.filled_by(6, _ => random_file(edit rng))
  sent = packets_of_all(originals)
  (playback, is_damaged) = noisy_playback(sent, layout, edit rng)
  var receiver = Receiver(Settings { ..settings, layout })
  _ = receiver.feed(playback)
  first = receiver.end_playback()

  var asked = List<(Int, Int)>(), resent = List<List<u8>>()
  for replay in first.replays {
    id = Int(replay.label.id)
    for range in replay.ranges {
      for offset in range.start..range.end { asked.push((id, offset)) }
      resent.append(file_packets(id, originals[id], range.start, range.end))
    }
  }

  expect first.counts.frames == is_damaged.count(is_hit => not is_hit)
  expect asked == lost_bytes(sent, is_damaged)

  // Each run of good frames but the first starts with a break.
  runs = is_damaged.chunks_by(is_hit => is_hit).count(run => not run[0])
  expect first.counts.breaks == runs - 1

  _ = receiver.feed(clean_playback(resent, layout))
  second = receiver.end_playback()
  expect second.replays.is_empty()
  expect second.files.map(file => file.label) == first.replays.map(replay => replay.label)
  for file in first.files + second.files { expect file.contents == originals[file.label.id] }
}

test "the report is the same however the playback is divided" {
  layout = layouts[each(0..layouts.size)]
  var rng = random.new(each(0..50))
  (playback, _) =
    noisy_playback(packets_of_all(List.filled_by(6, _ => random_file(edit rng))), layout, edit rng)
  var whole = Receiver(Settings { ..settings, layout })
  var divided = Receiver(Settings { ..settings, layout })
  _ = whole.feed(playback)
  for part in playback.chunks(each(1, 7, 68, 500)) { _ = divided.feed(part) }
  expect divided.end_playback() == whole.end_playback()
}

test "a packet isn't joined across the end of a playback" {
  playback = clean_playback(file_packets(1, "x".repeat(50), 0, 50))
  var receiver = Receiver(settings)
  for one_frame in playback.chunks(68) {
    _ = receiver.feed(one_frame)
    report = receiver.end_playback()
    expect report.counts == Counts { frames: 1, alignments: 1 }
  }
}

test "a last frame that a slip brought in early still finishes its file" {
  // The third frame loses two bytes, by when the alignment can outlast a bad frame.
  start = clean_playback(file_packets(1, "x".repeat(100), 0, 100))
  var receiver = Receiver(settings)
  _ = receiver.feed(start[..150] + start[152..] + clean_playback(file_packets(2, "last", 0, 4)))
  expect receiver.report().files.is_empty()
  report = receiver.end_playback()
  expect report.files.map(file => file.contents) == ["last".bytes]
  expect report.counts.breaks == 1
}

test "files on two channels come through the smallest and the largest frames" {
  frame_size = each(11, 12, 2048)
  originals = ["a".repeat(2000), "b".repeat(2000)]
  channels = List.filled_by(
    2,
    id => frames_of(file_packets(id, originals[id], 0, 2000), frame_size, channel: id),
  )
  frames = List.filled_by(2 * channels[0].size, i => channels[i % 2][i / 2])
  var bits = [true, false, true] + recorder.stream(frames)
  invert(edit bits)

  var receiver = Receiver(Settings { ..settings, layout: Layout { frame_size } })
  _ = receiver.feed(to_bytes(bits))
  expect receiver.end_playback().files.map(file => file.contents.utf8_lossy()) == originals
}

test "other applications' packets are skipped, and bad segments and files are counted" {
  var altered = file_packets(3, "abc", 0, 3)
  altered[0][22] = 'X'
  sent = file_packets(1, "other", 0, 5, apid: 101) + [recorder.packet(100, "short")] + altered
  var receiver = Receiver(settings)
  _ = receiver.feed(clean_playback(sent))
  report = receiver.end_playback()
  expect report.files.is_empty()
  expect report.counts == Counts { frames: 2, alignments: 1, segments: 1, malformed: 1, corrupt: 1 }
}

type Nonsense { pointer: u8, is_continued: Bool, payloads: List<List<u8>>, noise: List<Bool> }

test "nonsense in and between frames doesn't stop a later file from arriving" (
  items: List<Nonsense>,
) {
  var bits = List<Bool>()
  for count, item in items {
    var data = item.payloads.flat_map(payload => recorder.packet(100, payload + [0]))
    data.grow_to(frame_room, 0)
    pointer = if item.is_continued { recorder.no_start } else { Int(item.pointer) }
    bits.append(recorder.stream([recorder.frame(1, count, pointer, data[..frame_room])]))
    bits.extend(item.noise)
  }

  bits.append(to_bits(clean_playback(file_packets(1, "x".repeat(300), 0, 300))))
  var receiver = Receiver(settings)
  _ = receiver.feed(to_bytes(bits))
  expect receiver.end_playback().files.any(file => file.contents == "x".repeat(300).bytes)
}

// Both files have the same size, so the end of one's packet would fit the start of the other's.
test "fragments aren't joined across a gap in the stream, even if the counts follow on" {
  first = frames_of(file_packets(1, "a".repeat(50), 0, 50), 64)
  second = frames_of(file_packets(2, "b".repeat(50), 0, 50), 64)
  var spoiled = recorder.stream([first[1]])
  invert(edit spoiled[100..101])
  gap = each([true], List.filled(3000, false), spoiled, spoiled[..100])

  var receiver = Receiver(settings)
  _ = receiver.feed(to_bytes(recorder.stream([first[0]]) + gap + recorder.stream([second[1]])))
  report = receiver.end_playback()
  Counts { damaged, alignments, .. } = report.counts  // These depend on the kind of gap.
  expect report.counts == Counts { frames: 2, damaged, alignments }
  expect report.replays.is_empty()
}

// Files 1 to `count`, of four bytes each. A frame holds two of them.
fn tiny_files(count: Int) -> List<List<u8>> {
  packets_of_all(List.filled(count + 1, concat(["tiny"])))[1..]
}

fn Report.file_ids(self) -> List<Int> { @files.map(file => Int(file.label.id)) }

// What the quota has counted as the last of that many tiny files arrives.
fn peak_for(count: Int) -> Int { count * (1024 + 4) + 128 }

test "the segment that goes over the quota finishes its file, and the next in its frame doesn't" {
  count = each(1..6)
  is_full = each(false, true)  // Using all of the quota isn't going over it.
  var receiver = Receiver(Settings { ..settings, quota: peak_for(count) - Int(not is_full) })
  for part in clean_playback(tiny_files(9)).chunks(each(1, 7, 68, 1000)) { _ = receiver.feed(part) }
  _ = receiver.want(Label { id: 99, size: 0, checksum: 0 })
  report = if each(false, true) { receiver.report() } else { receiver.end_playback() }
  expect report.is_over_quota
  expect report.file_ids() == List.filled_by(count + Int(is_full), i => i + 1)
}

test "the want that goes over the quota finishes an empty file" {
  var receiver = Receiver(Settings { ..settings, quota: 2 * 1024 })
  for id in 1..=5 {
    _ = receiver.want(Label { id: u32(id), size: 0, checksum: 0 })
  }

  report = receiver.report()
  expect report.is_over_quota and report.file_ids() == [1, 2, 3]
}

test "a noisy playback gives the same files at the quota however it's divided" {
  layout = layouts[each(0..layouts.size)]
  var rng = random.new(each(0..50))
  (playback, _) = noisy_playback(tiny_files(60), layout, edit rng)
  count = 1 + rng.below(10)
  var unlimited = Receiver(Settings { ..settings, layout })
  _ = unlimited.feed(playback)
  var limited = Receiver(Settings { ..settings, layout, quota: peak_for(count) - 1 })
  for part in playback.chunks(each(1, 7, 500, playback.size)) { _ = limited.feed(part) }
  report = limited.end_playback()
  expect report.is_over_quota and report.files == unlimited.end_playback().files[..count]
}

test "following gives the files of a report after every byte, however the playback is divided" {
  layout = layouts[each(0..layouts.size)]
  var rng = random.new(each(0..20))
  (playback, _) =
    noisy_playback(packets_of_all(List.filled_by(12, _ => random_file(edit rng))), layout, edit rng)
  limited = Settings { ..settings, layout, quota: 1024 + rng.below(14_000) }
  var asking = Receiver(limited), reported = List<File>()
  for byte in playback {
    expect asking.feed([byte]).is_empty()
    reported.append(asking.report().files)
  }

  var following = Receiver(limited), followed = following.follow()
  for part in playback.chunks(each(1, 7, 500, playback.size)) {
    followed.append(following.feed(part))
  }

  expect followed == reported
  expect following.end_playback() == asking.end_playback()
}
