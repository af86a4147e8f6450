# Files From Slipping Bits

A TCP server that recovers files from a recorder's raw playback, even where its bits slip or invert. You send it the playback, and it answers with the finished files and the byte ranges to play again.

    stet build
    tmp/main --listen 127.0.0.1:9000

To see it work, have the demo orbiter play a file over a bad link, and replay what the server asks for:

    python3 demo/orbiter.py 127.0.0.1:9000 tmp/main

| Option | Default | Meaning |
|-|-|-|
| `--frame-size` | 1115 | The bytes in a frame, without its marker: 11 to 2048 |
| `--apid` | 100 | The application id of the packets that carry files |
| `--quota-mib` | 1024 | The memory that one caller's unfinished and uncollected files may take. Finishing a file briefly takes its size again |

There's no sign-in or encryption, so listen only on a network that you trust.

## The protocol

Each command is a line. A connection has its own files, which are forgotten when it closes.

| Command | Meaning | Reply |
|-|-|-|
| `data N` | The next N bytes are playback. It may be divided anywhere | None |
| `want ID SIZE CRC` | Ask for this file's replay even if none of it arrives | None |
| `report` | Collect what's finished so far, and carry on with the playback | A report |
| `end` | The playback is over. Later data is a new one, such as a replay | A report |

A report has these lines. Numbers are decimal, except that CRC is a file's CRC-32 in hex.

| Line | Meaning |
|-|-|
| `file ID SIZE CRC` | A newly finished file. Its SIZE bytes follow, and then a newline |
| `partial ID SIZE CRC` | An unfinished file. Its `replay` lines follow, in order |
| `replay ID START END` | Play the file's bytes from START up to, but not including, END |
| `done frames=3 damaged=1 alignments=2 segments=3 malformed=0 corrupt=0` | The last line. It counts this playback's good frames, frames that were due and bad, alignments gained, good and bad segments, and files that failed their CRC |

The server closes the connection after `error bad command`, `error over quota`, `error idle`, `error server full` or `error shutting down`.

## The playback

Each byte's highest bit comes first, and numbers are big-endian. Frames and packets follow CCSDS's AOS frames and space packets. The numbers in brackets are sizes in bits.

- **The stream** is the marker `1ACFFC1D` and a frame, over and over.
- **A frame** has the version, 1 (2), a spacecraft (8), a channel (6), that channel's frame count (24), unused bits (13), a pointer (11), data, and a CRC-16 of all that (polynomial `1021`, starting from `FFFF`). The pointer is the offset in the data of the first packet that starts there. It's `7FF` if none does, and `7FE` if the data is filler, as all of channel 63's is.
- **A packet** has unused bits (5), an application id (11), unused bits (16), its payload's size in bytes less one (16), and the payload. A channel's packets lie end to end across its frames.
- **A segment** is a payload that carries part of a file. It has the file's id (32), size (32) and CRC-32 as in zip (32), then an offset (32), and the file's bytes from there.

## Alignment

1. **Hunting.** The server tries every bit for an exact marker, upright or inverted, with a good frame behind it. That starts an alignment with a confidence of 1.
2. **Locked.** The alignment is healthy, and the server looks only where the next frame is due. A good frame adds a point, up to 4, and a bad one takes one away. The marker may have three wrong bits, and may invert.
3. **Coasting.** If neither a marker nor a good frame is there, the server keeps checking where frames are due, but also hunts in between.

At a confidence of 0, the alignment is lost. A hunt goes back to the last good frame, so it finds the frames that arrived before the slip was noticed.

## What's proved

These hold for every input, in calls that don't panic. A panic would end only that connection.

- While an alignment is healthy, each step yields no frame but the one that's due, whatever the data holds. If the marker that's due is there, the alignment stays healthy, unless a bad frame takes its last point. The search for last frames at `end` is only tested.
- A packet's fragment is only ever continued by its channel's frame with the next count, and no fragment outlasts a gap between good frames. Reading the counts, and passing news of a gap from one layer to the next, are only tested.
- What the server holds after a `data` command depends on its bytes, and not on how they were divided among reads.
- The ranges kept for an unfinished file are exactly the bytes that none of its segments has brought. Matching segments to files and writing the report are only tested.

Every file is checked against its CRC-32 before it's handed over.

The rest is only tested: that intact frames are found after slips, inversions and fades, that every intact packet comes out, that replays finish the files, and the protocol and its limits. The tests use two recorders of our own, and no real mission's data.
