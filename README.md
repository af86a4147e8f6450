# Files From Slipping Bits

This is a TCP server for a team that gets files back from an orbiter's recorder. The recorder's playback arrives as a raw stream of bits, which may slip sideways or invert after a fade. You send the server that stream. It finds the frames in it, repairs wrong bits if the recorder sends Reed-Solomon check bytes, and puts the files together. It answers with the files that are finished, and the byte ranges to play again for those that aren't.

Its main rules are proved, such as that a file is whole and that just the missing bytes are asked for. [What's proved](#whats-proved) gives them all, and [What's only tested](#whats-only-tested) gives the rest.

## Running it

Build the server and start it. **Leave it running,** and use a second terminal to talk to it. Ctrl-C stops it.

```sh
stet build
tmp/main --listen 127.0.0.1:9000 --frame-size 36
```

It prints `listening on 127.0.0.1:9000`. These frames are tiny, so that each fits on a line below.

### A short conversation

File 7 is `Hello, Mars!`, and each of three frames carries four bytes of it. This script sends a playback whose second frame has lost a byte, and then a replay of that frame. It marks the lines that it sends with `>`, and those that it gets with `<`.

```sh
python3 - <<'EOF'
import socket

playback = """
1ACFFC1D40010000000000000064C0000013000000070000000C2738C5570000000048656C6C2289
1ACFFC1D40010000010000000064C0000013000000070000000C2738C557000000046F204D3B2D
1ACFFC1D40010000020000000064C0000013000000070000000C2738C5570000000861727321BA74"""
replay = """
1ACFFC1D40010000010000000064C0000013000000070000000C2738C557000000046F2C204D3B2D"""

server = socket.create_connection(("127.0.0.1", 9000))
replies = server.makefile()
for stream in map(bytes.fromhex, [playback, replay]):
    print(f"> data {len(stream)}\n> end")
    server.sendall(b"data %d\n" % len(stream) + stream + b"end\n")
    for line in replies:
        print("<", line, end="")
        if line.startswith("done "):
            break
EOF
```

The playback gets a range to replay, and the replay gets the file. The bytes after each `data` line aren't shown.

```text
> data 119
> end
< partial 7 12 2738c557
< replay 7 4 8
< done frames=2 damaged=1 alignments=2 segments=2 malformed=0 corrupt=0 breaks=1
> data 40
> end
< file 7 12 2738c557
< Hello, Mars!
< done frames=1 damaged=0 alignments=1 segments=1 malformed=0 corrupt=0 breaks=0
```

### A whole file over a bad link

The demo orbiter plays any file over a link that slips, inverts and fades, and replays what the server asks for. It needs a server with the default frames, so stop the first one and leave this one running:

```sh
tmp/main --listen 127.0.0.1:9000
```

Then run the demo in the second terminal, from the same folder:

```sh
seq 30000 > tmp/numbers.txt
python3 demo/orbiter.py 127.0.0.1:9000 tmp/numbers.txt
```

This file takes a playback and two replays:

```text
done frames=147 damaged=23 alignments=10 segments=149 malformed=0 corrupt=0 breaks=9
  files finished: 0, bytes to replay: 20000
done frames=17 damaged=5 alignments=3 segments=16 malformed=0 corrupt=0 breaks=2
  files finished: 0, bytes to replay: 4000
done frames=4 damaged=0 alignments=1 segments=4 malformed=0 corrupt=0 breaks=0
  files finished: 1, bytes to replay: 0
every file came back unchanged
```

### Options

| Option | Default | Meaning |
|-|-|-|
| `--frame-size` | 1115 | The bytes in a frame, without its marker or check bytes: 11 to 2048 |
| `--rs-depth` | None | N, from 1 to 8, says that 32×N check bytes follow each frame. The frame's size must then be a multiple of N, and at most 223×N |
| `--randomized` | Off | The bytes between markers are randomized. It works with or without `--rs-depth` |
| `--apid` | 100 | The application id of the packets that carry files |
| `--quota-mib` | 1024 | The memory that one caller's unfinished and uncollected files may take, with 1 KiB for every file that it has ever sent. Finishing a file briefly takes its size again |

A bad option is explained, and the server exits with code 2 without listening.

There's no sign-in or encryption, so listen only on a network that you trust. Callers share the process's memory, so for each caller that's connected at once, allow three quotas of it and 32 MiB besides.

## The protocol

Each command is a line. A connection has its own files, which are forgotten when it closes.

| Command | Meaning | Reply |
|-|-|-|
| `data N` | The next N bytes are playback. It may be divided anywhere | None, unless you `follow` |
| `want ID SIZE CRC` | Ask for this file's replay even if none of it arrives | None, unless you `follow` |
| `follow` | From now on, send each file as it's finished, without being asked | The finished files that are waiting, if any, and nothing else unless you're over the quota |
| `report` | Collect what's finished so far, and carry on with the playback | A report |
| `end` | The playback is over. Later data is a new one, such as a replay | A report |

A report has these lines. Numbers are decimal, except that CRC is a file's CRC-32 in hex.

| Line | Meaning |
|-|-|
| `file ID SIZE CRC` | A newly finished file. Its SIZE bytes follow, and then a newline |
| `partial ID SIZE CRC` | An unfinished file. Its `replay` lines follow, in order |
| `replay ID START END` | Play the file's bytes from START up to, but not including, END |
| `done frames=3 damaged=1 alignments=2 segments=3 malformed=0 corrupt=0 breaks=1` | The last line. It counts this playback's good frames, frames that were due and bad or cut short, alignments gained, good and bad segments, files that failed their CRC, and breaks |

A break is a good frame whose count isn't one more than that of the last good frame on its channel. It warns that frames may be missing, and with them whole files that the report can't name. Channel 63 has no breaks. A loss before a channel's first good frame, or after its last, makes no break, so only `want` makes sure of a file.

With `--rs-depth`, and only then, every `done` line ends with ` repaired=R corrected=C`, which shows a link getting worse before it costs frames. R counts this playback's good frames whose blocks needed repair, and C the bytes changed in those blocks, check bytes included. Markers and bad frames add to neither. Like the other counts, they start afresh after `end`, and not after `report`.

Read each report before you send much more, since the server doesn't read while it waits to send.

After `follow`, the server sends the files that each `data` or `want` finishes, by the end of that command. Each is sent as in a report: its `file` line, its bytes and a newline. It has then been handed over, so no report repeats it, its later segments are ignored, and its bytes no longer count toward the quota, even within one long `data` command. Partial files and the counts still come only from `report` and `end`, and a file that the last hunt finishes comes in the report for `end`. `follow` lasts until the connection closes, through any number of playbacks, and a second one changes nothing.

**If you use `follow`, you have to read while you send,** even partway through a `data` command. Otherwise each side may wait for the other, until the server resets the connection after ten minutes.

The segment or `want` that takes a connection over its quota is the last that has any effect. If you follow, you get your finished files and then `error over quota` at once, even partway through a `data` command. If you don't, playback and `want` are discarded in silence from then on. The next `report`, `end` or `follow` is answered with any finished files that are waiting, and then `error over quota` in place of any other lines. So is an `end` whose last hunt goes over the quota.

A line that isn't a command gets `error bad command`, and ten minutes of silence gets `error idle`. Any finished files that are waiting come first, as in a report, however much you send meanwhile. Neither error starts a last hunt or brings a report.

The server closes the connection after `error bad command`, `error over quota`, `error idle`, `error server full` or `error shutting down`.

### Replays on later passes

A new connection knows nothing of your unfinished files. So send the first recording and every replay since, in order, each with its `end`, and any `want` where you sent it before. The last report says what's still missing, and files that you already have come again. Don't leave out an earlier replay: if the recording has damage that passed its CRC-16, you could be asked for the same ranges for ever.

## The playback

Each byte's highest bit comes first, and numbers are big-endian. Frames and packets follow CCSDS's AOS frames and space packets. The numbers in brackets are sizes in bits.

- **The stream** is the marker `1ACFFC1D` and a block, over and over. A block is a frame and its check bytes, if any.
- **A frame** has the version, 1 (2), a spacecraft (8), a channel (6), that channel's frame count (24), unused bits (13), a pointer (11), data, and a CRC-16 of all that (polynomial `1021`, starting from `FFFF`). The pointer is the offset in the data of the first packet that starts there. It's `7FF` if none does, and `7FE` if the data is filler, as all of channel 63's is.
- **A packet** has unused bits (5), an application id (11), unused bits (16), its payload's size in bytes less one (16), and the payload. A channel's packets lie end to end across its frames.
- **A segment** is a payload that carries part of a file. It has the file's id (32), size (32) and CRC-32 as in zip (32), then an offset (32), and the file's bytes from there.

### Check bytes and the randomizer

- **Codewords.** With a depth of N, byte k of a block, counting from 0, belongs to codeword k mod N. So each codeword ends with its 32 check bytes. One that's shorter than 255 bytes begins with zeros that aren't sent, and that no repair may change.
- **The code** is CCSDS's RS(255,223). Its field has the polynomial x⁸+x⁷+x²+x+1, with α = x. Its generator's roots are α^(11j), for j from 112 to 143. A codeword's first byte is its highest coefficient.
- **Every byte is in the dual basis.** The elements α⁷ down to α⁰ are sent as `8D EF EC 86 FA 99 AF 7B`, and a sum of them as the XOR of those.
- **The randomizer** XORs the whole block, but not the marker, with a sequence that restarts at each block. Its first eight bits are ones, and each later bit is the XOR of those 1, 3, 5 and 8 places before it. It begins `FF480EC09A`.

The server undoes any inversion, and then the randomizer. Then it repairs each codeword that's within 16 bytes of a valid one. If any isn't, the frame is bad, even if its CRC passes. Otherwise the repaired frame is checked like any other, CRC included, and if it passes it's a good frame in every way.

## Alignment

Nothing is decided about a position until its whole block has come. The next marker is due just after the block.

1. **Hunting.** The server tries every bit for a marker, upright or inverted, with a good frame behind it. With `--rs-depth` the marker may have three wrong bits, and without it has to be exact. That starts an alignment with a confidence of 1.
2. **Locked.** The alignment is healthy, and the server looks only where the next frame is due. A good frame adds a point, up to 4, and a bad one takes one away. The marker may have three wrong bits, and may invert.
3. **Coasting.** If neither a marker nor a good frame is there, the server keeps checking where frames are due, but also hunts in between.

At a confidence of 0, the alignment is lost. A hunt goes back to the last good frame, so it finds the frames that arrived before the slip was noticed. At `end` there's a last hunt if the bits that have come show that the marker that's due is missing.

At `end`, the frame that's due counts as damaged if the server is locked or coasting, and at least 32 bits have come from where its marker belongs, whatever they are. That's decided once, before any last hunt. `report` doesn't count that frame, since the rest may still come. No frame is due until a playback's first good one, so **frames that are lost before that don't count as damaged.**

## What's proved

The compiler proves these rules for every input and with any of the options, unless the server panics, which would end only that connection. Rules 5 to 7 stop applying once a connection goes over its quota.

1. **Data can't break a healthy alignment.** Only the marker and the block that are due can affect it, and a good frame there is kept. It stays healthy unless that frame is bad, and either has no marker or brings the confidence to 0. At `end` there's no last hunt if the next marker could be right, as far as it has come.
2. **Fragments aren't joined across a missing frame.** An unfinished packet is continued only by its channel's frame with the next count. It's dropped at any gap, which is where a good frame on any channel doesn't start just after the last one. Every frame that's found is cut into packets, in order, just as its pointer and their headers say.
3. **It makes no difference how playback is divided** among network reads and `data` commands. The server ends up holding the same things, is over the quota or not just the same, and hands over the same files, with or without `follow`.
4. **A file is whole.** It has the size that its segments gave, and each byte is one that they brought for that offset. Its CRC-32 is checked at run time, for every file. Once all of its bytes have come, only a wrong CRC-32 keeps it from being finished.
5. **Just the missing bytes are asked for.** Every segment in your application's packets reaches its own file, and no other. A report lists each unfinished file that the server knows of once, with exactly the bytes that it lacks, as ranges that are in order and don't touch. A `want` makes a file known, and loses none of its bytes.
6. **Intact frames aren't overlooked, unless a healthy alignment takes them for data.** An intact frame is a good one, after any repair, behind a marker that a hunt accepts. When an alignment stops being healthy, a hunt goes back to the last good frame and finds them. One is missed only if a healthy alignment passes over it, and then either finds a good frame, after at most three bad ones, or lasts until `end`.
7. **Every break is counted, and nothing else is.** A report gives the number of breaks since the last `end`. If it's 0, the good frames of each channel but 63 have counts that run on one by one.
8. **A playback that's cut short doesn't look clean.** If `end` counts a good frame and no damaged one, fewer than 32 bits came after the last good frame.
9. **With `--rs-depth`, a block with at most 16 wrong bytes in each codeword is repaired to the frame that was sent,** even if its damage passes the CRC. The number of bytes corrected is just the number that were wrong. This is proved of the decoder itself, for the code that's described above, and so is that it never panics on a codeword. The block has to be read where it lies, and in its own polarity. The markers decide both, as in rules 1 and 6, and have no check bytes.
10. **With `--rs-depth`, a block that can't be repaired gives no frame,** and files are made only from frames. Every frame comes from valid codewords, each within 16 bytes of what arrived. That a repaired codeword is valid is checked on every repair.
11. **Each finished file is sent once, in order.** Whenever the server reads a command or more playback, each finished file has either been sent once or is still waiting. They're sent in the order that they were finished, whether by a report, by `follow` or before an error.
12. **Finished files come before the error for a bad line, silence or the quota.** No playback or `want` loses or changes a file that's waiting, and the next report or `follow` has them all. `error bad command`, `error idle` and `error over quota` are sent only once every finished file has been. Once you're over the quota, no segment or `want` reaches a file, and unless you follow, you have to ask for those that are waiting. A report ends in the quota's error just when you're over.
13. **A follower isn't left waiting.** After `follow`, each finished file is sent before the server reads another command or more playback. A file isn't finished until its frames have been found, which after a slip may take more playback, or `end`. Once you follow and are over the quota, the server takes no other command and no more playback. It cuts a `data` command short for the quota only then, and only after every finished file has been sent.

It's also proved that blocks are your stream's own bits, at any position and in either polarity, and that the headers of frames, packets and segments are read as laid out above.

### What can still go wrong

The rules allow these losses and mistakes:

- About one damaged frame in 65,536 passes its CRC-16, and counts as good. A file's CRC-32 then guards its bytes, but not its id, so a file of one segment can be handed over under a wrong id.
- More than 16 wrong bytes can bring a codeword near another valid one. That's very rare with noise, but usual for a full-size block that's inverted or read a few whole bytes out of place. Only the frame's own checks, and then the file's CRC-32, can catch it.
- A frame that's cut out of the stream cleanly shows only in its channel's count. If the counts still follow on, only the file's CRC-32 can catch a packet that's joined across the cut.
- A gap drops every packet that spans it, even one whose own frames are all good.
- A file that lost all of its packets isn't asked for, unless you `want` it.
- Files that are still waiting when you close the connection, or the server shuts down, are lost.

### What's only tested

These are tested, and not proved:

- That a whole noisy playback costs just the packets that its damage and gaps touch, and that replays finish the files. The proofs follow each step from bits to frames, packets and files, but don't show that nothing else changes the server's state between steps.
- Reading options and commands, doing the command that was asked for, giving the right error for a bad line or silence, and starting afresh after `end`.
- That a file which the rules call sent reaches you. The proofs stop when its bytes are put in the connection's output. They don't show that those always go out at once, or that closing the connection doesn't cut them off.
- The text of replies, the order of partial files, and every count on the `done` line but `breaks`, beyond what rule 8 says.
- That three quotas and 32 MiB are enough memory for a caller who is within its quota. That rests on how the runtime allocates, which a proof can't see, so test/memory.py plays drawn playbacks that keep filling the quota.
- The quota's sums, the silence over the quota, and the other limits.
- That the CRC-16 and the randomizer's sequence are the right ones. Both are compared with plain versions, and the CRC-16 with Python's too.
- That nothing else panics, and that commands don't slow down as a connection ages.

The tests use two recorders of our own and the owner's samples of a codeword and a block, but no real mission's data.
