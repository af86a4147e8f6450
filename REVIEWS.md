# Reviews

## 2027-01-08, of 1e8584c (after `follow`)

One minor bug, and six gaps for the owner to decide. Nothing was wrong in `follow` itself.

### What was tried
All of it was against the built server, with a recorder and a Reed-Solomon encoder written afresh from README.md.

- 5,600 playbacks in 14 layouts, with slips, inversions, fades, repeats, up to 16 wrong bytes in a codeword, and files that hold markers or other playbacks. Every untouched frame's file came. The reply was the same in one `data` command as in ten, with `follow` anywhere among them.
- 2,100 conversations of three playbacks, sixteen at once, with packets that span frames on several channels, lost frames, counts that wrap and ids that are used again. The files, their order and the ranges were just those worked out beforehand.
- Quotas of 1 to 1,024 MiB, filled with wants, one-byte pieces, small files or one large file. No connection was reset. A file of 4,294,967,295 bytes took 22 s and 8.3 GiB.
- Odd command lines, a reply fed back as commands, closing one side partway through a command, a shutdown with a file unread, and real silences of 9½ and 10⅔ minutes.

### Bugs
1. **A file can be handed over under an id that was never sent, with no warning.** It takes damage to the id that passes the CRC-16, in a file of one segment, so it's very rare.
   - Input: with `--frame-size 34`, send `data 38`, the bytes `1ACFFC1D40410000000000000064C00000110001102600000002D8932AAC0000000068693544`, and `end`. That's file 7, `hi`, with bytes 19 to 21 of the stream XORed with `01 10 21`.
   - Right answer: NOTES.md says that if such damage "spoils a segment's label, a file that doesn't exist is listed as partial". So there should be a `partial` line, and no `file` line.
   - What it did: `file 69670 2 d8932aac`, `hi`, and `done frames=1 damaged=0 alignments=1 segments=1 malformed=0 corrupt=0 breaks=0`. A follower gets such a file too. The real one is asked for only if it was wanted.
   - These bytes are also an undamaged frame of file 69670, so it may be the promise in NOTES.md that has to change.

### Gaps for the owner to decide
README.md or NOTES.md names each of these, so none is counted as a bug. Files 1 to 3 fill one frame each, as in the ticket.

1. **A follower isn't told when its files stop coming.** With `--quota-mib 1`, `follow` and 2,000 files of 100 bytes gave files 1 to 1,023, and then silence. Only `end` brought `error over quota`, which names nothing to replay. Each file costs 1 KiB for good, so the default quota does this at about a million files, however promptly they're read. Should a follower get the error at once?
2. **After a slip, a follower's last file can wait for another command.** Send `follow`, three filler frames, and frames 1 to 3 with one byte cut from the middle of frame 2. Only file 1 comes, though frame 3 is whole. File 3 doesn't come with `report` either, but only with `end`, and closing the connection loses it. Does "I never have to send another command" mean to cover that?
3. **A slip can lose a file whose frames are all good, and the report says `damaged=0` and `breaks=0`.** With `--rs-depth 5 --randomized`, play a file of 2,000 bytes as one packet in two frames, cut the tenth byte from the end of the first block, and send `end`. The whole reply is `done frames=2 damaged=0 alignments=2 segments=0 malformed=0 corrupt=0 breaks=0 repaired=1 corrected=10`. Should a report count the packets that a gap dropped?
4. **A playback's first or last frame can be lost with a clean report.** Frames 1 to 3 without their last byte gave files 1 and 2, `damaged=0` and `breaks=0`. Two wrong bytes in frame 1 did the same to file 1. Only `want` shows it.
5. **Rule 1 can hide an intact frame at the end.** Fill files 1 to 3 with markers, play them after three filler frames, cut 34 bytes from frame 2 at its byte 500, and send `end`. File 3 is neither sent nor asked for, and the report has `damaged=1` and `breaks=0`.
6. **Without `follow`, a small mistake costs every finished file that's waiting.** An empty line after the playback got only `error bad command`, and ten minutes of silence only `error idle`. A last `end` with no newline got no reply. Should the errors hand over the files first, as the quota's does?

## 2027-01-08, of 56c07a5 (a second look at the same code)

One bug, which loses data, and two more gaps for the owner. The bug and the gaps above weren't tried again.

### What was tried
All of it was against the built server, in places that the review above doesn't mention.

- Memory over a long connection: files whose segments differ in size, sparse and overlapping pieces, 63 channels each partway through a largest packet, four callers near their quotas in three quotas of memory each, and 240 callers who left partway through a file.
- Slow work with no long silence: one `data` command that took 11½ minutes, reports that took 12 and 13 minutes to read, and a connection kept open by `data 0`. Also a silence of 9½ minutes inside a command. All were answered in full.
- 9,873 playbacks with `--rs-depth 5 --randomized`, using the encoder in test/run.py: cuts and repeats of 1 to 90 whole bytes near a block's ends, an inversion at each byte of a block, and fades of one repeated byte. No file was wrong, and no untouched frame was lost. A file of 10 MB with 16 wrong bytes in every codeword took 1.1 s.
- A million segments shuffled or reversed, a million holes, and 900,000 partial files. Each took under 5 s.
- Playback that begins like HTTP, TLS or STUN, a report with more playback just behind it, a bad line behind an unread report, a shutdown inside a command, odd options, and the demo with empty and repeated files.

### Bugs
1. **A caller who is within its quota can be reset with no message, and lose its files.** It was seen when large files had segments of different sizes, and another file came slowly among them. The playback is undamaged.
   - Input: with `--quota-mib 64`, send `follow`. Play files 1 to 10, of 25,000,000 bytes each, one after another on one channel. File N has segments of 100×N bytes. After every 20th segment of a file, play the next 100×N bytes of file 99, which also has 25,000,000, as one segment. Send `end`.
   - Right answer: files 1 to 10, and file 99 as partial. By the sums in NOTES.md this never takes more than 57.1 MiB of the quota. Even a caller who is over it gets its files and `error over quota`. NOTES.md allows this reset only if the whole process is short of memory, and this was the only caller on a machine with 24 GiB.
   - What it did: files 1 to 6 came, and then the connection was reset, in three runs of three. File 7 and what had come of file 99 were lost, with nothing to say what to replay. The server logged `task stopped: Memory`.
   - Finished files are lost too. Leave out `follow`, play a file of two bytes before each of the ten, and send `end` after each of the ten. The seventh small file was finished and waiting at the reset, and never came.
   - It happens with the default options. With files of 300,000,000 bytes, and 150,000,000 for file 99, the reset came after file 8. No more than 685 MiB of the 1,024 had been used.
   - All ten files come if file 99 is left out, or if every segment has 1,000 bytes, and the process then peaks at 83 or 91 MiB. They also come with `--quota-mib 256`, but it peaks at 312 MiB.

### Gaps for the owner to decide
1. **Replays on later passes can go round for ever.** NOTES.md says to send "the first recording again, and then the replay". If that recording has damage that passed the CRC-16, its bad bytes are the first copy every time. Take a file of 3,249 bytes in three frames, XOR bytes 100 to 102 of the stream with `01 10 21`, and leave out the second frame. With the recording and just the latest replay on each new connection, the server asked for 1083 to 2166, and then for 0 to 3249 and 0 to 2166 in turn, though every replay was clean. Sending all of the earlier replays too, in order, finished it. Should NOTES.md say to do that?
2. **Two spacecraft on one channel number cost each other their packets,** since the spacecraft's id is ignored. Each sent a file of 3,000 bytes as one packet on channel 1, with their frames in turn. The whole reply was `done frames=6 damaged=0 alignments=1 segments=0 malformed=0 corrupt=0 breaks=5`. The breaks warn of it, but nothing is asked for. Can a playback ever hold another spacecraft's frames?
