# Reviews

## 2027-01-08, of 1e8584c (after `follow`)

One minor bug, and six gaps for the owner to decide. Nothing was wrong in `follow` itself.

### What was tried
All of it was against the built server, with a recorder and a Reed-Solomon encoder written afresh from README.md.

- 5,600 playbacks in 14 layouts, with slips, inversions, fades, repeats, up to 16 wrong bytes in a codeword, and files that hold markers or other playbacks. Every untouched frame's file came. The reply was the same in one `data` command as in ten, with `follow` anywhere among them.
- 2,100 conversations of three playbacks, sixteen at once, with packets that span frames on several channels, lost frames, counts that wrap and ids that are used again. The files, their order and the ranges were just those worked out beforehand.
- Quotas of 1 to 1,024 MiB, filled with wants, one-byte pieces, small files or one large file. No connection was reset. A file of 4,294,967,295 bytes took 22 s and 8.3 GiB.
- Odd command lines, a reply fed back as commands, closing one side partway through a command, a shutdown with a file unread, and real silences of 9½ and 10⅔ minutes.

### Bugs
1. **A file can be handed over under an id that was never sent, with no warning.** It takes damage to the id that passes the CRC-16, in a file of one segment, so it's very rare.
   - Input: with `--frame-size 34`, send `data 38`, the bytes `1ACFFC1D40410000000000000064C00000110001102600000002D8932AAC0000000068693544`, and `end`. That's file 7, `hi`, with bytes 19 to 21 of the stream XORed with `01 10 21`.
   - Right answer: NOTES.md says that if such damage "spoils a segment's label, a file that doesn't exist is listed as partial". So there should be a `partial` line, and no `file` line.
   - What it did: `file 69670 2 d8932aac`, `hi`, and `done frames=1 damaged=0 alignments=1 segments=1 malformed=0 corrupt=0 breaks=0`. A follower gets such a file too. The real one is asked for only if it was wanted.
   - These bytes are also an undamaged frame of file 69670, so it may be the promise in NOTES.md that has to change.

### Gaps for the owner to decide
README.md or NOTES.md names each of these, so none is counted as a bug. Files 1 to 3 fill one frame each, as in the ticket.

1. **A follower isn't told when its files stop coming.** With `--quota-mib 1`, `follow` and 2,000 files of 100 bytes gave files 1 to 1,023, and then silence. Only `end` brought `error over quota`, which names nothing to replay. Each file costs 1 KiB for good, so the default quota does this at about a million files, however promptly they're read. Should a follower get the error at once?
2. **After a slip, a follower's last file can wait for another command.** Send `follow`, three filler frames, and frames 1 to 3 with one byte cut from the middle of frame 2. Only file 1 comes, though frame 3 is whole. File 3 doesn't come with `report` either, but only with `end`, and closing the connection loses it. Does "I never have to send another command" mean to cover that?
3. **A slip can lose a file whose frames are all good, and the report says `damaged=0` and `breaks=0`.** With `--rs-depth 5 --randomized`, play a file of 2,000 bytes as one packet in two frames, cut the tenth byte from the end of the first block, and send `end`. The whole reply is `done frames=2 damaged=0 alignments=2 segments=0 malformed=0 corrupt=0 breaks=0 repaired=1 corrected=10`. Should a report count the packets that a gap dropped?
4. **A playback's first or last frame can be lost with a clean report.** Frames 1 to 3 without their last byte gave files 1 and 2, `damaged=0` and `breaks=0`. Two wrong bytes in frame 1 did the same to file 1. Only `want` shows it.
5. **Rule 1 can hide an intact frame at the end.** Fill files 1 to 3 with markers, play them after three filler frames, cut 34 bytes from frame 2 at its byte 500, and send `end`. File 3 is neither sent nor asked for, and the report has `damaged=1` and `breaks=0`.
6. **Without `follow`, a small mistake costs every finished file that's waiting.** An empty line after the playback got only `error bad command`, and ten minutes of silence only `error idle`. A last `end` with no newline got no reply. Should the errors hand over the files first, as the quota's does?
