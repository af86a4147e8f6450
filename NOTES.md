# Notes

## Open questions
- Are the "few tens of MiB" beside three quotas for each caller, or for the whole server? README.md says 32 MiB for each caller. The quota doesn't count unfinished packets, and 63 channels of them take over 4 MiB, so with a tiny quota and many callers no one figure for the server would do.

## Rules that must always hold
1. A marker that happens to appear inside my data never breaks a healthy alignment.
2. Fragments on opposite sides of a missing frame are never joined into one packet.
3. I get identical results however my stream is divided among network reads.
4. A file that I'm given is whole, and matches the recorder's checksum.
5. I'm asked to replay every byte that's missing, and none that the server has.
6. A slip, an inversion or a fade costs me the frames that it touched, and not the ones after it.
7. If a channel's count doesn't follow on between two of its good frames, my report says so.
8. Going over the quota never costs me a file that was finished, if I go on to ask for a report.
9. The files that I get at the quota are the same however my stream is divided among reads and `data` commands.
10. A block with at most 16 wrong bytes in each codeword is repaired to just the frame that was sent, even if its damage passes the CRC.
11. A block that can't be repaired gives no byte to any file.
12. Each finished file is sent once, and in the order that the files were finished, whether or not I asked for it.
13. After `follow`, I never have to send another command to get a file that's finished.
14. While I'm within my quota, and the machine has the memory that README.md tells me to allow, I'm never reset for memory.
15. After `follow`, I'm told as soon as I'm over the quota, and after all of my finished files.
16. `error bad command`, `error idle` and `error over quota` never cost me a finished file, if I read what I'm sent.
17. If `end` reports a good frame and `damaged=0`, fewer than 32 bits came after the last good frame.

Each of them holds with `--rs-depth`, `--randomized`, both or neither. All but rules 13 and 15 hold with or without `follow`.

## Other rules
- The layout in README.md is the recorder's. The server doesn't detect a randomizer or check bytes: the options say what every caller sends.
- Nothing is saved, so unfinished files last only as long as their connection. For a replay on a later pass, the caller sends the first recording and every replay since, in order, each with its `end`.
- The network is trusted. There's no sign-in, and the quota doesn't cap the number of callers. A caller sees only what it sent itself, but all share the process's memory.
- Rule 1 wins over rule 6. If a slip leaves a marker in the data just where one is due, the old alignment holds for up to three more frames. Should the playback end or slip back in that time, those frames are lost and their bytes are asked for.
- A playback that ends before the marker that's due, or partway through it, leaves the alignment healthy. A last hunt needs more than three wrong bits there, in either polarity.
- A marker belongs to the frame behind it, so an inversion inside it may cost that frame.
- Rule 2 wins over rule 6. Any gap between good frames drops the unfinished packet of every channel, since nobody knows whose frame was lost.
- Rule 10 is about a block that's read where it lies, and in its own polarity. The markers decide both, and have no check bytes.
- A slip near a block's end may be repaired like any other damage. The next marker still isn't where it's due, so that counts as a damaged frame and a gap.
- A break is a good frame whose count isn't one more than that of the last good frame on its channel in this playback, whatever lay between them. 0 follows on from 16,777,215. A channel's first good frame is no break, and channel 63 never has one. A filler frame on another channel counts like any other.
- A packet whose length disagrees with the next pointer is dropped. A frame whose pointer is outside its data is bad.
- The spacecraft's id is ignored, and so are other applications' packets.
- A file is identified by its id, size and CRC together. Its segments may repeat, overlap and come in any order, and the first copy of a byte is kept.
- About one damaged frame in 65,536 passes its CRC-16. If that spoils a file, the file is withheld and all of it is asked for. If it spoils a segment's label, a file that doesn't exist is listed as partial.
- There's no command to drop a partial file.
- A file is handed over once on a connection. Its later segments are ignored.
- A file that lost all of its packets is listed only if the caller named it with `want`. Wanting an empty file finishes it.
- Partial files are reported in the order that they were first seen.
- After `follow`, a file is handed over at the byte of playback that finishes it, and is sent before the server reads more, even partway through a `data` command. Waiting for the command's end would let the division decide what fits in the quota, against rules 3 and 9. Files that one byte finishes, such as those in one frame, count toward the quota together.
- `follow` doesn't start a last hunt. A file that only the last hunt finds isn't finished until `end`, and comes in its report.
- Closing the connection isn't an `end`, and gets no report.
- A caller may be silent for ten minutes, even with a report or a followed file unread. If that's too large for the network's buffers, the caller is then reset with no message.
- A command's line may have 256 bytes.
- The quota counts the bytes held, plus 128 for each piece of an unfinished file, and 1,024 for each file that the connection has seen.
- The segment or `want` that goes over the quota is the last that has any effect, and may finish its file. After `follow`, that file is sent like any other. Without `follow`, the server then discards playback and ignores `want`, in silence.
- The next `report`, `end` or `follow` after that, or the `end` whose last hunt went over, gets any files that are waiting and `error over quota`, and the connection closes. The error stands in for the rest of the report, so rules 5 and 7 don't apply: any file that wasn't handed over has to be played again.
- After `error bad command`, `error idle` or `error over quota` the server closes its own side, and discards what comes until the caller closes too or is silent for ten minutes. So sending more doesn't cut the files off.
- The server also discards what comes while it sends the files before `error bad command` or `error idle`, so a caller may finish sending before it reads. It's reset only if it neither sends nor reads for another ten minutes.
- Over the quota, a bad line, silence or a shutdown still gets its own error. A shutdown gets none of the files that are waiting.
- If the whole process runs short of memory, the connection that needs more is reset with no message.
