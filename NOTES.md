# Notes

## Rules that must always hold
1. A marker that happens to appear inside my data never breaks a healthy alignment.
2. Fragments on opposite sides of a missing frame are never joined into one packet.
3. I get identical results however my stream is divided among network reads and `data` commands, even at the quota.
4. A file that I'm given is whole, and matches the recorder's checksum.
5. I'm asked to replay every byte that's missing, and none that the server has.
6. A slip, an inversion or a fade costs me the frames that it touched, and not the ones after it. Rules 1 and 2 win over this one.
7. If a channel's count doesn't follow on between two of its good frames, my report says so.
8. If `end` reports a good frame and `damaged=0`, fewer than 32 bits came after the last good frame.
9. A block with at most 16 wrong bytes in each codeword is repaired to just the frame that was sent, even if its damage passes the CRC.
10. A block that can't be repaired gives no byte to any file.
11. Each finished file is sent once, and in the order that the files were finished, whether or not I asked for it.
12. A bad line, silence or going over the quota never costs me a finished file, if I read what I'm sent. At the quota I have to ask for a report, unless I follow.
13. After `follow`, I never have to send another command to get a file that's finished. I'm told as soon as I'm over the quota, and after all of my finished files.
14. While I'm within my quota, and the machine has the memory that README.md tells me to allow, I'm never reset for memory. That's three quotas and 32 MiB for each caller.

Each of them holds with `--rs-depth`, `--randomized`, both or neither. All but rule 13 hold with or without `follow`.

## Other rules

### Frames and packets
- The server doesn't detect a randomizer or check bytes: the options say what every caller sends.
- A last hunt needs more than three wrong bits, in either polarity, in as much as came of the marker that's due. With fewer, the alignment stays healthy.
- A marker belongs to the frame behind it, so an inversion inside it may cost that frame.
- A slip near a block's end may be repaired like any other damage. The next marker still isn't where it's due, so that counts as a damaged frame and a gap.
- A count of 0 follows on from 16,777,215. A channel's first good frame in a playback is no break, and nor is damage between counts that follow on. A filler frame counts like any other, unless it's on channel 63.
- A packet whose length disagrees with the next pointer is dropped. A frame whose pointer is outside its data is bad.
- The spacecraft's id is ignored, and so are unused bits and other applications' packets.

### Files
- A file is identified by its label, which is its id, size and CRC together. Its segments may repeat, overlap and come in any order, and the first copy of a byte is kept. Once it's finished, they're ignored.
- If damage that passes a frame's CRC-16 spoils a file's bytes, the file is withheld and all of it is asked for.
- If such damage spoils a segment's label, the segment goes to a file that doesn't exist. That's listed as partial, unless the segment is a whole file and only its id was spoiled. Then it's handed over under the wrong id.
- Partial files are reported in the order that they were first seen. There's no command to drop one.
- Wanting an empty file finishes it.

### The quota and memory
- The quota counts the bytes held, plus 128 for each piece of an unfinished file, and 1,024 for each file that the connection has seen.
- The segment or `want` that goes over the quota may finish its file, which is sent like any other.
- After `follow`, a file is handed over at the byte of playback that finishes it. Waiting for the command's end would let the division decide what fits in the quota, against rule 3. Files that one byte finishes, such as those in one frame, count toward the quota together.
- The quota doesn't cap the number of callers. If the whole process runs short of memory, the connection that needs more is reset with no message.

### Commands, errors and closing
- A command's line may have 256 bytes. Its first word is in lower case, and a CRC may be in either. Extra spaces, leading zeros and a carriage return before the newline are ignored.
- Closing the connection isn't an `end`, and gets no report. A last line with no newline gets no reply.
- A caller may be silent for ten minutes, even with a report or a followed file unread. If that's too large for the network's buffers, the caller is then reset with no message.
- Over the quota, a bad line, silence or a shutdown still gets its own error.
- The server discards what comes while it sends the files before `error bad command` or `error idle`, so a caller may finish sending before it reads. It's reset only if it neither sends nor reads for another ten minutes.
- After `error bad command`, `error idle` or `error over quota` the server closes its own side, and discards what comes until the caller closes too or is silent for ten minutes. So sending more doesn't cut the files off.
