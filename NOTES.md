# Notes

## Open questions
- **What does the recorder really write?** SPEC.md gives no layout. The server assumes the CCSDS marker, AOS frames and space packets, with no randomizer or error-correcting code. The layout of a file's segment inside a packet is our own.
- **Should unfinished files outlast a connection?** Today they don't, and nothing is saved. If a replay comes on a later pass, the caller sends the first recording again, and then the replay.
- **Who may call?** Anyone who can reach the port. A caller sees only what it sent itself, but all share the process's memory. In 100 MB, one who held 50 MiB got another's 20 MiB transfer reset. A cap on callers, of the memory divided by three quotas, would stop that.
- **Should a report warn of a file that it can't name?** A file that lost all of its packets isn't asked for unless it was wanted, though rule 5 says every missing byte is. If its frames were cut out cleanly, the report even says `damaged=0`. The `done` line could count the frames that the channels' counts skipped.
- **Should a gap cost the packets of channels that lost nothing?** Today it does, which puts rule 2 ahead of rule 6. One wrong bit in a filler frame lost a 65,520-byte file whose 60 frames were all intact. Trusting each channel's count would keep it, but could join fragments if a count starts again during a gap.
- **Should a caller be able to drop a partial file?** Today a label that's spoiled in a frame that passes its CRC-16 is listed until the connection closes, often under a real file's id. A caller that replays until nothing is listed never finishes.
- **Should going over the quota lose the finished files?** Today the caller gets only the error, so a playback that's larger than the quota needs a `report` now and then. The server could send a report first. Collected files count too, so the default quota ends a connection at about a million files.
- **Should a frame behind a spoiled marker be tried in both polarities?** Today it isn't, so an inversion in the middle of a marker costs the whole frame after it. Trying both would save that replay, and double the chance of taking noise for a frame there.

## Rules that must always hold
1. A marker that happens to appear inside my data never breaks a healthy alignment.
2. Fragments on opposite sides of a missing frame are never joined into one packet.
3. I get identical results however my stream is divided among network reads.
4. A file that I'm given is whole, and matches the recorder's checksum.
5. I'm asked to replay every byte that's missing, and none that the server has.
6. A slip, an inversion or a fade costs me the frames that it touched, and not the ones after it.

## Other rules
- Rule 1 wins over rule 6. If a slip leaves a marker in the data just where one is due, the old alignment holds for up to three more frames. Should the playback end or slip back in that time, those frames are lost and their bytes are asked for.
- A playback that ends before the marker that's due, or partway through it, leaves the alignment healthy. A last hunt needs more than three wrong bits there, in either polarity.
- Any gap between good frames drops the unfinished packet of every channel, since nobody knows whose frame was lost.
- A packet whose length disagrees with the next pointer is dropped. A frame whose pointer is outside its data is bad.
- The spacecraft's id is ignored, and so are other applications' packets.
- A file is identified by its id, size and CRC together. Its segments may repeat, overlap and come in any order, and the first copy of a byte is kept.
- About one damaged frame in 65,536 passes its CRC-16. If that spoils a file, the file is withheld and all of it is asked for. If it spoils a segment's label, a file that doesn't exist is listed as partial.
- A file is handed over once on a connection. Its later segments are ignored.
- A file that lost all of its packets is listed only if the caller named it with `want`. Wanting an empty file finishes it.
- Finished files are reported in the order that they were finished, and partial ones in the order that they were first seen.
- Closing the connection isn't an `end`, and gets no report.
- A caller may be silent for ten minutes, even with a report unread. If that report is too large for the network's buffers, the caller is then reset with no message.
- A command's line may have 256 bytes.
- The quota counts the bytes held, plus 128 for each piece of an unfinished file, and 1,024 for each file that the connection has seen. If the last hunt at `end` goes over it, the report is still sent, and the error comes with the next playback or `want`.
- If the whole process runs short of memory, the connection that needs more is reset with no message.
