# Notes

## Open questions
- **What does the recorder really write?** SPEC.md gives no layout. The server assumes the CCSDS marker, AOS frames and space packets, with no randomizer or error-correcting code. The layout of a file's segment inside a packet is our own.
- **Should unfinished files outlast a connection?** Today they don't, and nothing is saved. If a replay comes on a later pass, the caller sends the first recording again, and then the replay.
- **Who may call?** Anyone who can reach the port. A caller sees only what it sent itself.

## Rules that must always hold
1. A marker that happens to appear inside my data never breaks a healthy alignment.
2. Fragments on opposite sides of a missing frame are never joined into one packet.
3. I get identical results however my stream is divided among network reads.
4. A file that I'm given is whole, and matches the recorder's checksum.
5. I'm asked to replay every byte that's missing, and none that the server has.
6. A slip, an inversion or a fade costs me the frames that it touched, and not the ones after it.
