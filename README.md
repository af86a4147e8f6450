# Files From Slipping Bits

A TCP server that recovers files from a recorder's raw playback. SPEC.md says what it's for.
