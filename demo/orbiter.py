#!/usr/bin/env python3
"""usage: orbiter.py HOST:PORT FILE...

Plays files to a server with the default settings, over a link that slips, inverts and fades. Then
it replays the ranges that the server asks for, until every file has come back.
"""
import binascii
import pathlib
import random
import socket
import struct
import sys

MARKER = bytes.fromhex("1acffc1d")
FRAME_SIZE = 1115
APID = 100
FILLER_APID = NO_START = 0x7FF


def packet(apid, payload):
    return struct.pack(">HHH", apid, 0xC000, len(payload) - 1) + payload


def segment(label, offset, data):
    """The packet for part of a file. The label is the file's id, size and CRC-32."""
    return packet(APID, struct.pack(">IIII", *label, offset) + data)


def file_packets(file_id, contents, ranges, segment_size=1000):
    label = (file_id, len(contents), binascii.crc32(contents))
    for start, end in ranges:
        for offset in range(start, end, segment_size):
            data = contents[offset : min(offset + segment_size, end)]
            yield segment(label, offset, data)


def frame(count, pointer, data):
    body = struct.pack(">HIH", 0x4001, count % 2**24 << 8, pointer) + data
    return MARKER + body + struct.pack(">H", binascii.crc_hqx(body, 0xFFFF))


def frames(packets):
    """Lays packets end to end in frames, each with its marker."""
    room = FRAME_SIZE - 10
    data, pointer, count = bytearray(), NO_START, 0
    for next_packet in packets:
        if pointer == NO_START:
            pointer = len(data)
        data += next_packet
        while len(data) >= room:
            yield frame(count, pointer, data[:room])
            del data[:room]
            pointer, count = NO_START, count + 1
    if data:
        filled = data + packet(FILLER_APID, bytes(max(room - len(data) - 6, 1)))
        yield frame(count, min(pointer, len(data)), filled[:room])


def over_noisy_link(clean_frames, rng, fault_rate=0.05):
    """Yields the stream as the ground would record it."""
    bits, is_inverted = "101", False
    for clean in clean_frames:
        sent = f"{int.from_bytes(clean, 'big'):0{8 * len(clean)}b}"
        if rng.random() < fault_rate:
            at = rng.randrange(len(sent))
            fade = f"{rng.getrandbits(rng.randrange(1, 30000)):b}"
            sent = sent[:at] + rng.choice([sent[at + 1 :], "0" + sent[at:], fade])
            is_inverted = rng.random() < 0.5
        bits += sent.translate(str.maketrans("01", "10")) if is_inverted else sent
        size = len(bits) // 8
        yield int("0" + bits[: 8 * size], 2).to_bytes(size, "big")
        bits = bits[8 * size :]
    yield bytes([int(bits.ljust(8, "0"), 2)])


class Caller:
    def __init__(self, address):
        self.socket = socket.create_connection(address, timeout=60)
        self.replies = self.socket.makefile("rb")

    def want(self, file_id, contents):
        self.socket.sendall(b"want %d %d %08x\n" % (file_id, len(contents), binascii.crc32(contents)))

    def send(self, stream):
        for part in stream:
            self.socket.sendall(b"data %d\n" % len(part) + part)

    def end(self):
        """Returns the finished files and the ranges to replay, both by id, and the last line."""
        self.socket.sendall(b"end\n")
        files, ranges = {}, {}
        while True:
            line = self.replies.readline().decode().strip()
            match line.split():
                case ["file", file_id, size, _]:
                    files[int(file_id)] = self.replies.read(int(size))
                    self.replies.readline()
                case ["partial", file_id, _, _]:
                    ranges[int(file_id)] = []
                case ["replay", file_id, start, end]:
                    ranges[int(file_id)].append((int(start), int(end)))
                case ["done", *_]:
                    return files, ranges, line
                case _:
                    raise ConnectionError(line or "the server closed the connection")


def transfer(address, originals, seed=1, log=print):
    """Returns the list of files as the server gave them back."""
    caller, rng, received = Caller(address), random.Random(seed), {}
    for file_id, contents in enumerate(originals):
        caller.want(file_id, contents)

    ranges = {file_id: [(0, len(contents))] for file_id, contents in enumerate(originals)}
    while ranges:
        packets = (each for i in ranges for each in file_packets(i, originals[i], ranges[i]))
        caller.send(over_noisy_link(frames(packets), rng))
        files, ranges, summary = caller.end()
        received.update(files)
        missing = sum(end - start for each in ranges.values() for start, end in each)
        log(f"{summary}\n  files finished: {len(files)}, bytes to replay: {missing}")
    return [received[file_id] for file_id in range(len(originals))]


def main():
    if len(sys.argv) < 3:
        sys.exit(__doc__)
    host, port = sys.argv[1].rsplit(":", 1)
    originals = [pathlib.Path(name).read_bytes() for name in sys.argv[2:]]
    if transfer((host, int(port)), originals) != originals:
        sys.exit("a file came back changed")
    print("every file came back unchanged")


if __name__ == "__main__":
    main()
