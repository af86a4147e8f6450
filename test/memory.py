#!/usr/bin/env python3
"""Checks that a caller within its quota is served in the memory that README.md says to allow."""
import binascii
import concurrent.futures
import random
import socket
import struct
import sys

sys.dont_write_bytecode = True
from run import ADDRESS, handed_over, running_server
from orbiter import APID, Caller, frames, packet  # Importing run put the demo on the path.


def server_for_one_caller(quota_mib):
    return running_server(f"--quota-mib={quota_mib}", STET_MEMORY=f"{3 * quota_mib + 32}M")


class File:
    def __init__(self, file_id, size):
        self.id, self.contents = file_id, random.Random(file_id).randbytes(size)
        self.label = (file_id, size, binascii.crc32(self.contents))

    def segment(self, offset, size):
        header = struct.pack(">IIII", *self.label, offset)
        return packet(APID, header + self.contents[offset : offset + size])

    def handed_over(self):
        return handed_over({self.id: self.contents})


def reply_to_follower(packets):
    """All that comes for `follow`, these packets and `end`."""
    caller = Caller(ADDRESS)
    with concurrent.futures.ThreadPoolExecutor(1) as pool:
        reply = pool.submit(caller.replies.read)
        caller.socket.sendall(b"follow\n")
        caller.send([b"".join(frames(packets))])
        caller.socket.sendall(b"end\n")
        caller.socket.shutdown(socket.SHUT_WR)
        return reply.result()


def check_growing_segments(quota_mib, size, slow_end, segments):
    """Each file has larger segments than the last, and another comes slowly among them all."""
    files, slow = [File(file_id, size) for file_id in range(1, 11)], File(99, size)

    def packets():
        slow_at = 0
        for file in files:
            step = 100 * file.id
            for count, offset in enumerate(range(0, size, step), 1):
                yield file.segment(offset, step)
                if count % 20 == 0:
                    yield slow.segment(slow_at, step)
                    slow_at += step

    with server_for_one_caller(quota_mib):
        reply = reply_to_follower(packets())
    expected = b"".join(file.handed_over() for file in files)
    assert reply.startswith(expected)
    partial, replay, done = reply[len(expected) :].decode().splitlines()
    assert (partial, replay) == ("partial %d %d %08x" % slow.label, f"replay 99 {slow_end} {size}")
    assert done.startswith("done ") and f" segments={segments} " in done, done


def main():
    check_growing_segments(16, 6_500_000, slow_end=3_248_800, segments=199_902)
    check_growing_segments(64, 25_000_000, slow_end=12_497_900, segments=768_853)


main()
