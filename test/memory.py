#!/usr/bin/env python3
"""Checks that a caller within its quota is served in the memory that README.md says to allow."""
import binascii
import itertools
import random
import sys

sys.dont_write_bytecode = True
from support.demo import APID, frames, packet, segment
from support.replies import expect_followed
from support.server import LARGEST_SEGMENT, MIB, running_server

# A follower's file counts toward the quota until the end of the frame that finishes it.
END_OF_FRAME = packet(APID + 1, bytes(1105))


class File:
    def __init__(self, file_id, size):
        self.id, self.contents = file_id, random.Random(file_id).randbytes(size)
        self.label = (file_id, size, binascii.crc32(self.contents))

    def segment(self, offset, size):
        return segment(self.label, offset, self.contents[offset : offset + size])


def report_after(files, playback, quota_mib):
    """The lines for `end`, once a follower has had its files from a server with memory for one."""
    with running_server(f"--quota-mib={quota_mib}", STET_MEMORY=f"{3 * quota_mib + 32}M"):
        return expect_followed({file.id: file.contents for file in files}, [playback])


def check_growing_segments(quota_mib, size, slow_end, segments):
    """Each file has larger segments than the last, and another comes slowly among them all."""
    files, slow = [File(file_id, size) for file_id in range(1, 11)], File(99, size)

    def packets():
        slow_at = 0
        for file in files:
            step = 100 * file.id
            for count, offset in enumerate(range(0, size, step), 1):
                yield file.segment(offset, step)
                if count % 20 == 0:
                    yield slow.segment(slow_at, step)
                    slow_at += step

    partial, replay, done = report_after(files, b"".join(frames(packets())), quota_mib)
    assert (partial, replay) == ("partial %d %d %08x" % slow.label, f"replay 99 {slow_end} {size}")
    assert done.startswith("done ") and f" segments={segments} " in done, done


def room_for(quota, count, segment_size):
    """The largest size of `count` files that fit in `quota` at once, by NOTES.md's sums."""
    return (quota // count - 1024) // (128 + segment_size) * segment_size


def drawn_playback(rng, quota, finished):
    """Yields packets that fill the quota again and again, each time with files of another shape.

    Some bytes from each time stay for good, in files that never finish. The others' files are
    added to `finished`.
    """
    new_ids, slow, slow_at = itertools.count(1), File(0, quota), 0
    quota -= 1024
    for _ in range(16):
        step, count = int(2 ** rng.uniform(4, 11)), rng.choice([1, 1, 1, 7, 100])
        spacing = rng.choice([20, 50, 200])
        size = room_for(quota - quota // spacing, count, step)
        files = [File(next(new_ids), size) for _ in range(count)]
        offsets = range(0, size, step)
        offsets = rng.choice([offsets, offsets[::-1], [*offsets[::2], *offsets[1::2]]])
        unfinished = files[:1] if count == 100 else []
        quota -= 1024 * count
        for played, (offset, file) in enumerate(itertools.product(offsets, files), 1):
            if file in unfinished and offset == offsets[-1]:
                quota -= (len(offsets) - 1) * (128 + step)
                continue
            yield file.segment(offset, step)
            if played % spacing == 0:
                yield slow.segment(slow_at, step)
                slow_at, quota = slow_at + step, quota - 128 - step
        finished += files[len(unfinished) :]
        yield END_OF_FRAME

    # The largest file takes the most to finish, and the most holes make the longest report.
    largest = File(next(new_ids), room_for(quota, 1, LARGEST_SEGMENT))
    for offset in range(0, len(largest.contents), LARGEST_SEGMENT):
        yield largest.segment(offset, LARGEST_SEGMENT)
    finished.append(largest)
    yield END_OF_FRAME
    for hole in range(room_for(quota - 1024, 1, 1)):
        yield segment((2**32 - 1, 2**32 - 1, 0), 2**31 + 2 * hole, b"x")


def check_drawn_playback(seed, quota_mib=32):
    finished = []
    playback = b"".join(frames(drawn_playback(random.Random(seed), quota_mib * MIB, finished)))
    report = report_after(finished, playback, quota_mib)
    assert report[0].startswith("partial "), seed
    assert report[-1].endswith(" malformed=0 corrupt=0 breaks=0"), seed


def main():
    for seed in range(2):
        check_drawn_playback(seed)
    check_growing_segments(16, 6_500_000, slow_end=3_248_800, segments=199_902)
    check_growing_segments(64, 25_000_000, slow_end=12_497_900, segments=768_853)


if __name__ == "__main__":
    main()
