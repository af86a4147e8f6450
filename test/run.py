#!/usr/bin/env python3
"""Checks the built server for what a simulation can't show: real sockets, size and load."""
import concurrent.futures
import contextlib
import itertools
import random
import socket
import subprocess
import sys
import time

sys.dont_write_bytecode = True
from support.demo import MARKER, Caller, file_packets, frames, transfer
from support.encoder import coded_stream
from support.replies import expect_followed, handed_over
from support.server import ADDRESS, COMMAND, LARGEST_SEGMENT, MIB, running_server


def clean_stream(contents):
    return frames(file_packets(1, contents, [(0, len(contents))], LARGEST_SEGMENT))


def check_noisy_transfer(seed):
    originals = [random.Random(seed).randbytes(size) for size in (0, 1, 200_000)] + [MARKER * 9000]
    assert transfer(ADDRESS, originals, seed, log=lambda _: None) == originals


def check_many_callers():
    with concurrent.futures.ThreadPoolExecutor(50) as pool:
        list(pool.map(check_noisy_transfer, range(50)))


def check_large_file():
    contents = random.Random(1).randbytes(MIB + 1) * 200
    caller = Caller(ADDRESS)
    caller.send(clean_stream(contents))
    assert caller.end()[:2] == ({1: contents}, {})


def check_many_ranges():
    contents = random.Random(2).randbytes(1_000_000)
    caller = Caller(ADDRESS)
    backward = [(at, at + 1) for at in reversed(range(0, len(contents), 2))]
    caller.send(frames(file_packets(1, contents, backward)))
    assert caller.end()[:2] == ({}, {1: [(at, at + 1) for at in range(1, len(contents), 2)]})
    caller.send(clean_stream(contents))
    assert caller.end()[:2] == ({1: contents}, {})


def check_long_hunt():
    caller = Caller(ADDRESS)
    caller.send(itertools.repeat(random.Random(3).randbytes(MIB), 20))
    caller.send([(MARKER + b"\x40") * 200_000, bytes(MIB), b"\xff" * MIB])
    caller.send(clean_stream(b"found"))
    assert caller.end()[:2] == ({1: b"found"}, {})


def small_files(ids):
    return frames(each for i in ids for each in file_packets(i, b"x", [(0, 1)]))


def seconds_to_answer(caller, commands):
    started = time.perf_counter()
    caller.socket.sendall(commands)
    while not (line := caller.replies.readline()).startswith(b"done "):
        assert line, "the server closed the connection"
    return time.perf_counter() - started


def callers_with_a_past():
    """Yields callers who have each done much of one thing, and have nothing left to report."""
    count = 500_000

    caller = Caller(ADDRESS)
    caller.send(small_files(range(count)))
    assert len(caller.end()[0]) == count
    yield "many files", caller

    caller = Caller(ADDRESS)
    for file_id in range(count):
        caller.want(file_id, b"")
    assert len(caller.end()[0]) == count
    yield "many wants", caller

    caller = Caller(ADDRESS)
    scattered = [(at, at + 1) for first in (0, 1) for at in range(first, count, 2)]
    caller.send(frames(file_packets(1, bytes(count), scattered)))
    assert caller.end()[:2] == ({1: bytes(count)}, {})
    yield "many pieces", caller

    caller = Caller(ADDRESS)
    caller.send([random.Random(4).randbytes(5 * MIB), *small_files([1] * count)])
    seconds_to_answer(caller, b"report\n")
    yield "a long playback", caller


def command_for(kind, file_id):
    """A command of this kind, which leads to one short report."""
    playback = b"".join(small_files([file_id]))
    return {
        "report": b"report\n",
        "want": b"want %d 0 0\nreport\n" % file_id,
        "data": b"data %d\n%sreport\n" % (len(playback), playback),
        "end": b"end\n",
    }[kind]


def check_past_costs_nothing():
    """No command is slowed by work that's over. The best of many tries isn't moved by load."""
    new_ids, slow = itertools.count(1 << 31), []
    for past, used in callers_with_a_past():
        fresh = Caller(ADDRESS)
        for kind in ["report", "want", "data", "end"]:
            commands = [command_for(kind, next(new_ids)) for _ in range(200)]
            times = [[seconds_to_answer(who, each) for who in (used, fresh)] for each in commands]
            used_best, fresh_best = map(min, zip(*times))
            if used_best > 10 * fresh_best:
                slow.append(f"{kind} after {past}: {used_best / fresh_best:.0f} times as long")
    assert not slow, slow


def numbered_files(count, size):
    return {i: random.Random(i).randbytes(size) for i in range(1, count + 1)}


def frames_of_files(files):
    packets = (file_packets(i, contents, [(0, len(contents))]) for i, contents in files.items())
    return frames(itertools.chain.from_iterable(packets))


def play_files(caller, files):
    caller.send(frames_of_files(files))


def expect_refusal(caller, files):
    """The rest of the conversation is these files and the quota's error."""
    assert caller.replies.read() == handed_over(files) + b"error over quota\n"


def check_files_at_quota():
    caller = Caller(ADDRESS)
    play_files(caller, numbered_files(100, 1_000_000))
    caller.socket.sendall(b"end\n")
    expect_refusal(caller, numbered_files(66, 1_000_000))


def check_late_readers_at_quota():
    """Sending a little more before reading doesn't lose what the system had yet to deliver."""
    waiting = [(Caller(ADDRESS), numbered_files(count, 50_000)) for count in range(1, 20)]
    for caller, files in waiting:
        play_files(caller, files)
        for file_id in range(1025):
            caller.want(file_id, b"x")
        caller.socket.sendall(b"report\n")
    time.sleep(4)  # The listener closes a finished connection after 2 s of silence.
    for caller, files in waiting:
        caller.send([bytes(100)])
        expect_refusal(caller, files)


def check_stray_lines():
    """Much more comes behind the line before the caller reads, and it may close its side first."""
    files = numbered_files(3, 10_000_000)
    playback = b"".join(frames_of_files(files))
    for line, closes in itertools.product([b"", b"x" * 300, b"GET / HTTP/1.1\r"], [False, True]):
        caller = Caller(ADDRESS)
        caller.send([playback])
        caller.socket.sendall(line + b"\n" + playback)
        if closes:
            caller.socket.shutdown(socket.SHUT_WR)
        assert caller.replies.read() == handed_over(files) + b"error bad command\n"


def expect_all_followed(files, stream):
    """A follower gets these files, and has nothing left to replay."""
    [done] = expect_followed(files, stream)
    assert done.startswith("done "), done


def check_many_followers():
    def follow(number):
        files = numbered_files(30, 100_000 + number)
        expect_all_followed(files, frames_of_files(files))

    with concurrent.futures.ThreadPoolExecutor(8) as pool:
        list(pool.map(follow, range(8)))


def check_long_followed_command():
    """One command's files are more than its connection may hold, so they can't wait for its end."""
    files = numbered_files(100, 500_000)
    expect_all_followed(files, [b"".join(frames_of_files(files))])


def check_large_repair():
    contents = random.Random(5).randbytes(10_000_000)
    stream = coded_stream(frames(file_packets(1, contents, [(0, len(contents))])))
    stream[::101] = bytes(byte ^ 0x80 for byte in stream[::101])
    caller, started = Caller(ADDRESS), time.monotonic()
    caller.send([stream])
    files, ranges, summary = caller.end()
    assert time.monotonic() - started < 10
    assert (files, ranges) == ({1: contents}, {})
    assert summary == (
        "done frames=9249 damaged=0 alignments=1 segments=10000 malformed=0 corrupt=0 breaks=0"
        " repaired=9249 corrected=116756"
    )


def check_long_hunt_for_blocks():
    """Each false marker costs an attempt at a repair."""
    caller = Caller(ADDRESS)
    caller.send([random.Random(6).randbytes(5 * MIB), (MARKER + b"\x40") * 20_000, MARKER * 20_000])
    caller.send([coded_stream(clean_stream(b"found"))])
    assert caller.end()[:2] == ({1: b"found"}, {})


def check_full_server():
    """A caller who would exhaust the process's memory is reset, and the others carry on."""
    bystander = Caller(ADDRESS)
    bystander.send(clean_stream(b"kept"))
    with contextlib.suppress(ConnectionError):
        Caller(ADDRESS).send(clean_stream(bytes(200 * MIB)))
        raise AssertionError("the caller wasn't stopped")
    assert bystander.end()[:2] == ({1: b"kept"}, {})


def check_too_many_callers():
    """A newcomer to a full server is told so, and those who have a place keep it."""
    callers = []
    try:
        for _ in range(200):
            caller = Caller(ADDRESS)
            caller.end()
            callers.append(caller)
        raise AssertionError("nobody was turned away")
    except ConnectionError as error:
        assert str(error) == "error server full", error
    assert callers and all(caller.end()[:2] == ({}, {}) for caller in callers)


def check_port_in_use():
    assert subprocess.run(COMMAND, capture_output=True, timeout=30).returncode == 1


def check_bad_options():
    for option in ["--frame-size=10", "--frame-size=2049", "--apid=2047", "--quota-mib=0"]:
        assert subprocess.run(COMMAND + [option], capture_output=True, timeout=10).returncode == 2


def check_depth_options():
    for options, culprit in [
        ("--rs-depth 0", b"--rs-depth"),
        ("--frame-size 900 --rs-depth 9", b"--rs-depth"),
        ("--frame-size 35 --rs-depth 2", b"a multiple of 2"),
        ("--frame-size 224 --rs-depth 1", b"at most 223"),
        ("--rs-depth 1", b"at most 223"),
    ]:
        refusal = subprocess.run(COMMAND + options.split(), capture_output=True, timeout=10)
        assert (refusal.returncode, refusal.stdout) == (2, b"") and culprit in refusal.stderr, refusal
    for options in ["--frame-size 1784 --rs-depth 8", "--frame-size 11 --rs-depth 1"]:
        with running_server(*options.split()):
            assert Caller(ADDRESS).end()[:2] == ({}, {})


def main():
    check_bad_options()
    check_depth_options()
    with running_server():
        check_port_in_use()
        for check in [
            check_many_callers,
            check_large_file,
            check_many_ranges,
            check_long_hunt,
            check_past_costs_nothing,
            check_stray_lines,
        ]:
            started = time.monotonic()
            check()
            print(f"{check.__name__}: {time.monotonic() - started:.1f} s")
    with running_server("--rs-depth=5", "--randomized"):
        check_large_repair()
        check_long_hunt_for_blocks()
    with running_server("--quota-mib=64"):
        check_files_at_quota()
    with running_server("--quota-mib=1"):
        check_late_readers_at_quota()
        check_many_followers()
        check_long_followed_command()
    with running_server(STET_MEMORY="100M"):
        check_full_server()
        check_too_many_callers()


if __name__ == "__main__":
    main()
