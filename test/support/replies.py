"""What the server should send, and a follower who expects it."""
import binascii
import concurrent.futures
import socket

from .demo import Caller
from .server import ADDRESS


def handed_over(files):
    return b"".join(
        b"file %d %d %08x\n%s\n" % (file_id, len(contents), binascii.crc32(contents), contents)
        for file_id, contents in files.items()
    )


def expect_followed(files, stream):
    """These files come while the stream is sent, with no command after it, and only once.

    Returns the lines of all that `end` then gets.
    """
    caller, expected = Caller(ADDRESS), handed_over(files)
    caller.socket.sendall(b"follow\n")
    with concurrent.futures.ThreadPoolExecutor(1) as pool:
        sending = pool.submit(caller.send, stream)
        assert caller.replies.read(len(expected)) == expected
        sending.result()
    caller.socket.sendall(b"end\n")
    caller.socket.shutdown(socket.SHUT_WR)
    report = caller.replies.read().decode()
    assert report.startswith(("partial ", "done ")) and report.endswith("\n")
    return report.splitlines()
