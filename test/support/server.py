"""Runs the built server, and says what it should send."""
import binascii
import contextlib
import os
import subprocess

ADDRESS = ("127.0.0.1", int(os.environ["PORT"]))
COMMAND = [os.environ["PROGRAM"], "--listen", "%s:%d" % ADDRESS]
MIB = 1 << 20
LARGEST_SEGMENT = 65520


@contextlib.contextmanager
def running_server(*options, **settings):
    command = [*COMMAND, *options]
    server = subprocess.Popen(command, stdout=subprocess.PIPE, env=os.environ | settings)
    try:
        assert server.stdout.readline().startswith(b"listening on")
        yield
        server.terminate()
        assert server.wait(10) == 0
    finally:
        server.kill()


def handed_over(files):
    return b"".join(
        b"file %d %d %08x\n%s\n" % (file_id, len(contents), binascii.crc32(contents), contents)
        for file_id, contents in files.items()
    )
