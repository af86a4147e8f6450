"""Runs the built server."""
import contextlib
import os
import subprocess

ADDRESS = ("127.0.0.1", int(os.environ["PORT"]))
COMMAND = [os.environ["PROGRAM"], "--listen", "%s:%d" % ADDRESS]
MIB = 1 << 20
LARGEST_SEGMENT = 65520


@contextlib.contextmanager
def running_server(*options, **settings):
    command = [*COMMAND, *options]
    server = subprocess.Popen(command, stdout=subprocess.PIPE, env=os.environ | settings)
    try:
        assert server.stdout.readline().startswith(b"listening on")
        yield
        server.terminate()
        assert server.wait(10) == 0
    finally:
        server.kill()
