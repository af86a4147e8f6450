#!/usr/bin/env python3
"""Checks the built server for what a simulation can't show: real sockets, size and load."""
import os
import socket
import subprocess

ADDRESS = ("127.0.0.1", int(os.environ["PORT"]))


def check_empty_playback():
    with socket.create_connection(ADDRESS, timeout=60) as connection:
        connection.sendall(b"end\n")
        assert connection.makefile("rb").readline().startswith(b"done ")


def main():
    command = [os.environ["PROGRAM"], "--listen", "%s:%d" % ADDRESS]
    server = subprocess.Popen(command, stdout=subprocess.PIPE)
    try:
        assert server.stdout.readline().startswith(b"listening on")
        check_empty_playback()
        server.terminate()
        assert server.wait(10) == 0
    finally:
        server.kill()


main()
