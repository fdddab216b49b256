#!/usr/bin/env python3
"""Makes a real read of the built program, $PROGRAM, fail in the middle of a line."""
import os
import socket
import subprocess

ours, theirs = socket.socketpair()
ours.sendall(b"measure 49 100\ninharm 1")

# On Linux, closing a socket that has unread data fails its peer's read, once that has read the rest.
theirs.sendall(b"unread")
ours.close()

run = subprocess.run([os.environ["PROGRAM"]], stdin=theirs, capture_output=True, timeout=60)
assert (run.returncode, run.stdout, run.stderr) == (3, b"ok\n", b"io\n"), run
