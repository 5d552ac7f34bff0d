#!/usr/bin/env python3
"""The client waits its turn while the socket has no room, for longer than a connect's 10 seconds."""
import os
import socket
import subprocess
import time

stand_in = socket.socket(socket.AF_UNIX)
stand_in.bind("socket")
stand_in.listen(0)
earlier_caller = socket.socket(socket.AF_UNIX)
earlier_caller.connect("socket")

client = subprocess.Popen(
    [os.environ["PROGRAM"], "get", "key.txt"],
    env={"GATEKEEPER_SOCKET": "socket"},
    stdout=subprocess.PIPE,
)
try:
    time.sleep(12)
    assert client.poll() is None, "the client gave up"
    stand_in.accept()
    connection, _ = stand_in.accept()
    assert connection.makefile("rb").readline() == b"get key.txt\n"
    connection.sendall(b"ok\n7\nthe keyend\n")
    assert client.communicate()[0] == b"the key" and client.returncode == 0
finally:
    client.kill()
