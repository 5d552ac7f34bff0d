#!/usr/bin/env python3
"""A caller that Linux won't confirm gets nothing, even though it can be traced to a helper."""
import os
import socket
import sys

sys.dont_write_bytecode = True
from support import *


def scorer():
    assert ask("get key.txt") == granted("the key")

    # The child that connected has ended. It's still in /proc, since it hasn't been waited for.
    connection = socket.socket(socket.AF_UNIX)
    child = os.fork()
    if child == 0:
        connection.connect("results/socket")
        os._exit(0)
    os.waitid(os.P_PID, child, os.WEXITED | os.WNOWAIT)
    assert ask("get key.txt", connection) == STRANGER


def main():
    write("papers/key.txt", "the key")
    assert start_gatekeeper({scorer: "key.txt"}).wait() == 0
    assert [entry["outcome"] for entry in log_entries()] == ["granted", "refused"]


play_part(globals())
