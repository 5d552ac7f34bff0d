#!/usr/bin/env python3
"""More marks come at once than the gatekeeper has files for, and all are saved and logged."""
import collections
import sys
import time

sys.dont_write_bytecode = True
from support import *

SENDERS = 200


def scorer():
    connections = [connect() for _ in range(SENDERS)]
    for n, connection in enumerate(connections):
        connection.sendall(f"marks {n}\n6\nann".encode())

    time.sleep(1)  # Each save that has begun keeps its files open meanwhile.
    for connection in connections:
        connection.sendall(b" 71end\n")
    for connection in connections:
        assert connection.makefile("rb").read() == b"ok\nok\n"


def main():
    write("papers/key.txt", "the key")
    assert start_gatekeeper({scorer: "key.txt"}, preexec_fn=limit_files(FEW_FILES)).wait() == 0
    assert all(read(f"results/marks/scorer/{n}") == "ann 71" for n in range(SENDERS))
    outcomes = collections.Counter(entry["outcome"] for entry in log_entries())
    assert outcomes == {"granted": SENDERS, "saved": SENDERS}, outcomes


play_part(globals())
