#!/usr/bin/env python3
"""A crowd of requests is still waiting when the run ends, and each one is logged."""
import os
import resource
import shutil
import signal
import subprocess
import sys

sys.dont_write_bytecode = True
from support import *

_, MOST_FILES = resource.getrlimit(resource.RLIMIT_NOFILE)
resource.setrlimit(resource.RLIMIT_NOFILE, (MOST_FILES, MOST_FILES))
CROWD = min(3000, MOST_FILES - 100, int(read("/proc/sys/net/core/somaxconn")))

# Every other caller says nothing.
REQUESTS = [f"get essays/{n}" if n % 2 else "" for n in range(CROWD)]


def send_requests():
    connections = [connect() for _ in REQUESTS]
    for connection, request in zip(connections, REQUESTS):
        if request:
            connection.sendall(request.encode() + b"\n")
    return connections


def hasty():
    send_requests()


def patient():
    write("results/started", "")
    wait_for_file("results/done")


def check_log():
    entries = log_entries()
    assert sorted(entry["request"] for entry in entries) == sorted(REQUESTS), len(entries)
    assert all(entry["outcome"] == "refused" for entry in entries)
    assert not os.path.exists("results/socket")
    shutil.rmtree("results")


def end_with_a_crowd(prepare, is_signaled):
    gatekeeper = start_gatekeeper({patient: "key.txt"}, preexec_fn=prepare, stderr=subprocess.DEVNULL)
    try:
        wait_for_file("results/started")
        _connections = send_requests()
        if is_signaled:
            gatekeeper.terminate()
        else:
            write("results/done", "")
        assert gatekeeper.wait(60) == (-signal.SIGTERM if is_signaled else 0)
    finally:
        gatekeeper.kill()


def main():
    write("papers/key.txt", "the key")
    assert start_gatekeeper({hasty: "key.txt"}, stderr=subprocess.DEVNULL).wait() == 0
    check_log()

    # With few files, the gatekeeper takes only some callers, and the rest wait to be accepted.
    for prepare in [None, limit_files(FEW_FILES)]:
        for is_signaled in [False, True]:
            end_with_a_crowd(prepare, is_signaled)
            check_log()


play_part(globals())
