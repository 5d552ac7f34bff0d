#!/usr/bin/env python3
"""Real processes claim to be the scorer, and are taken for who they are."""
import os
import signal
import sys

sys.dont_write_bytecode = True
from support import *


def pose_as_scorer():
    """Takes the scorer's name, and then one that reads like the scorer's child in /proc."""
    scorer_pid = wait_for_file("scorer.pid")
    for name in ["scorer", f") S {scorer_pid} "]:
        with open("/proc/self/comm", "w") as comm:
            comm.write(name)
        yield ask("get key.txt")


def scorer():
    write("scorer.pid", str(os.getpid()))

    # An orphan in a session of its own is still the scorer's.
    if os.fork() == 0:
        os.setsid()
        parent = os.getpid()
        if os.fork() == 0:
            wait_until(lambda: os.getppid() != parent)
            write("orphan.reply", ask("get key.txt").decode())
        os._exit(0)

    os.wait()
    assert wait_for_file("orphan.reply").encode() == granted("the key")
    wait_for_file("never")


def checker():
    assert list(pose_as_scorer()) == [NOT_ALLOWED, NOT_ALLOWED]
    write("checker.done", "")


def main():
    write("papers/key.txt", "the key")
    write("papers/essays/ann.txt", "an essay")
    gatekeeper = start_gatekeeper({scorer: "key.txt", checker: "essays/"})
    try:
        assert list(pose_as_scorer()) == [STRANGER, STRANGER]
        wait_for_file("checker.done")
        assert wait_for_file("orphan.reply").encode() == granted("the key")
    finally:
        gatekeeper.terminate()

    assert gatekeeper.wait() == -signal.SIGTERM
    assert not os.path.exists(f"/proc/{read('scorer.pid')}")
    assert sorted((entry["outcome"], entry.get("helper", "")) for entry in log_entries()) == [
        ("granted", "scorer"),
        ("refused", ""),
        ("refused", ""),
        ("refused", "checker"),
        ("refused", "checker"),
    ]


play_part(globals())
