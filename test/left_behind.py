#!/usr/bin/env python3
"""Helpers end with requests under way, and those that wait for them start at the right time."""
import fcntl
import os
import socket
import sys
import time

sys.dont_write_bytecode = True
from support import *

LARGE = b"ann 7\n" * 10_000_000


def hasty():
    """Waits for no save's last reply."""
    connections = [begin_marks(name) for name in ["cut", "large", *range(50)]]
    for connection, body in zip(connections, [None, LARGE] + [b"ann 7"] * 50):
        connection.sendall(b"%d\n%bend\n" % (len(body), body) if body else b"5\nann")
    os._exit(0)


def after_hasty():
    names = [name for name in os.listdir("results/marks/hasty") if name[0] != "."]
    assert sorted(names) == sorted(["large", *map(str, range(50))]), names
    assert os.path.getsize("results/marks/hasty/large") == len(LARGE)


def giver():
    """Hands a save that's half sent to a helper that outlives it."""
    connection = begin_marks("handed")
    connection.sendall(b"5\nann")
    wait_for_file("listening")
    with socket.socket(socket.AF_UNIX) as other:
        other.connect("taker")
        socket.send_fds(other, [b"."], [connection.fileno()])


def taker():
    listener = socket.create_server("taker", family=socket.AF_UNIX)
    write("listening", "")
    connection = socket.socket(fileno=socket.recv_fds(listener.accept()[0], 1, 1)[1][0])
    wait_for_file("follower.started")
    connection.sendall(b" 7end\n")
    assert connection.recv(3) == b"ok\n"
    write("taker.done", "")


def follower():
    write("follower.started", "")
    wait_for_file("taker.done")


def deaf():
    """Is traced, but ends before its grant is logged, and so before any reply."""
    wait_for_file("log.locked")
    connection = connect()
    connection.sendall(b"marks m\n5\nann 7end\n")
    time.sleep(2)
    write("deaf.done", "")


def after_deaf():
    assert os.listdir("results/marks/deaf") == ["m"]


def lister():
    """Ends while its list is being made."""
    os.symlink("0", "papers/scripts/late")
    connection = connect()
    connection.sendall(b"list\n")
    time.sleep(0.02)
    os._exit(0)


def main():
    write("papers/key.txt", "the key")
    assert start_rules(f"{play(hasty)}{play(after_hasty)}after hasty\n").wait() == 0
    assert start_rules(f"{play(giver)}{play(taker)}{play(follower)}after giver\n").wait() == 0

    with open("results/access.log") as log:
        fcntl.flock(log, fcntl.LOCK_EX)
        write("log.locked", "")
        gatekeeper = start_rules(f"{play(deaf)}{play(after_deaf)}after deaf\n")
        wait_for_file("deaf.done")
        time.sleep(0.5)
    assert gatekeeper.wait() == 0

    # On a busy machine it may end before it's traced, and then the list wasn't its own.
    for n in range(5000):
        write(f"papers/scripts/{n}/q1", "")
    rules = f"{play(lister)}read scripts/*/q1\nhelper total\nrun touch ran\nafter lister\n"
    exit_code = start_rules(rules).wait()
    was_traced = log_entries()[-1].get("helper") == "lister"
    assert (exit_code, os.path.exists("ran")) == ((1, False) if was_traced else (0, True))


play_part(globals())
