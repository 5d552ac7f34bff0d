#!/usr/bin/env python3
"""A caller that Linux won't confirm gets nothing, even though it can be traced to a helper."""
import os
import socket
import subprocess
import sys

sys.dont_write_bytecode = True
from support import *


PR_SET_DUMPABLE, PR_CAPBSET_DROP, CAP_SYS_PTRACE = 4, 24, 19


def give_up_ptrace():
    """This is the privilege that lets root, and no ordinary user, see a non-dumpable process."""
    if os.geteuid() == 0:
        prctl(PR_CAPBSET_DROP, CAP_SYS_PTRACE)


def scorer():
    assert ask("get key.txt") == granted("the key")

    # The child that connected has ended. It's still in /proc, since it hasn't been waited for.
    connection = socket.socket(socket.AF_UNIX)
    child = os.fork()
    if child == 0:
        connection.connect("results/socket")
        os._exit(0)
    os.waitid(os.P_PID, child, os.WEXITED | os.WNOWAIT)
    assert ask("get key.txt", connection) == STRANGER

    prctl(PR_SET_DUMPABLE, 0)
    assert ask("get key.txt") == STRANGER

    # The client is a new program, which is dumpable again, so the helper can still ask by that.
    assert subprocess.check_output([os.environ["GATEKEEPER"], "get", "key.txt"]) == b"the key"


def main():
    write("papers/key.txt", "the key")
    ended = run_rules(f"{play(scorer)}read key.txt\n", preexec_fn=give_up_ptrace)
    assert ended.returncode == 0 and ended.stderr.count(b"non-dumpable") == 1, ended.stderr
    outcomes = [entry["outcome"] for entry in log_entries()]
    assert outcomes == ["granted", "refused", "refused", "granted"]


play_part(globals())
