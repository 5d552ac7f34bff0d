#!/usr/bin/env python3
"""At the lowest limit on open files that lets a run start, each helper has room for two requests."""
import re
import subprocess
import sys

sys.dont_write_bytecode = True
from support import *

# This is too long to be sent before the first essay is asked for.
REGISTER = ("ann " + "x" * 300_000 + "\n") * 3
MARK = '"$GATEKEEPER" get register.txt | while read -r who rest; do "$GATEKEEPER" get "essays/$who"; done'


def with_marks_open():
    connection = connect()
    connection.sendall(b"marks m\n")
    assert connection.recv(3) == b"ok\n"
    assert ask("get essays/ann") == granted("an essay\n")
    assert ask("1\n7end", connection) == b"ok\n"


def run_with_fewest_files(rules):
    """Returns that limit, which each lower one has to ask for, and what the helpers printed."""
    asked_for = set()
    for limit in range(40, 1000):
        gatekeeper = start_rules(
            rules, preexec_fn=limit_files(limit), stdout=subprocess.PIPE, stderr=subprocess.PIPE
        )
        try:
            output, errors = gatekeeper.communicate(timeout=30)
        finally:
            gatekeeper.kill()
        if gatekeeper.returncode != 2:
            break
        assert output == b""
        asked_for.add(int(re.search(rb"ulimit -Hn to (\d+)", errors)[1]))
    assert (gatekeeper.returncode, errors) == (0, b""), errors
    assert asked_for == {limit}, asked_for
    return limit, output


def main():
    write("papers/register.txt", REGISTER)
    write("papers/essays/ann", "an essay\n")
    rules = "".join(f"helper h{n}\nrun {MARK}\nread register.txt\nread essays/\n" for n in range(4))
    assert run_with_fewest_files(rules) == (32 + 11 * 4, b"an essay\n" * 12)

    waiting = "".join(f"helper h{n}\nrun true\nafter with_marks_open\n" for n in range(20))
    run_with_fewest_files(f"{play(with_marks_open)}read essays/\n{waiting}")

    chain = "".join(f"helper h{n + 1}\nrun true\nafter h{n}\n" for n in range(9))
    assert run_with_fewest_files(f"helper h0\nrun true\n{chain}") == (32 + 3 * 10 + 8, b"")


play_part(globals())
