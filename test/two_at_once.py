#!/usr/bin/env python3
"""At the lowest limit on open files that lets a run start, each helper has room for two requests."""
import re
import sys

sys.dont_write_bytecode = True
from support import *

TOO_FEW_FILES, PLENTY_OF_FILES = 40, 1000

# This is too long to be sent before the first essay is asked for.
REGISTER = ("ann " + "x" * 300_000 + "\n") * 3
MARK = '"$GATEKEEPER" get register.txt | while read -r who rest; do "$GATEKEEPER" get "essays/$who"; done'


def with_marks_open():
    connection = begin_marks("m")
    assert ask("get essays/ann") == granted("an essay\n")
    assert ask("1\n7end", connection) == b"ok\n"


def run_with_fewest_files(rules):
    """Returns that limit, which each lower one has to ask for, and what the helpers printed."""
    asked_for = set()
    for limit in range(TOO_FEW_FILES, PLENTY_OF_FILES):
        ended = run_rules(rules, preexec_fn=limit_files(limit), timeout=30)
        if ended.returncode != 2:
            break
        assert ended.stdout == b""
        asked_for.add(int(re.search(rb"ulimit -Hn to (\d+)", ended.stderr)[1]))
    assert (ended.returncode, ended.stderr) == (0, b""), ended.stderr
    assert asked_for == {limit}, asked_for
    return limit, ended.stdout


def main():
    write("papers/register.txt", REGISTER)
    write("papers/essays/ann", "an essay\n")
    rules = "".join(f"helper h{n}\nrun {MARK}\nread register.txt\nread essays/\n" for n in range(4))
    assert run_with_fewest_files(rules) == (files_needed(4), b"an essay\n" * 12)

    waiting = "".join(f"helper h{n}\nrun true\nafter with_marks_open\n" for n in range(20))
    run_with_fewest_files(f"{play(with_marks_open)}read essays/\n{waiting}")

    chain = "".join(f"helper h{n + 1}\nrun true\nafter h{n}\n" for n in range(9))
    rules = f"helper h0\nrun true\n{chain}"
    assert run_with_fewest_files(rules) == (files_needed(10, at_once=1), b"")


play_part(globals())
