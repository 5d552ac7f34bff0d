#!/usr/bin/env python3
"""The launch is cut short, or has barely enough files, and every request is still logged."""
import os
import shutil
import sys

sys.dont_write_bytecode = True
from support import *

MOST_HELPERS = 30
BARELY_ENOUGH = limit_files(files_needed(MOST_HELPERS))


def side_by_side(commands):
    return "".join(f"helper h{n}\nrun {command}\n" for n, command in enumerate(commands))


def main():
    write("papers/key.txt", "the key")
    rules = side_by_side(["touch ran"] * (MOST_HELPERS + 1))
    ended = run_rules(rules, preexec_fn=BARELY_ENOUGH)
    assert ended.returncode == 2 and b"limit on open files" in ended.stderr, ended.stderr
    assert not os.path.exists("ran")

    rules = side_by_side(['"$GATEKEEPER" marks m rules'] * MOST_HELPERS)
    ended = run_rules(rules, preexec_fn=BARELY_ENOUGH)
    assert ended.returncode == 0 and len(log_entries()) == 2 * MOST_HELPERS, ended.stderr
    shutil.rmtree("results")

    # Linux won't take the last command, which is too long.
    rules = side_by_side(['"$GATEKEEPER" list; sleep 60'] * (MOST_HELPERS - 1) + ["x" * 10_000_000])
    ended = run_rules(rules, preexec_fn=BARELY_ENOUGH)
    assert ended.returncode == 2 and b"can't start" in ended.stderr, ended.stderr
    assert ended.stderr.count(b" was stopped") == MOST_HELPERS - 1, ended.stderr
    entries = log_entries()
    assert len(entries) == ended.stderr.count(b'" refused: '), ended.stderr
    assert all(entry["outcome"] == "refused" and "helper" in entry for entry in entries), entries


play_part(globals())
