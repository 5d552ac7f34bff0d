#!/usr/bin/env python3
"""A helper whose marks couldn't be saved hasn't succeeded, unless it saves them afterwards."""
import os
import resource
import shutil
import sys

sys.dont_write_bytecode = True
from support import *

TOTAL = 'helper total\nrun "$GATEKEEPER" get-marks a/m\nafter a\n'
SKIPPED = b"total was skipped, since a didn't succeed"


def a():
    """Saves a draft, and sends its final marks without waiting for the second `ok`."""
    assert ask("marks m\n6\nann 7\nend") == b"ok\nok\n"
    connection = begin_marks("m")
    connection.sendall(b"12000\n" + b"ann 9\n" * 2000 + b"end\n")


def limit_file_size():
    resource.setrlimit(resource.RLIMIT_FSIZE, (4096, 4096))


def main():
    write("papers/key.txt", "the key")
    ended = run_rules(play(a) + TOTAL, preexec_fn=limit_file_size)
    assert (ended.returncode, ended.stdout) == (1, b"") and ended.stderr.count(SKIPPED) == 1, ended
    assert read("results/marks/a/m") == "ann 7\n"

    shutil.rmtree("results")
    write("results/marks/a/m/in-the-way", "")
    write("m", "ann 7\n")
    start = 'helper a\nrun save() { "$GATEKEEPER" marks $1 m; echo "$1 $?"; }; '
    ended = run_rules(start + "save m; save n\n" + TOTAL)
    assert (ended.returncode, ended.stdout) == (1, b"m 3\nn 0\n") and SKIPPED in ended.stderr, ended

    ended = run_rules(start + "save m; rm -r results/marks/a/m; save m; save .m\n" + TOTAL)
    assert (ended.returncode, ended.stdout) == (0, b"m 3\nm 0\n.m 1\nann 7\n"), ended


play_part(globals())
