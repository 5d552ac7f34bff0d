#!/usr/bin/env python3
"""A helper whose marks couldn't be saved hasn't succeeded, unless it saves them afterwards."""
import os
import resource
import shutil
import subprocess
import sys

sys.dont_write_bytecode = True
from support import *

TOTAL = 'helper total\nrun "$GATEKEEPER" get-marks a/m\nafter a\n'
SKIPPED = b"total was skipped, since a didn't succeed"


def a():
    """Saves a draft, and sends its final marks without waiting for the second `ok`."""
    assert ask("marks m\n6\nann 7\nend") == b"ok\nok\n"
    connection = connect()
    connection.sendall(b"marks m\n")
    assert connection.recv(3) == b"ok\n"
    connection.sendall(b"12000\n" + b"ann 9\n" * 2000 + b"end\n")


def limit_file_size():
    resource.setrlimit(resource.RLIMIT_FSIZE, (4096, 4096))


def run(rules, **options):
    gatekeeper = start_rules(rules + TOTAL, stdout=subprocess.PIPE, stderr=subprocess.PIPE, **options)
    output, errors = gatekeeper.communicate()
    return gatekeeper.returncode, output, errors


def main():
    write("papers/key.txt", "the key")
    code, output, errors = run(play(a), preexec_fn=limit_file_size)
    assert (code, output) == (1, b"") and errors.count(SKIPPED) == 1, (code, output, errors)
    assert wait_for_file("results/marks/a/m") == "ann 7\n"

    shutil.rmtree("results")
    write("results/marks/a/m/in-the-way", "")
    write("m", "ann 7\n")
    start = 'helper a\nrun save() { "$GATEKEEPER" marks $1 m; echo "$1 $?"; }; '
    code, output, errors = run(start + "save m; save n\n")
    assert (code, output) == (1, b"m 3\nn 0\n") and SKIPPED in errors, (code, output, errors)

    code, output, errors = run(start + "save m; rm -r results/marks/a/m; save m; save .m\n")
    assert (code, output) == (0, b"m 3\nm 0\n.m 1\nann 7\n"), (code, output, errors)


play_part(globals())
