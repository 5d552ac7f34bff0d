#!/usr/bin/env python3
"""Links the key into the essays and removes the link, as fast as it can, while a helper asks."""
import collections
import os
import sys

sys.dont_write_bytecode = True
from support import *

MISSING = b"refused there's no such paper\n"
HARD_LINK = b"refused the file has a second hard link\n"


def checker():
    replies = collections.Counter(ask("get essays/ann.txt") for _ in range(3000))
    assert replies.keys() <= {MISSING, HARD_LINK}, replies


def main():
    write("papers/key.txt", "the key")
    write("papers/essays/bo.txt", "an essay")
    with open("errors", "w") as errors:
        gatekeeper = start_gatekeeper({checker: "essays/"}, stderr=errors)
    try:
        while gatekeeper.poll() is None:
            os.link("papers/key.txt", "papers/essays/ann.txt")
            os.unlink("papers/essays/ann.txt")
        assert gatekeeper.returncode == 0, read("errors")[-1000:]
    finally:
        gatekeeper.kill()


play_part(globals())
