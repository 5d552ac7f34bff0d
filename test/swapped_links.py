#!/usr/bin/env python3
"""Swaps a file and a folder with links, as fast as it can, while a helper asks for them."""
import collections
import ctypes
import os
import sys

sys.dont_write_bytecode = True
from support import *

AT_FDCWD, RENAME_EXCHANGE = -100, 2
LINK = b"refused the path has a symbolic link in it\n"
BRIEF_LINK = b"refused the file's permissions forbid it, or its path had a link in it just then\n"


def checker():
    write("started", "")
    for path in ["essays/ann.txt", "essays/late/ann.txt"]:
        replies = collections.Counter()

        # Both answers have to come often, or the race wasn't run.
        while min(replies[granted("an essay")], replies[LINK]) < 200:
            reply = ask(f"get {path}")
            assert reply in (granted("an essay"), LINK, BRIEF_LINK), reply
            replies[reply] += 1
            assert replies.total() < 20000, replies


def main():
    write("papers/essays/ann.txt", "an essay")
    write("papers/essays/late/ann.txt", "an essay")
    write("outside/ann.txt", "a secret")
    os.symlink(os.path.abspath("outside/ann.txt"), "papers/essays/ann.txt.link")
    os.symlink("../../outside", "papers/essays/late.link")

    rename = ctypes.CDLL(None).renameat2
    gatekeeper = start_gatekeeper({checker: "essays/"})
    try:
        wait_for_file("started")  # A swap during the check of the rules could stop the run there.
        while gatekeeper.poll() is None:
            for name in [b"papers/essays/ann.txt", b"papers/essays/late"]:
                assert rename(AT_FDCWD, name, AT_FDCWD, name + b".link", RENAME_EXCHANGE) == 0
        assert gatekeeper.returncode == 0
    finally:
        gatekeeper.kill()


play_part(globals())
