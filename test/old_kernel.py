#!/usr/bin/env python3
"""On a kernel that has no pidfd for a socket's peer, the gatekeeper refuses to start."""
import ctypes
import errno
import os
import platform
import struct
import sys

sys.dont_write_bytecode = True
from support import *

GETSOCKOPT = {"x86_64": 55, "aarch64": 209}.get(platform.machine())
SO_PEERPIDFD = 77
PR_SET_SECCOMP, PR_SET_NO_NEW_PRIVS, SECCOMP_MODE_FILTER = 22, 38, 2
LOAD, JUMP_IF_EQUAL, RETURN = 0x20, 0x15, 0x06
FAIL, ALLOW = 0x0005_0000, 0x7FFF_0000


def hide_peer_pidfd():
    """A seccomp filter gives this process the answer that Linux gave before 6.5."""
    steps = [
        (LOAD, 0, 0, 0),  # the call's number
        (JUMP_IF_EQUAL, 0, 3, GETSOCKOPT),
        (LOAD, 0, 0, 32),  # its third argument
        (JUMP_IF_EQUAL, 0, 1, SO_PEERPIDFD),
        (RETURN, 0, 0, FAIL | errno.ENOPROTOOPT),
        (RETURN, 0, 0, ALLOW),
    ]
    code = ctypes.create_string_buffer(b"".join(struct.pack("HBBI", *step) for step in steps))
    program = ctypes.create_string_buffer(struct.pack("HP", len(steps), ctypes.addressof(code)))
    prctl(PR_SET_NO_NEW_PRIVS, 1)
    prctl(PR_SET_SECCOMP, SECCOMP_MODE_FILTER, ctypes.addressof(program))


def scorer():
    write("started", "")


def main():
    if GETSOCKOPT is None:
        return write(os.environ["SKIP_FILE"], "this processor's system calls aren't listed here")

    write("papers/key.txt", "the key")
    ended = run_rules(f"{play(scorer)}read key.txt\n", preexec_fn=hide_peer_pidfd)
    assert ended.returncode == 2 and b"needs Linux 6.5" in ended.stderr, ended.stderr
    assert not os.path.exists("started") and not os.path.exists("results")


play_part(globals())
