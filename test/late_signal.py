#!/usr/bin/env python3
"""The gatekeeper learns of a signal and of a helper's success together, and starts no other."""
import os
import signal
import subprocess
import sys
import time

sys.dont_write_bytecode = True
from support import *

RULES = """helper first
  run sleep 0.2; touch ready; until [ -e go ]; do sleep 0.01; done
helper second
  run touch ran
  after first
"""


def main():
    write("papers/key.txt", "the key")
    for _ in range(5):
        gatekeeper = start_rules(RULES, stderr=subprocess.PIPE)
        wait_for_file("ready")
        gatekeeper.send_signal(signal.SIGSTOP)
        write("go", "")
        time.sleep(0.1)
        gatekeeper.terminate()
        gatekeeper.send_signal(signal.SIGCONT)
        _, errors = gatekeeper.communicate()
        assert gatekeeper.returncode == -signal.SIGTERM and not os.path.exists("ran")
        assert b"can't start second" not in errors, errors  # Its launch wasn't even begun.
        os.remove("ready")
        os.remove("go")


play_part(globals())
