#!/usr/bin/env python3
"""In a terminal, what a helper prints appears, and nothing that it does there holds up the run."""
import os
import pty
import select
import signal
import sys

sys.dont_write_bytecode = True
from support import *

RUN = '"$PROGRAM" run --rules rules --papers papers --results results'


class Terminal:
    """Runs one helper in a new terminal, where a job in the background may not print."""

    def __init__(self, command, redirection=""):
        write("rules", f"helper a\nrun {command}\n")
        self.shown = b""
        self.pid, self.master = pty.fork()
        if self.pid == 0:
            line = f"stty tostop rows 24 columns 80; TERM=xterm exec {RUN} {redirection}"
            os.execvp("sh", ["sh", "-c", line])

    def read(self):
        """Returns False once the terminal has closed."""
        if not select.select([self.master], [], [], 30)[0]:
            os.kill(self.pid, signal.SIGKILL)
            raise AssertionError(f"the run hung on {wait_for_file('rules')!r}: {self.shown}")
        try:
            self.shown += os.read(self.master, 65536)
            return True
        except OSError:
            return False

    def finish(self):
        while self.read():
            pass
        os.close(self.master)
        return os.waitstatus_to_exitcode(os.waitpid(self.pid, 0)[1])


def main():
    write("papers/key.txt", "the key")
    write("m", "ann 7\n")
    terminal = Terminal('echo marking; read -r word < /dev/tty; "$GATEKEEPER" marks m m')
    assert (terminal.finish(), terminal.shown) == (0, b"marking\r\n"), terminal.shown
    assert wait_for_file("results/marks/a/m") == "ann 7\n"


play_part(globals())
