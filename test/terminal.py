#!/usr/bin/env python3
"""In a terminal, what a helper prints appears, and nothing that it does there holds up the run."""
import itertools
import os
import pty
import select
import shlex
import shutil
import signal
import sys
import termios
import time
import tty

sys.dont_write_bytecode = True
from support import *

RUN = shlex.join(run_command())


class Terminal:
    """Runs one helper in a new terminal, where a job in the background may not print."""

    def __init__(self, command, redirection="", setup=""):
        write("rules", f"helper a\nrun {command}\n")
        self.shown = b""
        self.pid, self.master = pty.fork()
        if self.pid == 0:
            line = f"stty tostop rows 24 columns 80; {setup} TERM=xterm exec {RUN} {redirection}"
            os.execvp("sh", ["sh", "-c", line])

    def read(self):
        """Returns False once the terminal has closed."""
        if not select.select([self.master], [], [], 30)[0]:
            os.kill(self.pid, signal.SIGKILL)
            raise AssertionError(f"the run hung on {read('rules')!r}: {self.shown}")
        try:
            self.shown += os.read(self.master, 65536)
            return True
        except OSError:
            return False

    def finish(self):
        while self.read():
            pass
        os.close(self.master)
        return os.waitstatus_to_exitcode(os.waitpid(self.pid, 0)[1])


def use_every_way():
    """Prints, sets modes and reads on each way to a terminal, whatever it does with its signals."""
    handlers = [signal.SIG_DFL, signal.SIG_IGN, lambda *_: None]
    streams = [0, 1, 2, os.open("/dev/tty", os.O_RDWR)]
    for handler, stream, is_raw in itertools.product(handlers, streams, [False, True]):
        signal.signal(signal.SIGTTIN, handler)
        signal.signal(signal.SIGTTOU, handler)
        modes = termios.tcgetattr(stream) if os.isatty(stream) else None
        if modes and is_raw:
            tty.setraw(stream, termios.TCSANOW)
        if stream != 0:
            os.write(stream, b"<%d>" % min(stream, 3))
        try:
            if modes:
                select.select([stream], [], [])
            assert b"typed" not in os.read(stream, 99)
        except OSError:
            pass
        if modes:
            termios.tcsetattr(stream, termios.TCSANOW, modes)


def check_every_way():
    command = f"exec {command_for(use_every_way)}"
    for out, errors in itertools.product(["", "> out"], ["", "2> errors"]):
        terminal = Terminal(command, f"{out} {errors}")
        os.write(terminal.master, b"typed\n")
        assert terminal.finish() == 0, terminal.shown
        in_out = read("out").encode() if out else terminal.shown
        in_errors = read("errors").encode() if errors else terminal.shown
        in_prompts = in_errors if out else terminal.shown
        counts = in_out.count(b"<1>"), in_errors.count(b"<2>"), in_prompts.count(b"<3>")
        assert counts == (6, 6, 6), (out, errors, counts)


def check_real_programs():
    write("long", "".join(f"line {n}\n" for n in range(100_000)))
    for pager in filter(shutil.which, ["cat", "more", "less"]):
        terminal = Terminal(f"{pager} < long; echo done >&2")
        assert terminal.finish() == 0
        assert terminal.shown.endswith(b"line 99999\r\ndone\r\n"), terminal.shown[-99:]
        assert terminal.shown.count(b"line") == 100_000

    for command, words in [
        (f"{sys.executable} -c 'import getpass; getpass.getpass()'", b"Password"),
        ("ssh-keygen -t ed25519 -f key", b"passphrase"),
        ("timeout 60 echo marking", b"marking"),
        ("bash -ic 'echo marking'", b"marking"),
    ]:
        if shutil.which(command.split()[0]):
            terminal = Terminal(f"{command}; true")
            assert terminal.finish() == 0 and words in terminal.shown, terminal.shown


def slow_to_stop():
    def clean_up(*_):
        time.sleep(0.5)
        print("x" * 200_000, "cleaned up")
        sys.exit()

    signal.signal(signal.SIGTERM, clean_up)
    print("ready", flush=True)
    time.sleep(60)


def check_ctrl_c():
    """It works though a helper has turned it off, and the helper has its time to clean up."""
    command = command_for(slow_to_stop)
    terminal = Terminal(f"stty -isig < /dev/tty; {command}; true")
    while b"ready" not in terminal.shown:
        assert terminal.read(), terminal.shown
    os.write(terminal.master, b"\x03")
    assert terminal.finish() == -signal.SIGINT
    assert terminal.shown.endswith(b"cleaned up\r\ngatekeeper: a was stopped\r\n"), terminal.shown[-99:]


def check_ctrl_c_in_a_flood():
    terminal = Terminal("yes > /dev/tty & yes")
    while len(terminal.shown) < 500_000:
        assert terminal.read(), terminal.shown
    os.write(terminal.master, b"\x03")
    assert terminal.finish() == -signal.SIGINT
    assert terminal.shown.endswith(b"gatekeeper: a was stopped\r\n"), terminal.shown[-99:]


def check_leftovers():
    """An orphan is still traced to its helper, and killed when that ends."""
    orphan = 'sleep 0.2; "$GATEKEEPER" marks n m; echo $$ > pid; exec sleep 60'
    terminal = Terminal(f"(sh -c '{orphan}' &); until [ -s pid ]; do sleep 0.01; done; exit 3")
    assert terminal.finish() == 1

    # Stet's runtime says that it killed something, as it does outside a terminal.
    said = [line for line in terminal.shown.splitlines() if not line.startswith(b"Exec: ")]
    assert said == [b"gatekeeper: a failed with exit code 3"], terminal.shown
    assert os.path.exists("results/marks/a/n")
    assert not os.path.exists(f"/proc/{read('pid').strip()}")


def check_fewest_files():
    """Forty helpers each have two saves open at once."""
    command = f"exec {command_for(two_saves)}\n"
    command += "".join(f"helper h{n}\nrun {command}" for n in range(39))
    enough = files_needed(40, is_in_terminal=True)
    terminal = Terminal(command, setup=f"ulimit -n {enough - 1};")
    assert terminal.finish() == 2 and b"ulimit -Hn to %d " % enough in terminal.shown
    os.mkdir("arrived")
    terminal = Terminal(command, setup=f"ulimit -n {enough};")
    assert (terminal.finish(), terminal.shown) == (0, b""), terminal.shown


def two_saves():
    connections = [begin_marks(name) for name in range(2)]
    os.mkdir(f"arrived/{os.getpid()}")
    wait_until(lambda: len(os.listdir("arrived")) == 40)
    assert [ask("1\n7end", connection) for connection in connections] == [b"ok\n"] * 2


def main():
    write("papers/key.txt", "the key")
    write("m", "ann 7\n")
    terminal = Terminal('echo marking; read -r word < /dev/tty; "$GATEKEEPER" marks m m')
    assert (terminal.finish(), terminal.shown) == (0, b"marking\r\n"), terminal.shown
    assert read("results/marks/a/m") == "ann 7\n"

    check_every_way()
    check_real_programs()
    check_ctrl_c()
    check_ctrl_c_in_a_flood()
    check_leftovers()
    check_fewest_files()


play_part(globals())
