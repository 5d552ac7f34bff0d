#!/usr/bin/env python3
"""A file that changes while it's sent isn't accepted, though its size and time stay the same."""
import mmap
import os
import socket
import subprocess
import sys

sys.dont_write_bytecode = True
from support import *

SIZE = 2_000_000


def by_copying(path):
    """Fills the file with A, and returns a function that fills it with B."""
    write(path, "A" * SIZE)
    write("new", "B" * SIZE)
    subprocess.run(["touch", "-r", path, "new"], check=True)
    return lambda: subprocess.run(["cp", "-p", "new", path], check=True)


def by_mapping(path):
    write(path, "-" * SIZE)
    with open(path, "r+b") as file:
        mapping = mmap.mmap(file.fileno(), SIZE)
    mapping[:] = b"A" * SIZE
    return lambda: mapping.__setitem__(slice(None), b"B" * SIZE)


def get_while(change):
    command = [os.environ["GATEKEEPER"], "get", "big"]
    client = subprocess.Popen(command, stdout=subprocess.PIPE)
    client.stdout.read(1)
    change()
    client.communicate()
    assert client.returncode == 3, client.returncode
    assert subprocess.check_output(command) == b"B" * SIZE


def send_marks_while(change):
    """Stands between the client and the gatekeeper, to hold the client up."""
    with socket.create_server("between", family=socket.AF_UNIX) as listener, connect() as gatekeeper:
        command = [os.environ["GATEKEEPER"], "marks", "m", "m"]
        client = subprocess.Popen(command, env={"GATEKEEPER_SOCKET": "between"})
        with listener.accept()[0] as caller:
            gatekeeper.sendall(caller.recv(99))
            caller.sendall(gatekeeper.recv(3))
            sent = b""
            while b"A" not in sent:
                sent += caller.recv(99)
            change()
            while not sent.endswith(b"end\n") and (piece := caller.recv(SIZE)):
                sent += piece
        gatekeeper.sendall(sent)
        gatekeeper.shutdown(socket.SHUT_WR)
        assert gatekeeper.recv(99).startswith(b"failed ")
    os.remove("between")
    assert client.wait() == 3 and read("results/marks/scorer/m") == "ann 7"


def scorer():
    assert ask("marks m\n5\nann 7end") == b"ok\nok\n"
    for prepare in [by_copying, by_mapping]:
        get_while(prepare("papers/big"))
        send_marks_while(prepare("m"))


def main():
    write("papers/big", "")
    assert start_gatekeeper({scorer: "big"}).wait() == 0


play_part(globals())
