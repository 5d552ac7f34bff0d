#!/usr/bin/env python3
"""Uses up pids until Linux really hands one out again, in each direction."""
import os
import socket
import sys
import threading
import time

sys.dont_write_bytecode = True
from support import *


with open("/proc/sys/kernel/pid_max") as setting:
    PID_MAX = int(setting.read())


def use_pid_by_thread():
    thread = threading.Thread()
    thread.start()
    thread.join()
    return thread.native_id


def use_pid_by_fork(wanted, work):
    pid = os.fork()
    if pid == 0:
        try:
            if os.getpid() == wanted:
                work()
        finally:
            os._exit(0)
    os.waitpid(pid, 0)
    return pid


def fork_with_pid(wanted, work):
    """Runs `work` in a child that has that pid. Threads are quicker, so they go most of the way."""
    deadline = time.monotonic() + 50
    latest = use_pid_by_thread()
    while time.monotonic() < deadline:
        # After the last pid, Linux starts again at 300.
        if (wanted - latest) % (PID_MAX - 300) > 200:
            latest = use_pid_by_thread()
        elif (latest := use_pid_by_fork(wanted, work)) == wanted:
            return
    raise TimeoutError(f"pid {wanted} never came round")


def early():
    write("early.pid", str(os.getpid()))


def scorer():
    def stay():
        write("pid.taken", "")
        wait_for_file("done")

    fork_with_pid(int(wait_for_file("stranger.pid")), stay)


def connect_by_a_child():
    """Returns a connection that was made by a process that has since ended, and its pid."""
    connection = socket.socket(socket.AF_UNIX)
    pid = os.fork()
    if pid == 0:
        connection.connect("results/socket")
        os._exit(0)
    os.waitpid(pid, 0)
    return connection, pid


def main():
    if PID_MAX > 65536:
        return write(os.environ["SKIP_FILE"], "this machine has too many pids to use up")

    # The lowest pids are never handed out again, so this gets past them.
    while use_pid_by_thread() < 300:
        pass

    write("papers/key.txt", "the key")
    gatekeeper = start_gatekeeper({early: "key.txt", scorer: "key.txt"})
    try:
        # A stranger gets the pid of a helper that has ended.
        early_pid = int(wait_for_file("early.pid"))
        fork_with_pid(early_pid, lambda: write("reply", ask("get key.txt").decode()))
        assert wait_for_file("reply").encode() == STRANGER

        # The scorer's child gets the pid that a stranger's connection was made with.
        connection, stranger_pid = connect_by_a_child()
        write("stranger.pid", str(stranger_pid))
        wait_for_file("pid.taken")
        assert ask("get key.txt", connection) == STRANGER

        write("done", "")
        assert gatekeeper.wait() == 0
        assert [entry["pid"] for entry in log_entries()] == [early_pid, stranger_pid]
    finally:
        gatekeeper.kill()


play_part(globals())
