#!/usr/bin/env python3
"""Has Linux really hand a pid out again, in each direction."""
import ctypes
import errno
import os
import signal
import socket
import sys
import threading
import time

sys.dont_write_bytecode = True
from support import *

PID_MAX = int(read("/proc/sys/kernel/pid_max"))


def ask_for_pid(wanted, work):
    """Runs `work` in a child that has that pid, and returns 0 or else why Linux refused."""
    clone3, libc = 435, ctypes.PyDLL(None, use_errno=True)
    pid = ctypes.c_int(wanted)
    clone_args = (ctypes.c_uint64 * 10)(0, 0, 0, 0, signal.SIGCHLD, 0, 0, 0, ctypes.addressof(pid), 1)
    child = libc.syscall(clone3, clone_args, ctypes.sizeof(clone_args))
    if child < 0:
        return ctypes.get_errno()
    if child == 0:
        try:
            work()
        finally:
            os._exit(0)
    os.waitpid(child, 0)
    return 0


def may_ask_for_pids():
    """That takes a privilege, which Linux checks before it sees that this pid is in use."""
    return ask_for_pid(os.getpid(), None) == errno.EEXIST


def use_pid_by_thread():
    thread = threading.Thread()
    thread.start()
    thread.join()
    return thread.native_id


def use_pid_by_fork(wanted, work):
    pid = os.fork()
    if pid == 0:
        try:
            if os.getpid() == wanted:
                work()
        finally:
            os._exit(0)
    os.waitpid(pid, 0)
    return pid


def fork_with_pid(wanted, work):
    """Runs `work` in a child that has that pid."""
    if may_ask_for_pids():
        return wait_until(lambda: ask_for_pid(wanted, work) == 0)

    # This uses up pids until that one comes round. Threads are quicker, so they go most of the way.
    deadline = time.monotonic() + 50
    latest = use_pid_by_thread()
    while time.monotonic() < deadline:
        # After the last pid, Linux starts again at 300.
        if (wanted - latest) % (PID_MAX - 300) > 200:
            latest = use_pid_by_thread()
        elif (latest := use_pid_by_fork(wanted, work)) == wanted:
            return
    raise TimeoutError(f"pid {wanted} never came round")


def early():
    write("early.pid", str(os.getpid()))


def scorer():
    def stay():
        write("pid.taken", "")
        wait_for_file("done")

    fork_with_pid(int(wait_for_file("stranger.pid")), stay)


def connect_by_a_child():
    """Returns a connection that was made by a process that has since ended, and its pid."""
    connection = socket.socket(socket.AF_UNIX)
    pid = os.fork()
    if pid == 0:
        connection.connect("results/socket")
        os._exit(0)
    os.waitpid(pid, 0)
    return connection, pid


def main():
    if PID_MAX > 65536 and not may_ask_for_pids():
        return write(os.environ["SKIP_FILE"], "too many pids to use up, and no right to choose one")

    # The lowest pids are never handed out again, so this gets past them.
    while use_pid_by_thread() < 300:
        pass

    write("papers/key.txt", "the key")
    gatekeeper = start_gatekeeper({early: "key.txt", scorer: "key.txt"})
    try:
        # A stranger gets the pid of a helper that has ended.
        early_pid = int(wait_for_file("early.pid"))
        fork_with_pid(early_pid, lambda: write("reply", ask("get key.txt").decode()))
        assert read("reply").encode() == STRANGER

        # The scorer's child gets the pid that a stranger's connection was made with.
        connection, stranger_pid = connect_by_a_child()
        write("stranger.pid", str(stranger_pid))
        wait_for_file("pid.taken")
        assert ask("get key.txt", connection) == STRANGER

        write("done", "")
        assert gatekeeper.wait() == 0
        assert [entry["pid"] for entry in log_entries()] == [early_pid, stranger_pid]
    finally:
        gatekeeper.kill()


play_part(globals())
