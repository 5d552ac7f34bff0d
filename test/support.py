"""What the Python scripts share. Each script also plays its own helpers."""
import ctypes
import json
import os
import resource
import shlex
import socket
import subprocess
import sys
import time

STRANGER = b"refused the caller wasn't traced to a helper\n"
NOT_ALLOWED = b"refused the rules don't give this helper that paper\n"

# A limit on open files that leaves one helper room for only some dozens of requests.
FEW_FILES = 256


def read(path):
    with open(path) as file:
        return file.read()


def write(path, text):
    os.makedirs(os.path.dirname(path) or ".", exist_ok=True)
    with open(path + ".new", "w") as file:
        file.write(text)
    os.rename(path + ".new", path)


def wait_until(is_true):
    deadline = time.monotonic() + 60
    while not is_true():
        assert time.monotonic() < deadline, "waited too long"
        time.sleep(0.01)


def wait_for_file(path):
    """Waits for another process to write it, and returns its text."""
    wait_until(lambda: os.path.exists(path))
    return read(path)


def connect():
    connection = socket.socket(socket.AF_UNIX)
    connection.connect("results/socket")
    return connection


def ask(request, connection=None):
    with connection or connect() as opened:
        opened.sendall(request.encode() + b"\n")
        return opened.makefile("rb").read()


def begin_marks(name):
    """Returns a connection on which a save has been granted, and is waiting for its body."""
    connection = connect()
    connection.sendall(f"marks {name}\n".encode())
    assert connection.recv(3) == b"ok\n"
    return connection


def granted(text):
    return f"ok\n{len(text)}\n{text}end\n".encode()


def log_entries():
    return [json.loads(line) for line in read("results/access.log").splitlines()]


def command_for(function):
    return shlex.join([sys.executable, "-B", sys.argv[0], function.__name__])


def play(helper):
    """The lines that begin a helper, which is played by that function."""
    return f"helper {helper.__name__}\nrun exec {command_for(helper)}\n"


def run_command(results="results"):
    return [os.environ["PROGRAM"], *f"run --rules rules --papers papers --results {results}".split()]


def start_rules(rules, **options):
    write("rules", rules)
    return subprocess.Popen(run_command(), **options)


def run_rules(rules, results="results", cwd=".", **options):
    """Waits for the run to end, and returns its `returncode`, `stdout` and `stderr`."""
    write(f"{cwd}/rules", rules)
    return subprocess.run(run_command(results), cwd=cwd, capture_output=True, **options)


def start_gatekeeper(helpers, **options):
    """`helpers` maps each function that plays a helper to the pattern that it may read."""
    rules = "".join(f"{play(helper)}read {pattern}\n" for helper, pattern in helpers.items())
    return start_rules(rules, **options)


def files_needed(helpers, at_once=None, is_in_terminal=False):
    """The lowest limit on open files, as README.md gives it. By default, all run at once."""
    own_files, per_helper, per_running_helper = 32, 5 if is_in_terminal else 3, 8
    return own_files + per_helper * helpers + per_running_helper * (at_once or helpers)


def limit_files(count):
    """Returns a `preexec_fn` that lets the gatekeeper, and each helper, open only so many."""

    def prepare():
        os.setsid()  # In a terminal it would need more.
        resource.setrlimit(resource.RLIMIT_NOFILE, (count, count))

    return prepare


def prctl(option, first, second=0):
    if ctypes.CDLL(None, use_errno=True).prctl(option, *map(ctypes.c_ulong, [first, second, 0, 0])):
        raise OSError(ctypes.get_errno(), "prctl failed")


def play_part(functions):
    """Runs the function that the first argument names, or else main."""
    functions[sys.argv[1] if len(sys.argv) > 1 else "main"]()
