"""What the Python scripts share. Each script also plays its own helpers."""
import ctypes
import json
import os
import resource
import shlex
import socket
import subprocess
import sys
import time

STRANGER = b"refused the caller wasn't traced to a helper\n"
NOT_ALLOWED = b"refused the rules don't give this helper that paper\n"


def write(path, text):
    os.makedirs(os.path.dirname(path) or ".", exist_ok=True)
    with open(path + ".new", "w") as file:
        file.write(text)
    os.rename(path + ".new", path)


def wait_until(is_true):
    deadline = time.monotonic() + 60
    while not is_true():
        assert time.monotonic() < deadline, "waited too long"
        time.sleep(0.01)


def wait_for_file(path):
    wait_until(lambda: os.path.exists(path))
    with open(path) as file:
        return file.read()


def connect():
    connection = socket.socket(socket.AF_UNIX)
    connection.connect("results/socket")
    return connection


def ask(request, connection=None):
    with connection or connect() as opened:
        opened.sendall(request.encode() + b"\n")
        return opened.makefile("rb").read()


def granted(text):
    return f"ok\n{len(text)}\n{text}end\n".encode()


def log_entries():
    with open("results/access.log") as log:
        return [json.loads(line) for line in log]


def command_for(function):
    return shlex.join([sys.executable, "-B", sys.argv[0], function.__name__])


def play(helper):
    """The lines that begin a helper, which is played by that function."""
    return f"helper {helper.__name__}\nrun exec {command_for(helper)}\n"


def start_rules(rules, **options):
    write("rules", rules)
    arguments = "run --rules rules --papers papers --results results".split()
    return subprocess.Popen([os.environ["PROGRAM"], *arguments], **options)


def start_gatekeeper(helpers, **options):
    """`helpers` maps each function that plays a helper to the pattern that it may read."""
    rules = "".join(f"{play(helper)}read {pattern}\n" for helper, pattern in helpers.items())
    return start_rules(rules, **options)


def limit_files(count):
    """Returns a `preexec_fn` that lets the gatekeeper, and each helper, open only so many."""

    def prepare():
        os.setsid()  # In a terminal it would need more.
        resource.setrlimit(resource.RLIMIT_NOFILE, (count, count))

    return prepare


def prctl(option, first, second=0):
    if ctypes.CDLL(None, use_errno=True).prctl(option, *map(ctypes.c_ulong, [first, second, 0, 0])):
        raise OSError(ctypes.get_errno(), "prctl failed")


def play_part(functions):
    """Runs the function that the first argument names, or else main."""
    functions[sys.argv[1] if len(sys.argv) > 1 else "main"]()
