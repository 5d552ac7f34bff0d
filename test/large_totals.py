#!/usr/bin/env python3
"""Large marks, many marks and many helpers that wait, some with few files to spare."""
import concurrent.futures
import filecmp
import os
import subprocess
import sys

sys.dont_write_bytecode = True
from support import *

LARGE, NAMES = 200_000_000, [f"m{n}" for n in range(500)]
PATH = "results/marks/scorer/large"


def scorer():
    subprocess.run([os.environ["GATEKEEPER"], "marks", "large", "large"], check=True)
    requests = [f"marks {name}\n{len(name)}\n{name}end" for name in NAMES]
    requests += [f"marks contested\n3\n{n:03}end" for n in range(100)]
    with concurrent.futures.ThreadPoolExecutor(50) as pool:
        assert set(pool.map(ask, requests)) == {b"ok\nok\n"}


def flip_last_byte():
    """Leaves the size and the time as they were."""
    before = os.stat(PATH)
    with open(PATH, "r+b") as file:
        byte = os.pread(file.fileno(), 1, LARGE - 1)[0]
        os.pwrite(file.fileno(), bytes([byte ^ 1]), LARGE - 1)
    os.utime(PATH, ns=(before.st_atime_ns, before.st_mtime_ns))


def total():
    names = sorted(NAMES + ["contested", "large"])
    assert ask("list-marks") == granted("".join(f"scorer/{name}\n" for name in names))
    assert all(ask(f"get-marks scorer/{name}") == granted(name) for name in NAMES)
    contested = read("results/marks/scorer/contested")
    assert ask("get-marks scorer/contested") == granted(contested)

    command = [os.environ["GATEKEEPER"], "get-marks", "scorer/large"]
    with open("fetched", "w") as fetched:
        subprocess.run(command, stdout=fetched, check=True)
    assert filecmp.cmp("fetched", "large", shallow=False)

    client = subprocess.Popen(command, stdout=subprocess.PIPE)
    client.stdout.read(1)
    flip_last_byte()
    client.communicate()
    assert client.returncode == 3
    refused = subprocess.run(command, stdout=subprocess.PIPE)
    assert (refused.returncode, refused.stdout) == (1, b"")


def relay(waits, **options):
    """Each helper asks as soon as it starts, and passes on the marks of the first that it names."""
    rules = 'helper h0\nrun echo 7 > m0 && "$GATEKEEPER" marks m m0\n'
    for n, named in enumerate(waits, 1):
        rules += f'helper h{n}\nafter h{named}\nrun "$GATEKEEPER" get-marks h{named}/m > m{n}'
        rules += f' && "$GATEKEEPER" marks m m{n} && echo {n}\n'
    gatekeeper = start_rules(rules, stdout=subprocess.PIPE, **options)
    started = sorted(map(int, gatekeeper.communicate()[0].split()))
    assert gatekeeper.returncode == 0 and started == list(range(1, len(waits) + 1))
    assert read(f"results/marks/h{len(waits)}/m") == "7\n"


def main():
    write("papers/key.txt", "the key")
    with open("large", "wb") as large:
        large.write(os.urandom(LARGE))
    assert start_rules(f"{play(scorer)}{play(total)}after scorer\n").wait() == 0

    relay(range(100))
    relay([0] * 200)
    relay([0] * 29, preexec_fn=limit_files(files_needed(30, at_once=29)))


play_part(globals())
