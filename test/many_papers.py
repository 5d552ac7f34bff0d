#!/usr/bin/env python3
"""The check on a real disk with thousands of candidates, some of whom are hidden."""
import os
import sys

sys.dont_write_bytecode = True
from support import *

PR_CAPBSET_DROP, CAP_DAC_OVERRIDE, CAP_DAC_READ_SEARCH = 24, 1, 2
CANDIDATES = [f"scripts/{n:04}" for n in range(5000)]
LINKS = [f"scripts/late-{n:04}" for n in range(2000)]

RULES = """helper idle
  run true
helper checker
  run "$GATEKEEPER" list
  read scripts/*/q1.txt
  # read resits/
""" + "".join(f"  read {folder}/q1.txt\n" for folder in CANDIDATES[-500:])

SHUT_AND_LIST = 'chmod 100 papers/scripts/0000; "$GATEKEEPER" list; echo $?'
WAITING = "helper total\nrun echo total\nafter checker\n"


def obey_modes():
    if os.geteuid() == 0:
        prctl(PR_CAPBSET_DROP, CAP_DAC_OVERRIDE)
        prctl(PR_CAPBSET_DROP, CAP_DAC_READ_SEARCH)


def main():
    for folder in CANDIDATES:
        write(f"papers/{folder}/q1.txt", "")
    ended = run_rules(RULES, preexec_fn=obey_modes, text=True)
    assert ended.returncode == 0, ended.stderr
    assert ended.stdout.splitlines() == [f"{folder}/q1.txt" for folder in CANDIDATES]

    # A folder that's shut during the run fails it, though the helper ignores its list's failure.
    rules = RULES.replace('"$GATEKEEPER" list', SHUT_AND_LIST) + WAITING
    ended = run_rules(rules, preexec_fn=obey_modes, text=True)
    os.chmod("papers/scripts/0000", 0o700)
    assert (ended.returncode, ended.stdout) == (1, "3\n"), ended
    assert "total was skipped, since checker didn't succeed" in ended.stderr, ended.stderr

    for link in LINKS:
        os.symlink("0001", f"papers/{link}")
    os.chmod("papers/scripts/0000", 0o100)
    ended = run_rules(RULES, "new-results", preexec_fn=obey_modes, text=True)
    os.chmod("papers/scripts/0000", 0o700)
    assert (ended.returncode, ended.stdout) == (2, "") and not os.path.exists("new-results")
    problems = ["scripts/0000 can't be listed for checker: access is denied."]
    problems += [f"{link} is a symbolic link, so checker gets no papers below it." for link in LINKS]
    assert ended.stderr.splitlines() == [f'gatekeeper: "rules", line 5: {p}' for p in problems]


play_part(globals())
