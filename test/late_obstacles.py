#!/usr/bin/env python3
"""Each kind of link and odd name turns up during a run, under each shape of rule.

The run has to fail just when the check would then stop the next one, and its helpers carry on.
"""
import concurrent.futures
import itertools
import os
import sys
import tempfile

sys.dont_write_bytecode = True
from support import *

PLACES = ["top", "s/bob", "s/ann/quiz", "s/ann/q2", "s/ann/old/q2"]
RULES = [["s/"], ["s/*/q*"], ["s/*/"], ["*/ann/q1"], ["s/ann/*"], ["s/", "s/*/q1"]]

# Each is made at $PLACE. In a name with a line break, that's at the end.
OBSTACLES = [
    'ln -s "$PWD/elsewhere" "$PLACE"',
    'ln -s "$PWD/elsewhere" "$PLACE\n"',
    'cp -r elsewhere "$PLACE\n"',
    'touch "$PLACE\n"',
]

# The lists come at once. The other helper's line never reaches an obstacle.
HELPERS = """helper bystander
run "$GATEKEEPER" list
read s/ann/q1
helper checker
run sh change && for n in 1 2 3; do "$GATEKEEPER" list & done; wait; "$GATEKEEPER" marks m rules
"""


def try_case(case):
    place, obstacle, patterns = case
    top = tempfile.mkdtemp(dir=".")
    for paper in ["papers/s/ann/q1", "papers/s/ann/old/q1", "elsewhere/q1"]:
        write(f"{top}/{paper}", "")
    rules = HELPERS + "".join(f"read {pattern}\n" for pattern in patterns)

    write(f"{top}/change", f"PLACE=papers/{place}\n{obstacle}\n")
    during = run_rules(rules, cwd=top)
    assert during.stdout.count(b"s/ann/q1\n") == 4, (case, during)
    assert os.path.exists(f"{top}/results/marks/checker/m"), (case, during)

    write(f"{top}/change", "")
    codes = (during.returncode, run_rules(rules, cwd=top).returncode)
    assert codes in [(0, 0), (1, 2)], (case, codes)
    return codes == (1, 2)


def main():
    cases = list(itertools.product(PLACES, OBSTACLES, RULES))
    with concurrent.futures.ThreadPoolExecutor(8) as pool:
        has_failed = list(pool.map(try_case, cases))

    # A link that one line gives may still hide another's papers. A name that's out of reach can't.
    assert has_failed[cases.index(("s/bob", OBSTACLES[0], ["s/", "s/*/q1"]))]
    assert not has_failed[cases.index(("s/bob", OBSTACLES[0], ["s/"]))]
    assert not has_failed[cases.index(("top", OBSTACLES[3], ["s/"]))]


play_part(globals())
