#!/usr/bin/env python3
"""Checks that a large upload takes no longer after a tiny trial deal than it does without one.

It takes about 90 s. Run it with the built program in PROGRAM and an empty database in DATABASE_URL.
"""
import pathlib
import sys
import time

sys.dont_write_bytecode = True
sys.path.insert(0, str(pathlib.Path(__file__).parent.parent / "test"))
from service import App, position, running, times_side_by_side

TRIAL = [position(f"s{n}", {f"m{k}": f"s{k % 4}" for k in range(13)}) for n in range(4)]
TREE = [position(str(n), {f"m{k}": str(4 * n + k + 1) for k in range(4)}) for n in range(26_000)]


def upload_tree(server):
    assert App(server).announce("tree", start="0").upload(TREE) == {"added": 26_000}


with running(0, schema="fresh") as fresh, running(1, schema="tried") as tried:
    App(tried).announce("trial", start="s0").upload(TRIAL)
    time.sleep(75)  # Postgres samples the tables by itself in this time.

    usual, took = times_side_by_side(upload_tree, [fresh, tried])
    print(f"{took:.1f} s after the trial deal, and {usual:.1f} s without it")
    assert took < 2 * usual
