#!/usr/bin/env python3
"""Fills a deal to both of its quotas, so that the last upload changes every position's outlook.

It takes a few minutes. Run it with the built program in PROGRAM and an empty database in DATABASE_URL.
"""
import pathlib
import random
import sys
import time
from concurrent.futures import ThreadPoolExecutor

sys.dont_write_bytecode = True
sys.path.insert(0, str(pathlib.Path(__file__).parent.parent / "test"))
from service import App, long_name, position, running, timed

LAST = 499_999


def link(i):
    """One move goes on, one goes back, and three go to positions that nobody has explored."""
    unexplored = {side: f"{i}{side}" for side in "abc"}
    return position(str(i), {long_name(i): str(i + 1), "back": str(random.randint(0, i)), **unexplored})


with running() as server:
    deal = App(server).announce("full", start="0")
    for start in range(0, LAST, 10_000):
        with timed(f"from position {start}"):
            deal.upload([link(i) for i in range(start, min(start + 10_000, LAST))])

    with timed("the win"), ThreadPoolExecutor(1) as pool:
        win = pool.submit(deal.upload, [position(str(LAST), {}, is_win=True)])
        while not win.done():
            assert server.is_ready(), "the upload has held up its core for over a second"
            time.sleep(0.1)
        assert win.result() == {"added": 1}

    assert deal.upload([position("0a", {})], status=409)["code"] == "deal_full"
    deal.save(1, [], give_up=True)
    with timed("the review"):
        review = deal.get("attempts/1/review")
    assert review["last_winnable"]["winning_moves"] == [long_name(i) for i in range(LAST)]
