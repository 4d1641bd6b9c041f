#!/usr/bin/env python3
"""Asks for the longest hints and review that a deal can have, which come to 300 MB each.

It takes a few minutes. Run it with the built program in PROGRAM and an empty database in DATABASE_URL.
"""
import pathlib
import sys

sys.dont_write_bytecode = True
sys.path.insert(0, str(pathlib.Path(__file__).parent.parent / "test"))
from service import App, position, running, timed

LAST = 499_999
NAME = "\x1f" * 100  # No name takes more room in JSON.


def hint(at, verdict, field):
    return {"position": str(at), "verdict": verdict, "next_move": NAME, field: [NAME] * (LAST - at)}


with running() as server:
    deal = App(server).announce("line", start="0")
    deal.upload_line(LAST, lambda i: position(str(i), {NAME: str(i + 1)}), batch=6_000)
    deal.save(1, [], give_up=True)

    with timed("the moves worth trying"):
        assert deal.get("hint") == hint(0, "unknown", "worth_trying")

    deal.upload([position(str(LAST), {}, is_win=True)])
    for at in [0, LAST - 300_000]:
        with timed(f"the hint for {at}"):
            assert deal.get(f"hint?position={at}") == hint(at, "winnable", "winning_moves")

    with timed("the review"):
        assert deal.get("attempts/1/review") == {
            "outcome": "still_winnable", "last_winnable": {"after_moves": 0, **hint(0, "winnable", "winning_moves")},
        }
