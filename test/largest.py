#!/usr/bin/env python3
"""Sends each route the largest request that it allows."""
import sys

sys.dont_write_bytecode = True
from service import App, long_label, long_name, position, running, timed

MOVES = 10_000

with running() as server:
    app = App(server, client="c" * 100, player="p" * 100)

    # The longest attempt, with the longest labels and names. Its last move throws away the win.
    deal = app.announce("long", start=long_label(0))
    chain = [position(long_label(i), {long_name(i): long_label(i + 1)}) for i in range(MOVES)]
    chain[-1]["moves"].append({"name": "win", "to": "won"})
    chain += [position(long_label(MOVES), {}), position("won", {}, is_win=True)]
    with timed("a chain of 10,000 positions"):
        for start in range(0, len(chain), 3_500):
            deal.upload(chain[start:start + 3_500])

    moves = [long_name(i) for i in range(MOVES)]
    deal.save(1000, moves + ["x"], status=400)
    with timed("the longest attempt, its review and a hint"):
        assert deal.save(1000, moves)["state"] == "stuck"
        assert deal.get("attempts/1000")["moves"] == moves
        review = deal.get("attempts/1000/review")
        assert review["losing_move"] == {"number": MOVES, "name": moves[-1]}
        assert deal.get("hint")["winning_moves"] == moves[:-1] + ["win"]

    # The longest attempt again, round and round a position that has many moves.
    deal = app.announce("round", start="a")
    deal.upload([position("a", {long_name(i): "a" for i in range(1_000)})])
    with timed("the longest attempt through a loop"):
        assert deal.save(1, [long_name(0)] * MOVES)["state"] == "playing"

    # Bodies just under 4 MiB, with as many positions as fit, and then as many moves.
    deal = app.announce("wide", start="hub")
    dead_ends = [position(f"{i:x}", {}) for i in range(96_000)]
    hub = [position("hub", {f"{i:x}": f"{i:x}" for i in range(140_000)})]
    for what, positions in [("the most positions", dead_ends), ("the most moves", hub)]:
        with timed(f"{what}, twice"):
            assert deal.upload(positions) == {"added": len(positions)}
            assert deal.upload(positions) == {"added": 0}

    with timed("the most repeats of a label that has the most moves"):
        assert deal.upload([position("hub", {})] * 96_000, 409)["code"] == "position_differs"

    deal.save(1, ["0"])
    assert int(deal.get("hint")["next_move"], 16) >= len(dead_ends)
