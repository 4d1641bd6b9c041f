#!/usr/bin/env python3
"""Sends each route the largest request that it allows."""
import sys

sys.dont_write_bytecode = True
from service import position, running, timed

MOVES = 10_000


def label(i):
    return str(i).rjust(512, "p")


def name(i):
    return str(i).rjust(100, "m")


with running() as server:
    client = server.add_client("c" * 100)
    player = server.add_player(client, "p" * 100)

    # The longest attempt, with the longest labels and names. Its last move throws away the win.
    server.call(client, "PUT", "/deals/long", {"start": label(0)})
    chain = [position(label(i), {name(i): label(i + 1)}) for i in range(MOVES)]
    chain[-1]["moves"].append({"name": "win", "to": "won"})
    chain += [position(label(MOVES), {}), position("won", {}, is_win=True)]
    with timed("a chain of 10,000 positions"):
        for start in range(0, len(chain), 3_500):
            server.upload(client, "long", chain[start:start + 3_500])

    moves = [name(i) for i in range(MOVES)]
    server.call(player, "PUT", "/deals/long/attempts/1000", {"moves": moves + ["x"]}, status=400)
    with timed("the longest attempt, its review and a hint"):
        assert server.call(player, "PUT", "/deals/long/attempts/1000", {"moves": moves})["state"] == "stuck"
        assert server.call(player, "GET", "/deals/long/attempts/1000")["moves"] == moves
        review = server.call(player, "GET", "/deals/long/attempts/1000/review")
        assert review["losing_move"] == {"number": MOVES, "name": moves[-1]}
        assert server.call(player, "GET", "/deals/long/hint")["winning_moves"] == moves[:-1] + ["win"]

    # The longest attempt again, round and round a position that has many moves.
    server.call(client, "PUT", "/deals/round", {"start": "a"})
    server.upload(client, "round", [position("a", {name(i): "a" for i in range(1_000)})])
    with timed("the longest attempt through a loop"):
        assert server.call(player, "PUT", "/deals/round/attempts/1", {"moves": [name(0)] * MOVES})["state"] == "playing"

    # Bodies just under 4 MiB, with as many positions as fit, and then as many moves.
    server.call(client, "PUT", "/deals/wide", {"start": "hub"})
    dead_ends = [position(f"{i:x}", {}) for i in range(96_000)]
    hub = [position("hub", {f"{i:x}": f"{i:x}" for i in range(140_000)})]
    for what, positions in [("the most positions", dead_ends), ("the most moves", hub)]:
        with timed(f"{what}, twice"):
            assert server.upload(client, "wide", positions) == {"added": len(positions)}
            assert server.upload(client, "wide", positions) == {"added": 0}

    with timed("the most repeats of a label that has the most moves"):
        assert server.upload(client, "wide", [position("hub", {})] * 96_000, 409)["code"] == "position_differs"

    server.call(player, "PUT", "/deals/wide/attempts/1", {"moves": ["0"]})
    assert int(server.call(player, "GET", "/deals/wide/hint")["next_move"], 16) >= len(dead_ends)
