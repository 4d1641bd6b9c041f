#!/usr/bin/env python3
"""Checks that a player's call costs in step with the moves that it's about, in any shape of deal.

A scene can't, since a statement takes none of its time. Each time here is the best of several, and
is compared only with another from the same run.
"""
import sys
import time

sys.dont_write_bytecode = True
from service import App, position, running

FEW, MANY = 500, 10_000

# How many positions the deal's ring has, and how many moves each of them has.
SHAPES = [(1, 1), (MANY + 1, 1), (MANY + 1, 10), (50, 100), (1, 20_000)]


def best_time(call):
    times = []
    for _ in range(5):
        began = time.monotonic()
        call()
        times.append(time.monotonic() - began)
    return min(times)


def add_ring(app, name, size, width):
    """Every move goes on to the next position, and the last position also has a move that wins."""
    deal = app.announce(name, start="0")
    ring = [position(str(i), {f"m{n}": str((i + 1) % size) for n in range(width)}) for i in range(size)]
    ring[-1]["moves"].append({"name": "win", "to": "won"})
    deal.upload(ring + [position("won", {}, is_win=True)])
    return deal


def time_per_move(deal, size, count):
    """Saves an attempt of `count` moves, and reads it, its review and a hint of up to that many."""
    number = count // FEW

    def calls():
        deal.save(number, ["m0"] * count, give_up=True)
        deal.get(f"attempts/{number}")
        deal.get(f"attempts/{number}/review")
        deal.get(f"hint?position={max(size - count, 0)}")

    return best_time(calls) / count


with running() as server:
    app = App(server)
    plain = add_ring(app, "plain", FEW + 1, 1)
    for size, width in SHAPES:
        deal = add_ring(app, f"ring-{size}-{width}", size, width)
        usual = time_per_move(plain, FEW + 1, FEW)
        ratio = time_per_move(deal, size, MANY) / usual
        print(f"{size} positions of {width} moves: {ratio:.1f} times the usual time for each move", flush=True)
        assert ratio < 4
