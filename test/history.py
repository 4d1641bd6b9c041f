#!/usr/bin/env python3
"""Lists a player's attempts where each is as long as can be, while another player goes on calling.

slow/longest_history.py does the same with all 1,000 attempts.
"""
import random
import sys
import time
from concurrent.futures import ThreadPoolExecutor

sys.dont_write_bytecode = True
from service import App, position, running, timed

MOVES = 10_000

# The longest names. They're random, so that the database can't compress them.
rng = random.Random(0)
KEEP, SLIP = ([rng.randbytes(50).hex() for _ in range(MOVES)] for _ in range(2))


def add_deal(app):
    """Two lines run side by side, and only one ends at a win. Any move on it may slip to the other."""
    deal = app.announce("long", start="good0")
    positions = [position(f"good{MOVES}", {}, is_win=True), position(f"bad{MOVES}", {})]
    for i in reversed(range(MOVES)):
        positions.append(position(f"bad{i}", {KEEP[i]: f"bad{i + 1}"}))
        positions.append(position(f"good{i}", {KEEP[i]: f"good{i + 1}", SLIP[i]: f"bad{i + 1}"}))
    for first in range(0, len(positions), 10_000):
        deal.upload(positions[first:first + 10_000])
    return deal


def save_attempt(deal, number, losing_move):
    """Returns how the attempt should be listed."""
    moves = KEEP[:losing_move - 1] + [SLIP[losing_move - 1]] + KEEP[losing_move:]
    deal.save(number, moves)
    return {
        "number": number, "state": "stuck", "move_count": MOVES, "outcome": "slipped",
        "losing_move": {"number": losing_move, "name": moves[losing_move - 1]},
    }


def check_history(count):
    with running() as server, ThreadPoolExecutor(20) as pool:
        app = App(server)
        deal, bob = add_deal(app), server.add_player(app.client, "bob")
        with timed(f"saving {count} attempts"), ThreadPoolExecutor(3) as savers:
            expected = list(savers.map(lambda n: save_attempt(deal, n, n * MOVES // count), range(1, count + 1)))

        with timed("their list"):
            assert deal.get("attempts") == {"attempts": expected}

        # There are more of these than the server has connections to its database.
        began, slowest = time.monotonic(), 0
        lists = [pool.submit(deal.get, "attempts") for _ in range(20)]
        while not all(listed.done() for listed in lists):
            sent = time.monotonic()
            deal.save(1, KEEP[:3], player=bob)
            slowest = max(slowest, time.monotonic() - sent)
            time.sleep(0.02)
        took = time.monotonic() - began
        print(f"20 lists at once: {took:.1f} s, and another player's slowest save: {slowest:.2f} s", flush=True)
        assert all(listed.result() == {"attempts": expected} for listed in lists)


if __name__ == "__main__":
    check_history(count=50)
