#!/usr/bin/env python3
"""Asks for a player's history where each attempt is as long as can be, while another player goes on calling.

slow/longest_history.py does the same with all 1,000 attempts.
"""
import random
import sys
from concurrent.futures import ThreadPoolExecutor

sys.dont_write_bytecode = True
from service import App, beside_20, position, running, timed

MOVES = 10_000

# The longest names. They're random, so that the database can't compress them.
rng = random.Random(0)
KEEP, SLIP = ([rng.randbytes(50).hex() for _ in range(MOVES)] for _ in range(2))


def add_deal(app):
    """Two lines run side by side, and only one ends at a win. Any move on it may slip to the other."""
    deal = app.announce("long", start="good0")
    deal.upload([position(f"good{MOVES}", {}, is_win=True), position(f"bad{MOVES}", {})])
    deal.upload_line(MOVES, lambda i: position(f"bad{i}", {KEEP[i]: f"bad{i + 1}"}), batch=5_000)
    deal.upload_line(
        MOVES, lambda i: position(f"good{i}", {KEEP[i]: f"good{i + 1}", SLIP[i]: f"bad{i + 1}"}), batch=5_000)
    return deal


def save_attempt(deal, number, losing_move):
    """Returns what the history should say of the attempt."""
    moves = KEEP[:losing_move - 1] + [SLIP[losing_move - 1]] + KEEP[losing_move:]
    deal.save(number, moves)
    return {
        "number": number, "state": "stuck", "move_count": MOVES, "outcome": "slipped",
        "losing_move": {"number": losing_move, "name": moves[losing_move - 1]},
    }


def check_history(count):
    with running() as server:
        app = App(server)
        deal, bob = add_deal(app), server.add_player(app.client, "bob")
        with timed(f"saving {count} attempts"), ThreadPoolExecutor(3) as savers:
            expected = list(savers.map(lambda n: save_attempt(deal, n, n * MOVES // count), range(1, count + 1)))

        with timed("their history"):
            assert deal.get("attempts") == {"attempts": expected}

        histories, _, _ = beside_20(
            "histories", lambda: deal.get("attempts"), lambda: deal.save(1, KEEP[:3], player=bob))
        assert histories == [{"attempts": expected}] * 20


if __name__ == "__main__":
    check_history(count=50)
