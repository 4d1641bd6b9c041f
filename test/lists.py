#!/usr/bin/env python3
"""Asks for many lists of a large deal at once, and checks that a player's calls don't wait for them.

slow/largest_list.py does the same at the largest deal that still has room.
"""
import sys
import time
from concurrent.futures import ThreadPoolExecutor

sys.dont_write_bytecode = True
from service import App, position, running, timed


def label(i):
    return str(i).rjust(512, "p")


def name(i):
    return str(i).rjust(100, "m")


def fill(deal, explored, moves, fan):
    """Uploads a line that ends in a fan, which leads to all that's unexplored. Returns the line's length."""
    length = explored - fan - 1
    ends = range(moves - length - fan)

    # From the far end first, so that no upload has to solve an earlier one again.
    for i in range(fan):
        deal.upload([position(f"fan{i}", {name(n): label(f"u{n:07}") for n in ends[i::fan]})])
    deal.upload([position(label(length), {f"fan{i}": f"fan{i}" for i in range(fan)})])
    for first in reversed(range(0, length, 3_000)):
        part = range(first, min(first + 3_000, length))
        deal.upload([position(label(i), {name(i): label(i + 1)}) for i in part])
    return length


def check_lists(explored, moves):
    fan = moves // 6_000  # An upload has room for about that many of these moves.
    with running() as server:
        app = App(server)
        deal = app.announce("large", start=label(0))
        with timed("uploading"):
            length = fill(deal, explored, moves, fan)
        line = [name(i) for i in range(length)]
        deal.save(1, [], give_up=True)

        with timed("a list"):
            wanted = deal.wanted("?limit=1000")
        count = min(max(200_000 // (length + 2), 1), 1_000)
        assert wanted == {"unsettled": 1, "has_room": True, "positions": [
            {"position": label(f"u{n:07}"), "moves": line + [f"fan{n % fan}", name(n)]} for n in range(count)
        ]}

        # There are more of these than the server has connections to its database.
        began, slowest = time.monotonic(), 0
        with ThreadPoolExecutor(20) as pool:
            sizes = [pool.submit(server.reply_size, app.client, "/deals/large/wanted?limit=1000") for _ in range(20)]
            while not all(size.done() for size in sizes):
                sent = time.monotonic()
                deal.save(2, line[:3])
                deal.get("hint?position=fan0")
                deal.get("attempts")
                slowest = max(slowest, time.monotonic() - sent)
                time.sleep(0.02)
        took = time.monotonic() - began
        print(f"20 lists at once: {took:.1f} s, and a player's slowest round of calls: {slowest:.2f} s", flush=True)
        assert len({size.result() for size in sizes}) == 1
        assert slowest < took / 4

        deal.upload([position(label("u0000000"), {})])
        wanted = deal.wanted("?limit=1")
        has_room = explored + 1 < 400_000
        assert (wanted["unsettled"], wanted["has_room"]) == (1, has_room)
        assert [listed["position"] for listed in wanted["positions"]] == [label("u0000001")] * has_room


if __name__ == "__main__":
    check_lists(explored=20_000, moves=100_000)
