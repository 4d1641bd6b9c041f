#!/usr/bin/env python3
"""Asks for many lists of a large deal at once, and checks that a player's calls don't wait for them.

slow/largest_list.py does the same at the largest deal that still has room.
"""
import sys
import time
from concurrent.futures import ThreadPoolExecutor

sys.dont_write_bytecode = True
from service import position, running, timed


def label(i):
    return str(i).rjust(512, "p")


def name(i):
    return str(i).rjust(100, "m")


def add_deal(server, client, explored, moves, fan):
    """Uploads a line that ends in a fan, which leads to all that's unexplored. Returns the line's length."""
    length = explored - fan - 1
    ends = range(moves - length - fan)
    server.call(client, "PUT", "/deals/large", {"start": label(0)})

    # From the far end first, so that no upload has to solve an earlier one again.
    for i in range(fan):
        server.upload(client, "large", [position(f"fan{i}", {name(n): label(f"u{n:07}") for n in ends[i::fan]})])
    server.upload(client, "large", [position(label(length), {f"fan{i}": f"fan{i}" for i in range(fan)})])
    for first in reversed(range(0, length, 3_000)):
        part = range(first, min(first + 3_000, length))
        server.upload(client, "large", [position(label(i), {name(i): label(i + 1)}) for i in part])
    return length


def check_lists(explored, moves):
    fan = moves // 6_000  # An upload has room for about that many of these moves.
    with running() as server:
        client = server.add_client("app")
        player = server.add_player(client, "ann")
        with timed("uploading"):
            length = add_deal(server, client, explored, moves, fan)
        line = [name(i) for i in range(length)]
        server.call(player, "PUT", "/deals/large/attempts/1", {"moves": [], "give_up": True})

        with timed("a list"):
            wanted = server.call(client, "GET", "/deals/large/wanted?limit=1000")
        count = min(max(200_000 // (length + 2), 1), 1_000)
        assert wanted == {"unsettled": 1, "has_room": True, "positions": [
            {"position": label(f"u{n:07}"), "moves": line + [f"fan{n % fan}", name(n)]} for n in range(count)
        ]}

        # There are more of these than the server has connections to its database.
        began, slowest = time.monotonic(), 0
        with ThreadPoolExecutor(20) as pool:
            sizes = [pool.submit(server.reply_size, client, "/deals/large/wanted?limit=1000") for _ in range(20)]
            while not all(size.done() for size in sizes):
                sent = time.monotonic()
                server.call(player, "PUT", "/deals/large/attempts/2", {"moves": line[:3]})
                server.call(player, "GET", "/deals/large/hint?position=fan0")
                server.call(player, "GET", "/deals/large/attempts")
                slowest = max(slowest, time.monotonic() - sent)
                time.sleep(0.02)
        took = time.monotonic() - began
        print(f"20 lists at once: {took:.1f} s, and a player's slowest round of calls: {slowest:.2f} s", flush=True)
        assert len({size.result() for size in sizes}) == 1
        assert slowest < took / 4

        server.upload(client, "large", [position(label("u0000000"), {})])
        wanted = server.call(client, "GET", "/deals/large/wanted?limit=1")
        has_room = explored + 1 < 400_000
        assert (wanted["unsettled"], wanted["has_room"]) == (1, has_room)
        assert [listed["position"] for listed in wanted["positions"]] == [label("u0000001")] * has_room


if __name__ == "__main__":
    check_lists(explored=20_000, moves=100_000)
