#!/usr/bin/env python3
"""Asks for many wanted lists of a large deal at once, and checks that a player's calls don't wait for them.

slow/largest_wanted.py does the same at the largest deal that still has room.
"""
import sys

sys.dont_write_bytecode = True
from service import App, beside_20, long_label, long_name, position, running, timed


def fill(deal, explored, moves, fan):
    """Uploads a line that ends in a fan, which leads to all that's unexplored. Returns the line's length."""
    length = explored - fan - 1
    ends = range(moves - length - fan)
    for i in range(fan):
        deal.upload([position(f"fan{i}", {long_name(n): long_label(f"u{n:07}") for n in ends[i::fan]})])
    deal.upload([position(long_label(length), {f"fan{i}": f"fan{i}" for i in range(fan)})])
    deal.upload_line(length, lambda i: position(long_label(i), {long_name(i): long_label(i + 1)}), batch=3_000)
    return length


def check_wanted(explored, moves):
    fan = moves // 6_000  # An upload has room for about that many of these moves.
    with running() as server:
        app = App(server)
        deal = app.announce("large", start=long_label(0))
        with timed("uploading"):
            length = fill(deal, explored, moves, fan)
        line = [long_name(i) for i in range(length)]
        deal.save(1, [], give_up=True)

        with timed("a wanted list"):
            wanted = deal.wanted("?limit=1000")
        count = min(max(200_000 // (length + 2), 1), 1_000)
        assert wanted == {"unsettled": 1, "has_room": True, "positions": [
            {"position": long_label(f"u{n:07}"), "moves": line + [f"fan{n % fan}", long_name(n)]} for n in range(count)
        ]}

        def players_calls():
            deal.save(2, line[:3])
            deal.get("hint?position=fan0")
            deal.get("attempts")

        sizes, took, slowest = beside_20(
            "wanted lists", lambda: server.reply_size(app.client, "/deals/large/wanted?limit=1000"), players_calls)
        assert len(set(sizes)) == 1
        assert slowest < took / 4

        deal.upload([position(long_label("u0000000"), {})])
        wanted = deal.wanted("?limit=1")
        has_room = explored + 1 < 400_000
        assert (wanted["unsettled"], wanted["has_room"]) == (1, has_room)
        assert [listed["position"] for listed in wanted["positions"]] == [long_label("u0000001")] * has_room


if __name__ == "__main__":
    check_wanted(explored=20_000, moves=100_000)
