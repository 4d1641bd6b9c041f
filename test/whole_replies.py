#!/usr/bin/env python3
"""Checks that every reply that holds a line of moves comes whole, in a deal that's two long lines.

Uploading it would take minutes, so this writes its rows itself. slow/longest_hint.py uploads one,
and slow/fifty_reviews.py asks for more of these at once.
"""
import json
import sys
from concurrent.futures import ThreadPoolExecutor

sys.dont_write_bytecode = True
from service import App, position, run_sql, running, timed

# Each name is as long as can be. Most are of control characters, which take the most room in JSON.
FILLERS = [char * (96 // len(char.encode())) for char in ["\x01", "\x1f"] * 8 + ['"', "\\", "m", "é", "🂡"]]


def add_line(prefix, first_id, length, verdict):
    """Adds a line that ends at a win or else at an unexplored position, and returns its moves."""
    fillers = ", ".join(f"'{filler}'" for filler in FILLERS)
    end, last_explored = ("win", length) if verdict == "winnable" else ("unexplored", length - 1)
    run_sql(f"""
        alter table position disable trigger user; alter table move disable trigger user;
        alter table outlook disable trigger user;
        insert into position (id, deal_id, label, kind)
          select {first_id} + i, deal.id, '{prefix}' || i, case when i < {length} then 'explored' else '{end}' end
          from deal, generate_series(0, {length}) i;
        insert into move (from_id, number, name, to_id)
          select {first_id} + i, 0, to_char(i % 10000, 'FM0000') || (array[{fillers}])[i % {len(FILLERS)} + 1],
            {first_id} + i + 1
          from generate_series(0, {length} - 1) i;
        insert into outlook (position_id, verdict, steps, best_move)
          select {first_id} + i, '{verdict}', {length} - i, case when i < {length} then 0 end
          from generate_series(0, {last_explored}) i;
        alter table position enable trigger user; alter table move enable trigger user;
        alter table outlook enable trigger user""")
    return [f"{i % 10_000:04}{FILLERS[i % len(FILLERS)]}" for i in range(length)]


def check_replies(at_once):
    with running() as server:
        app = App(server)

        # One line leads to a win, and the other to where nobody has been. The attempt takes the second.
        deal = app.announce("fork", start="a")
        to_win = add_line("w", 1_000_000, 249_999, "winnable")
        to_try = add_line("u", 2_000_000, 249_999, "unknown")
        deal.upload([position("a", {"left": "u0", "right": "w0"})])
        deal.save(1, ["left"], give_up=True)

        winnable = {"position": "a", "verdict": "winnable", "next_move": "right", "winning_moves": ["right"] + to_win}
        unknown = {"position": "u0", "verdict": "unknown", "next_move": to_try[0], "worth_trying": to_try}
        review = {
            "outcome": "unsettled",
            "last_winnable": {"after_moves": 0, **winnable},
            "first_unknown": {"after_moves": 1, **unknown},
        }
        wanted = {"position": f"u{len(to_try)}", "moves": ["left"] + to_try}
        for token, route, expected in [
            (app.player, "hint", winnable),
            (app.player, "hint?position=u0", unknown),
            (app.player, "attempts/1/review", review),
            (app.client, "wanted", {"unsettled": 1, "has_room": True, "positions": [wanted]}),
        ]:
            with timed(route):
                assert server.call(token, "GET", f"/deals/fork/{route}") == expected

        size = len(json.dumps(review, separators=(",", ":"), ensure_ascii=False).encode())
        with timed(f"{at_once} reviews at once"), ThreadPoolExecutor(at_once) as pool:
            sizes = pool.map(lambda _: server.reply_size(app.player, "/deals/fork/attempts/1/review"), range(at_once))
            assert list(sizes) == [size] * at_once


if __name__ == "__main__":
    check_replies(at_once=2)
