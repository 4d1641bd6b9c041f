#!/usr/bin/env python3
"""Checks that the time a refusal takes doesn't tell a player whose hints are closed of a win."""
import sys
import time

sys.dont_write_bytecode = True
from service import position, running

ENDS = {"win": position("end", {"on": "end"}, is_win=True), "dead-end": position("end", {})}

with running() as server:
    client = server.add_client("app")
    player = server.add_player(client, "ann")
    for deal, end in ENDS.items():
        server.call(client, "PUT", f"/deals/{deal}", {"start": "a"})
        server.upload(client, deal, [position("a", {"go": "end"}), end])

    # The best of many turns is steady, even on a busy machine.
    times = {deal: [] for deal in ENDS}
    for _ in range(50):
        for deal in ENDS:
            began = time.monotonic()
            server.call(player, "PUT", f"/deals/{deal}/attempts/1", {"moves": ["go"] + ["on"] * 9_999}, 422)
            times[deal].append(time.monotonic() - began)

    best = {deal: min(times[deal]) for deal in ENDS}
    print(", ".join(f"{deal}: {best[deal] * 1000:.1f} ms" for deal in ENDS))
    assert max(best.values()) < 3 * min(best.values())
