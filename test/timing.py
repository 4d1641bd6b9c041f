#!/usr/bin/env python3
"""Checks that the time a refusal takes doesn't tell a player whose hints are closed of a win."""
import sys
import time

sys.dont_write_bytecode = True
from service import App, position, running

ENDS = {"win": position("end", {"on": "end"}, is_win=True), "dead-end": position("end", {})}

with running() as server:
    app = App(server)
    deals = {name: app.announce(name, start="a") for name in ENDS}
    for name, deal in deals.items():
        deal.upload([position("a", {"go": "end"}), ENDS[name]])

    # The best of many turns is steady, even on a busy machine.
    times = {name: [] for name in ENDS}
    for _ in range(50):
        for name, deal in deals.items():
            began = time.monotonic()
            deal.save(1, ["go"] + ["on"] * 9_999, status=422)
            times[name].append(time.monotonic() - began)

    best = {name: min(times[name]) for name in ENDS}
    print(", ".join(f"{name}: {best[name] * 1000:.1f} ms" for name in ENDS))
    assert max(best.values()) < 3 * min(best.values())
