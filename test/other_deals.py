#!/usr/bin/env python3
"""Checks that no call about a deal is slowed by the shape of the deals that came before it.

Postgres plans each statement from its last sample of the tables. So for each shape of first deals,
this has it sample just those, and times the same calls there and on tables that are new.
"""
import itertools
import sys

sys.dont_write_bytecode = True
from service import App, Deal, position, run_sql, running, times_side_by_side

# How many first deals there are, how many positions each has, and how many moves each of those has.
SIZES = [(60, 1, 1), (1, 60, 1), (1, 4, 13), (1, 1, 100)]

LENGTH = 4_000
LINE = [position(str(i), {"on": str(i + 1)}) for i in range(LENGTH)]
FAN = [position("fan", {f"m{i}": f"u{i}" for i in range(30_000)})]


class Site:
    """A server with tables of its own, which Postgres samples only when it's told to."""

    def __init__(self, server, schema):
        self.tables = [f"{schema}.{table}" for table in ["deal", "position", "move", "outlook", "attempt"]]
        run_sql(";".join(f"alter table {table} set (autovacuum_enabled = false)" for table in self.tables))
        self.app = App(server)
        self.line = Deal(self.app, "line")

    def upload(self, deal, positions):
        self.app.announce(deal, start="0").upload(positions)

    def begin_with(self, deals, size, width, loops):
        """Each move leads back into its deal if `loops`, and otherwise to a position of its own."""
        for deal in range(deals):
            self.upload(f"first{deal}", [
                position(str(i), {f"m{k}": str(k % size) if loops else f"{i}.{k}" for k in range(width)})
                for i in range(size)
            ])
        run_sql("analyze " + ", ".join(self.tables))

    def play(self):
        self.line.save(1, ["on"] * (LENGTH // 2), give_up=True)
        for route in ["attempts/1/review", "hint", "attempts"]:
            self.line.get(route)


STEPS = {
    "a position with many moves": lambda site: site.upload("fan", FAN),
    "a line": lambda site: site.upload("line", LINE),
    "the line again": lambda site: site.upload("line", LINE),
    "a player's calls": Site.play,
    "a wanted list": lambda site: site.line.wanted(),
    "the line's dead end": lambda site: site.upload("line", [position(str(LENGTH), {})]),
    "a line to a win": lambda site: site.upload("won", LINE + [position(str(LENGTH), {}, is_win=True)]),
}

slowed = []
for n, (sizes, loops) in enumerate(itertools.product(SIZES, [True, False])):
    with running(0, schema=f"fresh{n}") as one, running(1, schema=f"used{n}") as other:
        fresh, used = Site(one, f"fresh{n}"), Site(other, f"used{n}")
        used.begin_with(*sizes, loops)
        for what, step in STEPS.items():
            usual, took = times_side_by_side(step, [fresh, used])
            if took > 2 * usual + 1:
                slowed.append(f"after {sizes}{' with loops' * loops}, {what} took {took:.1f} s, not {usual:.1f} s")

assert not slowed, "\n".join(slowed)
