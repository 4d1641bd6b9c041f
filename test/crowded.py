#!/usr/bin/env python3
"""Checks that a hint and a review don't wait for uploads, even once those fill the slots for long calls.

All three routes have a time limit of their own, and so share those slots. A scene can't fill them.
"""
import os
import sys
import time
from concurrent.futures import ThreadPoolExecutor

sys.dont_write_bytecode = True
from service import App, position, run_sql, running

os.environ["STET_MEMORY"] = "128M"  # That gives 384 slots.
UPLOADS = 450

with running() as server, ThreadPoolExecutor(UPLOADS + 1) as pool:
    deal = App(server).announce("daily", start="a")
    deal.upload([position("a", {})])
    deal.save(1, [])

    # No upload can save its outlooks until this ends.
    lock = pool.submit(run_sql, "lock table outlook in exclusive mode; do 'begin perform pg_sleep(12); end'")
    time.sleep(1)
    uploads = [pool.submit(deal.upload, [position(f"b{i}", {})]) for i in range(UPLOADS)]
    time.sleep(3)

    assert deal.get("hint")["verdict"] == "lost"
    assert deal.get("attempts/1/review")["outcome"] == "never_winnable"
    assert not lock.done(), "they waited for the uploads"
    assert all(upload.result() == {"added": 1} for upload in uploads)
