#!/usr/bin/env python3
"""Has the operator end players' tokens while a thief keeps issuing them, through two copies."""
import json
import sys
import time
from concurrent.futures import ThreadPoolExecutor

sys.dont_write_bytecode = True
from service import ADMIN_TOKEN, run_sql, running, timed


def steal(server, client, thread, until):
    """Issues tokens for old and new players until it's refused, and returns them."""
    tokens = []
    while time.monotonic() < until:
        name = f"p{thread}.{len(tokens) * (thread % 4)}"
        with server.send(client, "POST", f"/players/{name}/token") as reply:
            if reply.status == 401:
                return tokens
            assert reply.status == 201
            tokens.append(json.load(reply)["token"])
    raise AssertionError("the thief kept the operator waiting")


with running(0) as one, running(1) as other, ThreadPoolExecutor(16) as pool:
    client = one.add_client("app")
    one.call(client, "PUT", "/deals/daily", {"start": "a"})

    # Adding a player is slow to commit, as on a slow disk, so that the thief's calls always overlap.
    run_sql("""
        create function linger() returns trigger language plpgsql as
          'begin perform pg_sleep(0.1 + random() / 10); return null; end';
        create trigger linger after insert on player for each row execute function linger()""")

    until = time.monotonic() + 15
    thieves = [pool.submit(steal, [one, other][thread // 8], client, thread, until) for thread in range(16)]
    time.sleep(1)
    with timed("the operator's call"):
        one.call(ADMIN_TOKEN, "POST", "/clients/app/token?end_players=true", status=201)

    stolen = [token for thief in thieves for token in thief.result()]
    assert stolen
    for token in stolen:
        other.call(token, "GET", "/deals/daily", status=401)
