"""Starts the built program in $PROGRAM on the database in $DATABASE_URL, for the scripts to call."""
import contextlib
import json
import os
import subprocess
import time
import urllib.error
import urllib.request
from concurrent.futures import ThreadPoolExecutor

ADMIN_TOKEN = "the-operator's-token-for-scripts"


class Server:
    def __init__(self, port):
        self.url = f"http://127.0.0.1:{port}"

    def send(self, token, method, path, body=None):
        """Returns the reply unread, even if it's a refusal."""
        data = None if body is None else json.dumps(body, separators=(",", ":")).encode()
        headers = {"authorization": f"Bearer {token}", "content-type": "application/json"}
        request = urllib.request.Request(self.url + path, data, headers, method=method)
        try:
            return urllib.request.urlopen(request, timeout=330)
        except urllib.error.HTTPError as refusal:
            return refusal

    def call(self, token, method, path, body=None, status=200):
        reply = self.send(token, method, path, body)
        text = reply.read()
        assert reply.status == status, f"{method} {path}: {reply.status} {text[:300]}"
        return json.loads(text)

    def reply_size(self, token, path):
        """Reads a reply without parsing it, which would hold up the script's other threads."""
        with self.send(token, "GET", path) as reply:
            assert reply.status == 200, f"GET {path}: {reply.status}"
            return sum(len(chunk) for chunk in iter(lambda: reply.read(1 << 20), b""))

    def is_ready(self):
        try:
            return urllib.request.urlopen(self.url + "/healthz").status == 200
        except urllib.error.HTTPError:
            return False

    def add_client(self, name):
        return self.call(ADMIN_TOKEN, "POST", f"/clients/{name}/token", status=201)["token"]

    def add_player(self, client, name):
        return self.call(client, "POST", f"/players/{name}/token", status=201)["token"]

    def upload(self, client, deal, positions, status=200):
        return self.call(client, "POST", f"/deals/{deal}/positions", {"positions": positions}, status)


class App:
    """A game client and one of its players."""

    def __init__(self, server, client="app", player="ann"):
        self.server = server
        self.client = server.add_client(client)
        self.player = server.add_player(self.client, player)

    def announce(self, name, start):
        self.server.call(self.client, "PUT", f"/deals/{name}", {"start": start})
        return Deal(self, name)


class Deal:
    """Makes an App's calls about one deal, each as its client or its player."""

    def __init__(self, app, name):
        self.app, self.name, self.path = app, name, f"/deals/{name}"

    def upload(self, positions, status=200):
        return self.app.server.upload(self.app.client, self.name, positions, status)

    def upload_line(self, length, position_at, batch):
        """Goes from the far end first, so that no upload has to solve an earlier one again."""
        for first in reversed(range(0, length, batch)):
            self.upload([position_at(i) for i in range(first, min(first + batch, length))])

    def wanted(self, query=""):
        return self.app.server.call(self.app.client, "GET", f"{self.path}/wanted{query}")

    def save(self, number, moves, give_up=False, status=200, player=None):
        body = {"moves": moves, "give_up": give_up}
        return self.app.server.call(player or self.app.player, "PUT", f"{self.path}/attempts/{number}", body, status)

    def get(self, route):
        """Asks for one of the player's routes, such as "hint" or "attempts/1/review"."""
        return self.app.server.call(self.app.player, "GET", f"{self.path}/{route}")


def position(label, moves, is_win=False):
    """`moves` maps each move's name to the label that it leads to."""
    return {"label": label, "is_win": is_win, "moves": [{"name": n, "to": to} for n, to in moves.items()]}


def long_label(i):
    return str(i).rjust(512, "p")


def long_name(i):
    return str(i).rjust(100, "m")


def run_sql(statements):
    subprocess.run(["psql", "--no-psqlrc", "--quiet", "-c", statements, os.environ["DATABASE_URL"]], check=True)


@contextlib.contextmanager
def running(copy=0, schema=None):
    """With a `schema`, the copy makes new tables there, as if it had a database of its own."""
    port = int(os.environ.get("PORT", 8080)) + copy
    settings = dict(os.environ, PORT=str(port), ADMIN_TOKEN=ADMIN_TOKEN)
    if schema:
        run_sql(f"create schema {schema}")
        settings["DATABASE_URL"] += ("&" if "?" in settings["DATABASE_URL"] else "?") + f"schema={schema}"
    process = subprocess.Popen([os.environ["PROGRAM"]], env=settings, stdout=subprocess.PIPE)
    try:
        assert process.stdout.readline().startswith(b"ready"), "the server didn't start"
        yield Server(port)
    finally:
        process.terminate()
        process.wait()


def times_side_by_side(call, subjects):
    """Times `call` on each of `subjects` at once, so that a busy machine slows them all alike."""
    def seconds(subject):
        began = time.monotonic()
        call(subject)
        return time.monotonic() - began

    with ThreadPoolExecutor(len(subjects)) as pool:
        return list(pool.map(seconds, subjects))


def beside_20(what, slow_call, players_calls):
    """Makes `slow_call` 20 times at once, which is more than the server has connections to its database.

    Meanwhile it repeats `players_calls`. Returns the 20 results, the time that they took in all, and
    the longest that `players_calls` took.
    """
    began, slowest = time.monotonic(), 0
    with ThreadPoolExecutor(20) as pool:
        calls = [pool.submit(slow_call) for _ in range(20)]
        while not all(call.done() for call in calls):
            sent = time.monotonic()
            players_calls()
            slowest = max(slowest, time.monotonic() - sent)
            time.sleep(0.02)
    took = time.monotonic() - began
    print(f"20 {what} at once: {took:.1f} s, and a player's slowest round of calls: {slowest:.2f} s", flush=True)
    return [call.result() for call in calls], took, slowest


@contextlib.contextmanager
def timed(what):
    began = time.monotonic()
    yield
    print(f"{what}: {time.monotonic() - began:.2f} s", flush=True)
