# The Move That Lost

You lost the daily solitaire deal, and you want to know when it became hopeless. This HTTP service tells you which move lost it, and how you could have won. If it can't tell yet, it suggests a move to try tomorrow.

It knows no card rules. Games upload the positions that their players have seen, each as a label with all of its legal moves. The service pools those in Postgres, and works backward from wins and dead ends to give each position a *verdict*:

- It's **winnable** if a list of uploaded moves leads from it to a win.
- It's **lost** if everything that it can reach has been uploaded, and none of that is a win.
- Otherwise it's **unknown**.

There are three kinds of caller, and each has a token of its own:

- The **operator** runs the service, and decides which games to trust.
- A **client** is one of those games. It announces deals, uploads positions and issues its players' tokens.
- A **player** is someone who plays through a client. They save their *attempts* at a deal, and once they've finished one or given up, they can ask for a *hint* or a *review*.

[REFERENCE.md](REFERENCE.md) has the fine points: the [settings](REFERENCE.md#settings), every [route](REFERENCE.md#routes) and reply, and the [limits](REFERENCE.md#limits) on sizes and waits.

## Finding the move that lost
You need `stet`, Postgres 14 or later, `openssl`, and curl 7.82 or later. In the project's folder, build the server, start it on a new database, and wait until it's ready:

```sh
stet build
export ADMIN_TOKEN=$(openssl rand -hex 16)
DATA=$(mktemp -d) kit/bin/with-database tmp/main > server.log 2>&1 &
server=$!
curl -fs -o /dev/null --retry 60 --retry-delay 1 --retry-connrefused 127.0.0.1:8080/healthz || cat server.log
```

The operator adds a client, and the client adds a player, Ann:

```sh
call() { curl -sS -H "Authorization: Bearer $1" -X "$2" "127.0.0.1:8080$3" ${4:+--json} ${4:+"$4"}; echo; }
app=$(call $ADMIN_TOKEN POST /clients/app/token | cut -d'"' -f4)
ann=$(call $app POST /players/ann/token | cut -d'"' -f4)
```

The client announces a deal and uploads three positions. Ann then saves her attempt, gives up, and asks for its review:

```sh
call $app PUT /deals/monday '{"start": "a"}'
call $app POST /deals/monday/positions '{"positions": [
  {"label": "a", "is_win": false, "moves": [{"name": "draw", "to": "b"}, {"name": "ace up", "to": "w"}]},
  {"label": "b", "is_win": false, "moves": [{"name": "redeal", "to": "b"}]},
  {"label": "w", "is_win": true, "moves": []}]}'
call $ann PUT /deals/monday/attempts/1 '{"moves": ["draw", "redeal"], "give_up": true}'
call $ann GET /deals/monday/attempts/1/review
```

The review says that she lost with her first move, `draw`, where `ace up` would have won:

```json
{"outcome": "slipped",
 "losing_move": {"number": 1, "name": "draw"},
 "last_winnable": {"after_moves": 0, "position": "a", "verdict": "winnable",
                   "next_move": "ace up", "winning_moves": ["ace up"]},
 "first_lost": {"after_moves": 1, "position": "b", "verdict": "lost"}}
```

### Exploring for your players
People almost never exhaust what a position can reach, so most reviews stay `unsettled` until a client explores for them, as it might overnight. Here Ann gives up at another deal, and her client asks for its *wanted list*, which says where to look:

```sh
call $app PUT /deals/tuesday '{"start": "a"}'
call $app POST /deals/tuesday/positions '{"positions": [
  {"label": "a", "is_win": false, "moves": [{"name": "left", "to": "b"}, {"name": "right", "to": "w"}]},
  {"label": "b", "is_win": false, "moves": [{"name": "draw", "to": "u"}]},
  {"label": "w", "is_win": true, "moves": []}]}'
call $ann PUT /deals/tuesday/attempts/1 '{"moves": ["left"], "give_up": true}'
call $app GET /deals/tuesday/wanted
```
```json
{"unsettled": 1, "has_room": true, "positions": [{"position": "u", "moves": ["left", "draw"]}]}
```

The client plays the `moves` to each position and uploads what it finds there, and goes round again until the list is empty. Here `u` is a dead end, so Ann's *history* of attempts now blames `left`. The last line stops the server.

```sh
call $app POST /deals/tuesday/positions '{"positions": [{"label": "u", "is_win": false, "moves": []}]}'
call $ann GET /deals/tuesday/attempts
kill $server
```
```json
{"attempts": [{"number": 1, "state": "gave_up", "move_count": 1, "outcome": "slipped",
               "losing_move": {"number": 1, "name": "left"}}]}
```

A real client should also play on from those positions, and upload any line that wins, with every position along it. The list is nearest first, which seldom gets as far as a win, and no move is blamed until the position before it is known to be winnable.

## What's proved, and what's only tested
The proofs cover what the service works out from the rows that it has read. Throughout, it's only tested that the SQL reads and saves the right rows, that the answers are put into each reply correctly, and that the searches finish.

**Verdicts are proved,** for a whole deal after any number of uploads (src/affected_claims.stet).
- No line of play from a lost position meets a win or an unexplored position.
- A position that can reach a win is winnable. The moves that are recorded for a winnable position are legal, and are a shortest way to win. Those for an unknown one reach an unexplored position.
- Whatever order the uploads came in, each position has the verdict and the number of moves that solving the whole deal at once would give.

It's only tested that an upload loads all that can reach its new positions, and that the deal's lock keeps other uploads out meanwhile.

**An upload is proved** to pass its new positions on to be saved, once each and as they were sent. It's refused if it contradicts itself or what's known, and that check refuses nothing else but a repeated move name. Positions, moves and verdicts can be written only in a transaction that has asked for a deal's lock. Spotting a repeated name, ignoring the order of moves, and a deal's limits are only tested.

**These rules about an attempt are proved.**
- It's `won` at a win, `stuck` at any other position with no legal move, and otherwise `gave_up` or `playing`, as the player asked.
- A move after a win is refused in the same words as one after a dead end, so the refusal doesn't give the win away.
- Its verdicts never improve from one move to the next.
- Its review picks its last winnable, first unknown and first lost positions, and blames a move exactly when one goes from a winnable position to a lost one. Its outcome is the one that the table in REFERENCE.md gives.
- Its player's history gives it the same outcome and losing move as its review.

It's only tested that an illegal move is spotted, and that a history finds the attempt's last position that isn't lost.

**The search for a wanted list is proved** (src/frontier.stet and src/frontier_claims.stet). It starts from *questions*, which are the last unknown positions of ended attempts.
- It finds only unexplored positions that can be reached from a question, once each, and leaves one out only if `limit` others are nearer. If there's a question, it finds at least one.
- The way to each is legal, begins at the deal's start, and doesn't go on past a win. No such way is shorter.
- The list stops just before a way that would take it over its cap on moves, and the first way is always given.

Finding the questions, checking for room, putting the list in order, cutting it to `limit`, naming the moves and the size of the cap are only tested.

**The database checks these at every commit.**
- A position is saved as lost only if it's explored, isn't a win, and all of its moves lead to lost positions. One is saved as winnable only if it's a win, or its recorded move leads nearer to one. Neither verdict is taken back.
- A position is explored once, and gets its moves then. No move is added, changed or removed later.
- An attempt that has ended is never changed, no attempt is removed, and a revision never falls.

**The compiler checks** that a player's route can read verdicts only after the check that opens hints, that only a client's route can add positions, and that only a wanted list reads several players' attempts. It's only tested that those checks let in the right callers.

**Everything else is only tested,** including tokens, revisions, privacy between players, the limits, and who waits for whom.
- On random deals, every hint, review, history and wanted list is compared with a plain forward search. 160 players also explore a small Klondike, and their reviews are checked against its rules.
- Uploads are tried with crashes and races, through one copy of the server or two. Saves and requests for tokens are raced too.
- A player whose hints are closed gets the same bytes from every route, whether a position is a win or a dead end, until they end an attempt there. Nothing beyond a win is read for them, which is checked on every call. The time that it takes to refuse a move after each is compared, but other timing isn't. They can still learn which moves are legal, and which positions have been uploaded.

## Running the tests
The tests start Postgres themselves. The scripts in test/ and slow/ need Python 3 and `psql` too.

| Command | What it does |
|-|-|
| `stet test` | Runs the tests in src/, in a minute or two |
| `stet prove --thorough` | Proves the claims |
| `stet test --thorough --scripts` | Runs the tests in full, and then the scripts in test/ |

The scripts in slow/ try the largest deals and replies, and take from one to ten minutes each. Run one by hand, with the built program and an empty database. `with-database` makes one, unless `DATABASE_URL` is set.

    stet build
    PROGRAM=tmp/main DATA=$(mktemp -d) kit/bin/with-database slow/full_deal.py
