# The Move That Lost

An HTTP service, on Postgres, that pools solitaire players' explored positions and works backward from wins and dead ends to show where a game slipped away. It knows no card rules. Trusted game clients upload each position as an opaque label with all of its legal moves, and a position is then one of:

- **winnable**, if a list of uploaded moves leads from it to a win
- **lost**, if everything that it can reach has been uploaded, and none of it is a win
- **unknown**, otherwise

## Running it
Build it with `stet build`, which writes tmp/main. It needs Postgres 14 or later, and makes its own tables. Any number of copies can share a database.

    export ADMIN_TOKEN=$(openssl rand -hex 16)
    kit/bin/with-database tmp/main &   # on a development database, or else on $DATABASE_URL

It listens on `HOST` (127.0.0.1) and `PORT` (8080). If it's reached by name, list the names in `HOSTS`.

    call() { curl -s -H "Authorization: Bearer $1" -X "$2" "127.0.0.1:8080$3" ${4:+--json "$4"}; echo; }
    app=$(call $ADMIN_TOKEN POST /clients/app/token | cut -d'"' -f4)
    ann=$(call $app POST /players/ann/token | cut -d'"' -f4)

    call $app PUT /deals/monday '{"start": "a"}'
    call $app POST /deals/monday/positions '{"positions": [
      {"label": "a", "is_win": false, "moves": [{"name": "draw", "to": "b"}, {"name": "ace up", "to": "w"}]},
      {"label": "b", "is_win": false, "moves": [{"name": "redeal", "to": "b"}]},
      {"label": "w", "is_win": true, "moves": []}]}'

    call $ann PUT /deals/monday/attempts/1 '{"moves": ["draw", "redeal"], "give_up": true}'
    call $ann GET /deals/monday/attempts/1/review

The last call answers:

    {"losing_move": {"number": 1, "name": "draw"},
     "last_winnable": {"after_moves": 0, "position": "a", "verdict": "winnable",
                       "next_move": "ace up", "winning_moves": ["ace up"]},
     "first_lost": {"after_moves": 1, "position": "b", "verdict": "lost"}}

## Routes
| Who | Route | What it does |
|-|-|-|
| Operator | `POST /clients/:name/token` | Adds a game client, or replaces its token |
| Client | `POST /players/:name/token` | Adds one of its players, or replaces their token |
| Client | `PUT /deals/:deal` | Announces a deal and its `start` |
| Client | `POST /deals/:deal/positions` | Uploads `positions`, all or none, and says how many were `added` |
| Any of the three | `GET /deals/:deal` | Shows its `name` and `start` |
| Player | `PUT /deals/:deal/attempts/:number` | Saves all the `moves` played so far, and may `give_up`. The `state` is then `playing`, `won`, `stuck` or `gave_up` |
| Player | `GET /deals/:deal/attempts/:number` | Shows its `state` and `moves` |
| Player | `GET /deals/:deal/hint?position=LABEL` | Gives a hint for that position, or else for the start |
| Player | `GET /deals/:deal/attempts/:number/review` | Shows where the attempt slipped away |
| Anyone | `GET /healthz` | Says whether the server is ready |

Every write is safe to send again. Upload the positions that an attempt passes through before you save it. Hints and reviews are withheld until the player has an attempt at that deal that's no longer `playing`.

A **hint** has the position's `verdict`. A winnable one has the shortest known `winning_moves`. An unknown one has the moves `worth_trying`, the last of which leads where nobody has been. `next_move` is the first of either list.

A **review** has a hint for each of the attempt's `last_winnable`, `first_unknown` and `first_lost` positions, if it has one. It names the `losing_move` once a winnable position is followed directly by a lost one. Until then, `first_unknown` says what to try tomorrow.

An error is `{"error": "…"}`, and these have a `code` too:

| Status | Codes |
|-|-|
| 400 | `repeated_move` |
| 403 | `hints_withheld` |
| 404 | `no_such_deal`, `no_such_attempt`, `no_such_position` |
| 409 | `start_differs`, `position_differs`, `deal_full`, `not_uploaded`, `attempt_ended` |
| 422 | `illegal_move` |
| 429 | `busy` |

## Limits
A label has up to 512 bytes, and any name up to 100. An upload has up to 4 MiB, and a deal up to 500,000 explored positions and 2,500,000 moves. A player has attempts 1 to 1,000 at each deal, each of up to 10,000 moves and 2 MiB.

Uploads to one deal take turns, and each solves again only the positions that can reach it. A game of 100 positions takes about 0.1 s. In the worst case, where a full deal is one great loop, an upload takes about 15 s, or 50 s if it changes every verdict.

## What's proved, and what isn't
**Proved,** for any graph that the solver is given (src/solver_claims.stet):
- No line of play from a position that it calls lost meets a win or an unexplored position.
- From one that it calls winnable, the best moves are legal, and reach a win in the stated number of moves. From an unknown one, they reach an unexplored position.
- No win that can be reached is missed, and no way to one is shorter.

An upload gives the solver only the part of the deal that can change, with the stored verdicts around it. Choosing that part, loading it and saving the answer are only tested, as is that the solver finishes.

**Also proved,** given the rows that were read, whose queries are only tested:
- A review picks the attempt's last winnable position, and blames a move exactly when one goes from a winnable position to a lost one.
- An attempt ends if the player gives up, wins or has no legal move, and only then.

**Checked by the database at every commit:** a position is saved as lost only if it's explored, isn't a win, and all of its moves lead to lost positions. One is saved as winnable only if it's a win, or its recorded move leads nearer to one. Neither verdict is taken back, and no move is changed or removed.

**Checked by the compiler:** a player's route can read verdicts only after the check that opens hints, and only a game client's can add positions. That those checks let in the right callers is tested.

**Only tested:** that stored verdicts match a plain forward search after each upload, that uploads survive races and crashes, that players are kept apart, and what the replies say. test/solitaire.py has 160 players explore a small Klondike through two copies of the server, and checks their reviews against the game's rules. test/largest.py and slow/full_deal.py try the limits.
