# The Move That Lost

An HTTP service, on Postgres, that pools solitaire players' explored positions and works backward from wins and dead ends to show where a game slipped away. It knows no card rules. Trusted game clients upload each position as an opaque label with all of its legal moves, and a position is then one of:

- **winnable**, if a list of uploaded moves leads from it to a win
- **lost**, if everything that it can reach has been uploaded, and none of it is a win
- **unknown**, otherwise

## Running it
Build it with `stet build`, which writes tmp/main. It needs Postgres 14 or later, and makes its own tables. Any number of copies can share a database.

    export ADMIN_TOKEN=$(openssl rand -hex 16)
    kit/bin/with-database tmp/main &   # on a development database, or else on $DATABASE_URL

It listens on `HOST` (127.0.0.1) and `PORT` (8080). If it's reached by name, list the names in `HOSTS`.

    call() { curl -s -H "Authorization: Bearer $1" -X "$2" "127.0.0.1:8080$3" ${4:+--json "$4"}; echo; }
    app=$(call $ADMIN_TOKEN POST /clients/app/token | cut -d'"' -f4)
    ann=$(call $app POST /players/ann/token | cut -d'"' -f4)

    call $app PUT /deals/monday '{"start": "a"}'
    call $app POST /deals/monday/positions '{"positions": [
      {"label": "a", "is_win": false, "moves": [{"name": "draw", "to": "b"}, {"name": "ace up", "to": "w"}]},
      {"label": "b", "is_win": false, "moves": [{"name": "redeal", "to": "b"}]},
      {"label": "w", "is_win": true, "moves": []}]}'

    call $ann PUT /deals/monday/attempts/1 '{"moves": ["draw", "redeal"], "give_up": true}'
    call $ann GET /deals/monday/attempts/1/review

The last call answers:

    {"outcome": "slipped",
     "losing_move": {"number": 1, "name": "draw"},
     "last_winnable": {"after_moves": 0, "position": "a", "verdict": "winnable",
                       "next_move": "ace up", "winning_moves": ["ace up"]},
     "first_lost": {"after_moves": 1, "position": "b", "verdict": "lost"}}

## Routes
| Who | Route | What it does |
|-|-|-|
| Operator | `POST /clients/:name/token` | Adds a game client, or replaces its token. With `?end_players=true`, it also ends its players' tokens |
| Client | `POST /players/:name/token` | Adds one of its players, or replaces their token |
| Client | `PUT /deals/:deal` | Announces a deal and its `start` |
| Client | `POST /deals/:deal/positions` | Uploads `positions`, all or none, and says how many were `added` |
| Client | `GET /deals/:deal/wanted?limit=N` | Lists the positions to explore, so that its players' reviews get settled |
| Any of the three | `GET /deals/:deal` | Shows its `name` and `start` |
| Player | `PUT /deals/:deal/attempts/:number` | Saves all the `moves` played so far, and may `give_up` or have a `revision`. The `state` is then `playing`, `won`, `stuck` or `gave_up` |
| Player | `GET /deals/:deal/attempts/:number` | Shows its `state`, `moves` and any `revision` |
| Player | `GET /deals/:deal/attempts` | Lists all of their `attempts` at that deal |
| Player | `GET /deals/:deal/hint?position=LABEL` | Gives a hint for that position, or else for the start |
| Player | `GET /deals/:deal/attempts/:number/review` | Shows where the attempt slipped away |
| Anyone | `GET /healthz` | Says whether the server is ready |

Upload the positions that an attempt passes through before you save it. Hints and reviews are withheld until the player has an attempt at that deal that's no longer `playing`.

A deal, an upload, or a save that has a `revision` is safe to **send again**. But a late save with no revision counts as an undo, and each request for a token ends the last one.

A **revision** is a whole number from 1 to 1,000,000,000, which the app raises with each new save. An attempt keeps the highest that it has accepted, and shows it when it's saved or fetched. A save whose revision isn't higher changes nothing. It gets 200 if its moves and state are the attempt's, and otherwise `stale_save`, unless another refusal applies. A save with no revision leaves the revision alone, and an ended attempt's is final.

If a client's **token has leaked**, replace it with `end_players=true`, since a thief may have issued its players' tokens. That ends all of those in the same step, even one that's being issued at that moment. Each player gets 401 until the client issues them a new one, and keeps their attempts and open hints. A build from before this option would let those tokens in, so stop any that's running. It won't start again on this database.

A **hint** has the position's `verdict`. A winnable one has the shortest known `winning_moves`. An unknown one has the moves `worth_trying`, the last of which leads where nobody has been. `next_move` is the first of either list.

A **review** has a hint for each of the attempt's `last_winnable`, `first_unknown` and `first_lost` positions, if it has one. It names the `losing_move` once a winnable position is followed directly by a lost one. Until then, `first_unknown` says what to try tomorrow. Its `outcome` is one of:

| Outcome | Means |
|-|-|
| `won` | The attempt ends at a win |
| `still_winnable` | Its last position is winnable, and isn't a win |
| `slipped` | It has a `losing_move` |
| `never_winnable` | The deal's start is lost |
| `unsettled` | Some position on it is unknown |

A player's **list of attempts** has each of theirs at that deal, ended or still in play, lowest number first and with no paging. Each has its `state` and `move_count`, and the `outcome` and any `losing_move` that its review has. Those two are withheld as reviews are, so they're left out while all of the attempts are `playing`.

    call $ann GET /deals/monday/attempts
    # {"attempts":[{"number":1,"state":"gave_up","move_count":2,"outcome":"slipped","losing_move":{"number":1,"name":"draw"}}]}

An error is `{"error": "…"}`, and these have a `code` too:

| Status | Codes |
|-|-|
| 400 | `repeated_move` |
| 403 | `hints_withheld` |
| 404 | `no_such_deal`, `no_such_attempt`, `no_such_position` |
| 409 | `start_differs`, `position_differs`, `deal_full`, `not_uploaded`, `attempt_ended`, `stale_save` |
| 422 | `illegal_move` |
| 429 | `busy` |

## Exploring for your players
People almost never exhaust what a position can reach, so most reviews stay `unsettled` until a game client explores for them, as it might overnight. Going on from the example above, Ann gives up at another deal:

    call $app PUT /deals/tuesday '{"start": "a"}'
    call $app POST /deals/tuesday/positions '{"positions": [
      {"label": "a", "is_win": false, "moves": [{"name": "left", "to": "b"}, {"name": "right", "to": "w"}]},
      {"label": "b", "is_win": false, "moves": [{"name": "draw", "to": "u"}]},
      {"label": "w", "is_win": true, "moves": []}]}'
    call $ann PUT /deals/tuesday/attempts/1 '{"moves": ["left"], "give_up": true}'

**Ask** where to look:

    call $app GET '/deals/tuesday/wanted?limit=100'
    # {"unsettled":1,"has_room":true,"positions":[{"position":"u","moves":["left","draw"]}]}

**Explore** each position: deal the cards, play its `moves`, and list the legal moves there. Then **upload** them all together. Here, `u` turns out to be a dead end:

    call $app POST /deals/tuesday/positions '{"positions": [{"label": "u", "is_win": false, "moves": []}]}'

Go round again until the list is empty. Ann's review is now `slipped`, at `left`.

    call $app GET /deals/tuesday/wanted
    # {"unsettled":0,"has_room":true,"positions":[]}

**Also play on from listed positions, and upload any line that wins,** with every position along it. Nearest first seldom gets as far as a win, and no move is blamed until the position before it is known to be winnable.

- Only ended attempts at that deal, by the client's own players, count. `unsettled` is how many of them have that outcome.
- Such an attempt's *question* is its last unknown position. The list has the unexplored positions that can be reached from a question, by anyone's uploaded moves. They're in order of the fewest moves from any question, and then by label, byte for byte.
- `moves` is a shortest known way from the deal's start that doesn't go on past a win.
- `limit` is 1 to 1,000, and 100 if it's left out or blank. The list also stops before a position that would take its `moves` over 200,000 in all, though it always gives the first.
- Once a deal has 400,000 explored positions or 2,000,000 moves, `has_room` is false and the list is empty. Stop exploring then, since the rest of the deal's room is for players' own games.
- Asking reserves nothing, so two who ask may be given the same positions.

## Limits
A label has up to 512 bytes, and any name up to 100. An upload has up to 4 MiB, and a deal up to 500,000 explored positions and 2,500,000 moves. A player has attempts 1 to 1,000 at each deal, each of up to 10,000 moves and 2 MiB.

Uploads to one deal take turns. One that waits 2 minutes behind others in the same copy gets `busy`. That doesn't cover its wait for a connection, or for the deal's lock while another copy or program holds it. It may wait longer for those and still succeed, up to 5 minutes in all.

All uploads together use at most half of a copy's connections to the database (`SQL_POOL`, 16). An upload can also wait for one to another deal, through any copy, since they take turns to have their verdicts checked as they commit. During a 28 s upload, one-position uploads to other deals waited up to 7 s, and a larger one holds them up for longer.

An upload solves again only the positions that can reach it. A game of 100 positions takes about 0.1 s. In the worst case, where a full deal is one great loop, an upload takes about 15 s, or 50 s if it changes every verdict.

A player's list of 1,000 attempts, each of 10,000 moves with the longest names, takes about 0.6 s. It doesn't take turns, so 20 of those at once can hold every connection, and keep other calls waiting for about 2 s.

A hint or a review has its whole line, however long. The longest, of 500,000 moves whose names JSON has to escape, comes to 300 MB, and takes about 4 s and 700 MB. Those don't take turns either, so 20 at once can keep other calls waiting for about 15 s. A copy that hasn't the memory for one answers 503 or 507.

A client's list that isn't empty reads its whole deal. On the largest that has room, with 399,999 explored positions, 1,999,999 moves and the longest labels and names, it takes 6 to 10 s and about 250 MB. Each 100,000 ended attempts add about 2 s. A copy makes two lists at once, and one that waits 2 minutes for its turn gets `busy`. Keep `SQL_POOL` at 5 or more, or lists and uploads together can leave no connection for players.

## What's proved, and what isn't
The proofs cover what's worked out from the rows that were read. Three things are only tested throughout: that the SQL reads and saves the right rows, that the answers are put into each reply correctly, and that the searches finish.

**Proved of a whole deal,** after any number of uploads (src/affected_claims.stet, which builds on src/solver_claims.stet):
- No line of play from a position that's saved as lost meets a win or an unexplored position.
- From one that's saved as winnable, the recorded moves are legal, and reach a win in the stated number of moves. From an unknown one, they reach an unexplored position.
- A position that can reach a win is saved as winnable, and its recorded moves are a shortest way to win.
- An upload solves only the part of the deal that can change. That gives each position the verdict and the number of moves that solving the whole deal at once would, whatever order the uploads came in.

These rely on SQL to save the new positions, load all that can reach one with the verdicts around them, and save the answer, with no other upload in between. SQL also reads the verdict and the moves that a hint shows.

**Proved of a client's list** (src/frontier.stet and src/frontier_claims.stet):
- The search finds only unexplored positions that can be reached from a question, once each. It leaves one out only if `limit` others are nearer.
- If there's a question, the search finds at least one position.
- The way to each position is legal, begins at the deal's start, and doesn't go on past a win. No such way is shorter.
- The list stops just before a way that would take it over its cap on moves, and the first way is always given.

SQL finds the questions, checks for room, puts what the search found in order, cuts that to `limit`, and names the moves. That the cap is 200,000 is only tested too.

**Proved of an upload:**
- Its new positions are passed on to be saved, once each and as they were sent.
- It's refused if it contradicts itself or what's known. That check refuses nothing else, apart from a repeated move name.
- Positions, moves and verdicts can be written only in a transaction that has asked for a deal's lock.

Spotting a repeated name, ignoring the order of a position's moves, and a deal's limits are only tested. So is that the lock keeps two uploads apart, even through two copies of the server.

**Proved of an attempt:**
- It's `won` at a win, `stuck` at any other position with no legal move, and otherwise `gave_up` or `playing`, as the player asked.
- A move after a win is refused in the same words as one after a dead end, so the refusal doesn't give the win away.
- Its verdicts only get worse: no move leads from an unknown position to a winnable one, or from a lost one to either.
- Its review picks its last winnable, first unknown and first lost positions, and blames a move exactly when one goes from a winnable position to a lost one.
- Its review has each outcome exactly when the table of outcomes says so.
- The player's list of attempts gives it the same outcome and losing move as its review.

SQL follows an attempt's moves, so it's only tested that an illegal one is spotted. SQL also reads the verdicts for a review, and whether the attempt was won. For the list, it finds the attempt's last position that isn't lost, and the move played there.

**Checked by the database at every commit:**
- A position is saved as lost only if it's explored, isn't a win, and all of its moves lead to lost positions. One is saved as winnable only if it's a win, or its recorded move leads nearer to one. Neither verdict is taken back.
- A position is explored once, and gets its moves in that transaction. No move is added, changed or removed later.
- An attempt that has ended is never changed, and no attempt is ever removed. Its revision never falls.

**Checked by the compiler:** a player's route can read verdicts only after the check that opens hints, and only a game client's can add positions. Only a game client's list reads several players' attempts. That those checks let in the right callers is tested.

**Only tested:**
- After each upload of a random deal, every hint and review agrees with a plain forward search, and each list of moves is played through to its end.
- So does each client's list, which attempts still in play and other clients' players don't change. A position has the same way in every list, and a list that an upload lands in is true of the deal before it or after it.
- A player's list of attempts has all of theirs at that deal and no others, and agrees with their reviews after each upload and save. One that saves land in is true of one moment, and it reads no verdict while their hints are closed.
- A save with an old revision changes nothing, whether saves arrive in a random order or all at once.
- Once the operator has ended a client's players' tokens, none that an earlier client token issued works, even if that call was under way. test/thief.py checks that such calls can't keep the operator waiting.
- The longest hints and reviews come whole.
- A player whose hints are closed gets the same bytes from every route, whether a position is a win or a dead end, until they end an attempt there. Nothing beyond a win is read for them, which is checked on every call, and test/timing.py compares how long it takes to refuse a move after each. Other timing isn't compared. They can still learn which moves are legal, and which positions have been uploaded.
- Uploads survive crashes and races, through one copy of the server or two, and players are kept apart.
- No other route waits for uploads, no player's call waits for clients' lists, and a call that's waiting its turn is refused once its token is replaced.
- test/solitaire.py has 160 players explore a small Klondike through two copies of the server, and checks their reviews against the game's rules. It also has a client settle reviews from its lists. test/largest.py, test/history.py, test/whole_replies.py and the scripts in slow/ try the limits, test/wanted.py and test/crowded.py try a player beside many of a client's lists and uploads, and test/growth.py checks that a player's calls cost in step with their moves. test/other_deals.py checks that the shape of earlier deals slows no call.
