# Reference
These are the fine points of the service that [README.md](README.md) introduces. [NOTES.md](NOTES.md) has the rules that must always hold, and some smaller ones.

## Settings
`stet build` writes the server to tmp/main. It makes its own tables, and any number of copies can share a database.

| Variable | What it sets |
|-|-|
| `ADMIN_TOKEN` | The operator's token. The server doesn't start unless it has 16 bytes or more |
| `DATABASE_URL` | The database. If it isn't set, `kit/bin/with-database` starts one for development |
| `HOST`, `PORT` | Where the server listens, which is 127.0.0.1 and 8080 by default |
| `HOSTS` | The names that it answers to, if it's reached by name |
| `SQL_POOL` | A copy's connections to the database, which is 16 by default. Keep it at 5 or more, or uploads and wanted lists can leave none for players |

## Routes
| Who | Route | What it does |
|-|-|-|
| Operator | `POST /clients/:name/token` | Adds a client, or replaces its token. With `?end_players=true`, it also ends its players' tokens |
| Client | `POST /players/:name/token` | Adds one of its players, or replaces their token |
| Client | `PUT /deals/:deal` | Announces a deal and its `start` |
| Client | `POST /deals/:deal/positions` | Uploads `positions`, all or none, and says how many were `added` |
| Client | `GET /deals/:deal/wanted?limit=N` | Gives its wanted list |
| Any of the three | `GET /deals/:deal` | Shows the deal's `name` and `start` |
| Player | `PUT /deals/:deal/attempts/:number` | Saves all the `moves` played so far, and may `give_up` or have a `revision` |
| Player | `GET /deals/:deal/attempts/:number` | Shows the attempt's `state`, `moves` and any `revision` |
| Player | `GET /deals/:deal/attempts` | Gives their history at that deal |
| Player | `GET /deals/:deal/hint?position=LABEL` | Gives a hint for that position, or else for the start |
| Player | `GET /deals/:deal/attempts/:number/review` | Shows where the attempt slipped away |
| Anyone | `GET /healthz` | Says whether the server is ready |

An error is `{"error": "…"}`, and these have a `code` too:

| Status | Codes |
|-|-|
| 400 | `repeated_move` |
| 403 | `hints_withheld` |
| 404 | `no_such_deal`, `no_such_attempt`, `no_such_position` |
| 409 | `start_differs`, `position_differs`, `deal_full`, `not_uploaded`, `attempt_ended`, `stale_save` |
| 422 | `illegal_move` |
| 429 | `busy` |

## Saving an attempt
Upload the positions that an attempt passes through before you save it. A save replaces the attempt's moves, so an undo is a shorter list. Its `state` is `playing` until it's `won`, `stuck` with no legal move, or `gave_up`. Reaching a lost position that still has moves doesn't end it.

A `revision` is a whole number from 1 to 1,000,000,000, which the app raises with each new save. An attempt keeps the highest that it has accepted, and shows it when it's saved or fetched. A save whose revision isn't higher changes nothing. It gets 200 if its moves and state are the attempt's, and otherwise `stale_save`, unless another refusal applies. A save with no revision leaves the revision alone, and an ended attempt's is final.

A deal, an upload, or a save that has a `revision` is safe to send again. But a late save with no revision counts as an undo, and each request for a token ends the last one.

## Hints, reviews and histories
Hints and reviews are withheld until the player has an attempt at that deal that's no longer `playing`.

A hint has the position's `verdict`. A winnable one has the shortest known `winning_moves`. An unknown one has the moves `worth_trying`, the last of which leads where nobody has been. `next_move` is the first of either list.

A review has a hint for each of the attempt's `last_winnable`, `first_unknown` and `first_lost` positions, if it has one. It names the `losing_move` once a winnable position is followed directly by a lost one. Until then, `first_unknown` says what to try tomorrow.

| A review's `outcome` | When it's given |
|-|-|
| `won` | The attempt ends at a win |
| `still_winnable` | Its last position is winnable, and isn't a win |
| `slipped` | It has a `losing_move` |
| `never_winnable` | The deal's start is lost |
| `unsettled` | Some position on it is unknown |

A history has each of the player's `attempts` at that deal, ended or still in play, lowest number first and with no paging. Each has its `state` and `move_count`, and its review's `outcome` and any `losing_move`. Those two are left out while reviews are withheld.

## Wanted lists
- Only ended attempts at that deal, by the client's own players, count. `unsettled` is how many of them have that outcome.
- The list has the unexplored positions that can be reached from a *question*, which is such an attempt's last unknown position, by anyone's uploaded moves. They're in order of the fewest moves from any question, and then by label, byte for byte. Each one's `moves` is a shortest known way from the deal's start that doesn't go on past a win.
- `limit` is 1 to 1,000, and 100 if it's left out or blank. The list also stops before a position that would take its `moves` over 200,000 in all, though it always gives the first.
- Once a deal has 400,000 explored positions or 2,000,000 moves, `has_room` is false and the list is empty. Stop exploring then, since the rest of the deal's room is for players' own games.
- Asking reserves nothing, so two who ask may be given the same positions.

## If a client's token leaks
Replace it with `end_players=true`, since a thief may have issued its players' tokens. That ends all of those in the same step, even one that's being issued at that moment. Each player gets 401 until the client issues them a new one, and keeps their attempts and open hints. A build from before this option would let those tokens in, so stop any that's running. It won't start again on this database.

## Limits
| What | Its limit |
|-|-|
| A label | 512 bytes |
| Any name | 100 bytes |
| An upload | 4 MiB |
| A deal | 500,000 explored positions and 2,500,000 moves |
| A player's attempts at a deal | Numbers 1 to 1,000 |
| An attempt | 10,000 moves and 2 MiB |

**An upload** solves again only the positions that can reach it, so a game of 100 positions takes about 0.1 s. In the worst case, where a full deal is one great loop, an upload takes about 15 s, or 50 s if it changes every verdict.

Uploads to one deal take turns, and one that waits 2 minutes behind others in the same copy gets `busy`. It may wait longer for a connection, or for the deal's lock while another copy or program holds it, and still succeed, up to 5 minutes in all. All uploads together use at most half of a copy's connections.

An upload can also wait for one to another deal, through any copy, since they take turns to have their verdicts checked as they commit. During a 28 s upload, one-position uploads to other deals waited up to 7 s, and a larger one holds them up for longer.

**A hint or a review** has its whole line, however long. The longest, of 500,000 moves whose names JSON has to escape, comes to 300 MB, and takes about 4 s and 700 MB. They don't take turns, so 20 of those at once can keep other calls waiting for about 15 s. A copy that hasn't the memory for one answers 503 or 507.

**A history** of 1,000 attempts, each of 10,000 moves with the longest names, takes about 0.6 s. Histories don't take turns either, so 20 of those at once can hold every connection, and keep other calls waiting for about 2 s.

**A wanted list** that isn't empty reads its whole deal. On the largest that has room, with the longest labels and names, it takes 6 to 10 s and about 250 MB. Each 100,000 ended attempts add about 2 s. A copy makes two at once, and one that waits 2 minutes for its turn gets `busy`.
