# Reviews

## 2027-01-09, at 84ad5dc
**No bug found.**

### What I tried
All of it was over HTTP, against the built program on Postgres 15.

- 300 random deals, with loops, wins that list moves, two clients and three players. After each upload, every review and list of attempts, both clients' lists and a sample of hints agreed with a separate forward search.
- About 50 odd labels and move names (spaces, line ends, `NULL`, braces, quotes, combining marks, the longest allowed), malformed bodies, attempt numbers at and past the limits, and every route but `/healthz` as each kind of caller and as a stranger.
- A deal of 499,999 positions in one great loop, which one dead end turns from unknown to lost. That upload took 64 s, while a player's calls took under 0.1 s.
- 1,000 attempts of 10,000 moves with the longest names. Their list was right, and took 0.9 s.
- 600 games uploaded to one deal at once, 200 uploads of 3.8 MB at once, and 40 deals through two copies. All got 200, and no other call took over 0.5 s.
- Large uploads just after Postgres had measured tiny tables, and to a new deal among hundreds of small ones. None was slow.
- Killing a copy during an upload, sending that again, and restarting. None of it had been saved, and nothing was lost.

### For the owner to decide
README.md or NOTES.md names each of these, so I don't count them as bugs. I saw each one, and each could hurt someone. The worst is first.

1. **One client's mistake spoils a deal for everyone, for good.** One client uploaded the start as a dead end. Another's true upload then got 409 `position_differs`, and its player's winning move got 422 `illegal_move`. Should the operator be able to take an upload back?
2. **Replacing a leaked client token doesn't lock a thief out.** A player's token that was issued with the old client token still worked afterward. Each player's has to be replaced too, and no route lists a client's players.
3. **A full deal refuses even a win,** with 409 `deal_full`. An attempt can only pass through uploaded positions, so whoever played that game can't save it.
4. **One player can slow down all the others.** Beside 200 of the largest lists of attempts, another player's saves took up to 2.9 s, for half a minute. 78 of those lists got 504.
5. **A player whose attempts are all in play gets a list with no `outcome`,** though the ticket gives one to every attempt. That's the open question in NOTES.md. It seems right to me, since SPEC.md withholds hints until then.
6. **Giving up a spare attempt opens hints for the game in play.** With attempt 1 `playing`, I gave up attempt 2 with no moves, and the list then named attempt 1's losing move. That matters if wins are ever ranked. Even with hints closed, a save shows whether a position has been uploaded.

### Where README.md's limits say too much
Neither lost data or gave a wrong answer.

- **An upload can wait for one to another deal,** though a copy "works on 7 deals at once". During the 64 s upload above, a pair of one-position uploads to another deal, through another copy, took 26 s. Rule 7 allows that, but a player can't save a game until it's uploaded.
- **`busy` after 2 minutes covers only the wait within one copy.** I held a deal's lock by hand for 150 s, as another copy's uploads would. The first upload at each of two copies waited 149 s and then succeeded. Only one that was queued behind those got `busy`.

## 2027-01-09, a second review, at 039a69e
**Two bugs, both on input that's allowed but unusual.** Neither loses data or gives a wrong verdict.

### Bugs
**1. After a tiny, loopy first deal, an ordinary large upload takes minutes, and may fail.**
- Input: start on an empty database, with Postgres 15's default settings.
  1. Announce `trial` with the start `s0`, and upload `s0` to `s3`. Each has the 13 moves `m0` to `m12`, where `mK` leads to `s(K mod 4)`.
  2. Wait 75 s.
  3. Announce another deal with the start `0`, and upload `0` to `25999` in one request (3.9 MB). Each position `N` has the moves `m0` to `m3`, where `mK` leads to `4N + K + 1`. Nothing is a win.
- Right answer: `{"added":26000}` in 8 to 12 s, which is what step 3 gets by itself. Another deal shouldn't matter, and README.md gives 50 s as the worst case for a deal 19 times that size.
- What it did: it took 283 s. In another run, on a busier machine, it got 503 after 300 s, and sending it again took 164 s.
- With 20,000 positions in step 3, it took 90 to 139 s after each of four first deals whose 56 to 100 moves all led to four or fewer positions. It took 9 s if they led to six or more. So it needs a new database, and a first deal such as someone might make up to try the service.

**2. A hint or a review with a very long line of moves gets 500.**
- Input: a deal whose positions `0` to `499998` each have one move, to the next, and where `499999` is a win. Each move's name is U+001F, 100 times. Give up an attempt with no moves, and ask for the start's hint, or for the review.
- Right answer: 200, with all of the `winning_moves`. The deal and its names are within README.md's limits, and SPEC.md gives every winnable position a list of moves to a win.
- What it did: 500 every time, with "this needs more CPU time than a request's limit of 250 ms: ask for less at a time". The player has no way to ask for less. A hint 300,000 moves from the win always failed too, and one 200,000 moves from it failed on a busy machine.
- With names of 100 plain letters, the start's hint got the same 500 once, on a busy machine, and then succeeded 41 times. No real solitaire has a line that long.

### What else I tried
All of it was over HTTP, against the built program, and all of it was right.

- Cutting the database's connection at each round trip of an upload, including its commit, and during saves, reviews and clients' lists. Each cut call got 503, and an upload was saved whole or not at all.
- A client that hangs up during an upload, SIGTERM during one, and a copy that freezes during one. Another copy's upload to that deal went through after about 30 s.
- Five copies starting at once on an empty database, and a dump and restore followed by more uploads.
- 21,000 hints and reviews read while uploads landed, through two copies with an `SQL_POOL` of 5. Each was true of one moment, by a separate search.
- A full 52-card Klondike with 100 players, and 152 rounds of asking, exploring and uploading. Every listed way arrived by the game's rules, and every review's milestones agreed with a separate search.
- Small uploads through one copy just after a large one through another, and a list of 1,000 of the longest attempts with names that don't compress (1.5 s at most).
- Repeated JSON keys, half a surrogate pair, fields of the wrong type, labels that are only white space in a query, odd deal names, and 3,000 wrong tokens before a right one.

### For the owner to decide
These are beside the last review's six. README.md or NOTES.md allows each, so I don't count them as bugs.

1. **A late repeat of a save loses the moves since.** README.md says that every write is safe to send again. I saved 1 move, then 50, and then sent the first save again, as a poor connection on a train might. It got 200, and the attempt had 1 move, since that looks like an undo. Likewise, a repeated request for a token ends the one that the first request gave. Should a save say which one it follows?
2. **Exploring just what's listed settled no review of a real game.** The Klondike players moved mostly at random, and gave up. After 155,000 positions, which is over a third of a deal's room to explore, all 100 reviews were still `unsettled`. README.md tells clients to play on and upload wins too, and mine didn't. A client may well need a solver of its own before anyone is told the move that lost.
