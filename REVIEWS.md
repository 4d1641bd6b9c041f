# Reviews

## 2027-01-09, at 84ad5dc
**No bug found.**

### What I tried
All of it was over HTTP, against the built program on Postgres 15.

- 300 random deals, with loops, wins that list moves, two clients and three players. After each upload, every review and list of attempts, both clients' lists and a sample of hints agreed with a separate forward search.
- About 50 odd labels and move names (spaces, line ends, `NULL`, braces, quotes, combining marks, the longest allowed), malformed bodies, attempt numbers at and past the limits, and every route but `/healthz` as each kind of caller and as a stranger.
- A deal of 499,999 positions in one great loop, which one dead end turns from unknown to lost. That upload took 64 s, while a player's calls took under 0.1 s.
- 1,000 attempts of 10,000 moves with the longest names. Their list was right, and took 0.9 s.
- 600 games uploaded to one deal at once, 200 uploads of 3.8 MB at once, and 40 deals through two copies. All got 200, and no other call took over 0.5 s.
- Large uploads just after Postgres had measured tiny tables, and to a new deal among hundreds of small ones. None was slow.
- Killing a copy during an upload, sending that again, and restarting. None of it had been saved, and nothing was lost.

### For the owner to decide
README.md or NOTES.md names each of these, so I don't count them as bugs. I saw each one, and each could hurt someone. The worst is first.

1. **One client's mistake spoils a deal for everyone, for good.** One client uploaded the start as a dead end. Another's true upload then got 409 `position_differs`, and its player's winning move got 422 `illegal_move`. Should the operator be able to take an upload back?
2. **Replacing a leaked client token doesn't lock a thief out.** A player's token that was issued with the old client token still worked afterward. Each player's has to be replaced too, and no route lists a client's players.
3. **A full deal refuses even a win,** with 409 `deal_full`. An attempt can only pass through uploaded positions, so whoever played that game can't save it.
4. **One player can slow down all the others.** Beside 200 of the largest lists of attempts, another player's saves took up to 2.9 s, for half a minute. 78 of those lists got 504.
5. **A player whose attempts are all in play gets a list with no `outcome`,** though the ticket gives one to every attempt. That's the open question in NOTES.md. It seems right to me, since SPEC.md withholds hints until then.
6. **Giving up a spare attempt opens hints for the game in play.** With attempt 1 `playing`, I gave up attempt 2 with no moves, and the list then named attempt 1's losing move. That matters if wins are ever ranked. Even with hints closed, a save shows whether a position has been uploaded.

### Where README.md's limits say too much
Neither lost data or gave a wrong answer.

- **An upload can wait for one to another deal,** though a copy "works on 7 deals at once". During the 64 s upload above, a pair of one-position uploads to another deal, through another copy, took 26 s. Rule 7 allows that, but a player can't save a game until it's uploaded.
- **`busy` after 2 minutes covers only the wait within one copy.** I held a deal's lock by hand for 150 s, as another copy's uploads would. The first upload at each of two copies waited 149 s and then succeeded. Only one that was queued behind those got `busy`.
