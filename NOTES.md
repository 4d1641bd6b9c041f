# Notes

## Open questions
None.

## Rules that must always hold
1. I'm never told that a position is lost unless everything that I could reach from it has been fully explored, and none of it is a win.
2. If I'm told that a position is winnable, there's a recorded list of legal moves that takes me from it to a win.
3. What anyone has explored counts for me. A win or a dead end is carried all the way back, through loops too, whatever order the uploads came in.
4. I'm told nothing about a deal's outcome until I've finished an attempt at it or given up, not even by a refusal.
5. Only a trusted game client can add to what's known, and nothing that's been uploaded is changed or lost. A position gets all of its moves at once.
6. Nobody else sees or changes my attempts, and one that has ended is final.
7. However slow or many the uploads are, nothing but another upload waits for them.
8. Every position on my client's list is unexplored, and its moves lead to it from the start. While there's room, my list is empty only when all of my players' ended attempts are settled.
9. Attempts still in play, and those of another client's players, make no difference to what my client is told.
10. However slow or many the clients' lists are, no player's call waits for them.
11. My list of attempts has every attempt of mine at that deal, once each, and no others.
12. My list of attempts never contradicts my reviews.
13. A save with an old revision never changes my attempt, whatever order my saves arrive in.
14. Once the operator has ended a client's players' tokens, none that was issued with an earlier client token works.
15. Every hint and review that's open to me is answered in full.

## Other rules
- Labels and names are compared byte for byte, and can't hold a NUL. A label means nothing outside its deal.
- A client's, a player's or a deal's name goes in a path, so it can't hold a slash or a control character, or be `.` or `..`. Those get 400.
- The order of a position's moves doesn't matter, but their names have to differ. Two may lead to the same position.
- `is_win` and `moves` have to be sent, so that a position is never taken for a dead end by mistake.
- A position may be uploaded before any move is known to lead to it.
- A position's first upload stands, so the only cure for a wrong one is a new deal under another name.
- A full deal takes no more positions, not even a win, though hints still suggest moves to try. Lists stop well before that, to leave room for players' own games.
- An attempt ends only at a win, with no legal move, or by giving up. Reaching a lost position that still has moves doesn't end it.
- A win may list moves, but an attempt can't go on past one. The next move is refused as `illegal_move`, just as at a dead end.
- Saving an attempt replaces its moves, so an undo is a shorter list.
- A `revision` that's null counts as none. A save that's refused doesn't use up its revision.
- To give up without playing, save an attempt with no moves and `give_up`. The deal's start has to have been uploaded.
- Giving up at a win, or with no legal move, counts as `won` or `stuck`.
- Once a player's hints are open at a deal, they stay open, even during a later attempt.
- A hint whose `position` is blank is for the start.
- An attempt that's still in play has an `outcome` too, for its moves so far. It doesn't count toward a client's list.
- A client's list names no player, attempt or verdict, and asking for one changes and reserves nothing. If an upload lands meanwhile, the whole reply is true of the deal either before it or after it.
- Which of several shortest ways a client's list gives depends only on what's been uploaded, and never on anyone's attempts.
- A player's list of attempts is true of one moment, even if an upload or a save lands meanwhile. Asking for it changes nothing, so it doesn't open hints.
- Verdicts aren't shown to game clients or the operator. A client can issue its own players' tokens, and can infer something from its lists, so it's trusted not to peek.
- Players' calls aren't rationed. Only their size is limited.
- Two clients' players are different people, even under the same name. Replacing a client's token leaves its uploads as they are, and its players' tokens too, unless `end_players` is `true`.
- An `end_players` that's anything but `true` or `false` gets 400, even if it's blank.
- A request for a player's token that `end_players` overtakes gets 401, or else a token that has already ended. It never ends one that's been issued since.
- A replaced token gets 401, even on a call that was already waiting its turn. Only a call whose turn had come may go on to its end, and a read that takes over 15 s may be stopped even so.
- Nothing is ever deleted.
