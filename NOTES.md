# Notes

## Open questions
None.

## Rules that must always hold
1. I'm never told that a position is lost unless everything that I could reach from it has been fully explored, and none of it is a win.
2. If I'm told that a position is winnable, there's a recorded list of legal moves that takes me from it to a win. That list, like the rest of any hint or review that's open to me, comes in full.
3. What anyone has explored counts for me. A win or a dead end is carried all the way back, through loops too, whatever order the uploads came in.
4. I'm told nothing about a deal's outcome until I've finished an attempt at it or given up, not even by a refusal.
5. Only a trusted game client can add to what's known. A position gets all of its moves at once, and its first upload stands. Nothing is ever deleted.
6. Nobody else sees or changes my attempts. One that has ended is final, and a save with an old revision never changes one, whatever order my saves arrive in.
7. My history at a deal has each of my attempts there once, and no others. It never contradicts my reviews.
8. Every position on my client's wanted list is unexplored, and its moves lead to it from the start. While there's room, that list is empty only when all of my players' ended attempts are settled.
9. Attempts still in play, and those of another client's players, make no difference to what my client is told.
10. However slow or many they are, uploads keep nothing but other uploads waiting, and wanted lists keep no player waiting.
11. Once the operator has ended a client's players' tokens, none that was issued with an earlier client token works.

## Other rules
**Names and uploads**
- Labels and names are compared byte for byte, and can't hold a NUL. A label means nothing outside its deal.
- A client's, a player's or a deal's name goes in a path, so it can't hold a slash or a control character, or be `.` or `..`. Those get 400.
- The order of a position's moves doesn't matter, but their names have to differ. Two may lead to the same position.
- `is_win` and `moves` have to be sent, so that a position is never taken for a dead end by mistake.
- A position may be uploaded before any move is known to lead to it.
- The only cure for a wrong upload is a new deal under another name.
- A full deal takes no more positions, not even a win, though hints still suggest moves to try.

**Attempts and hints**
- A win may list moves, but an attempt can't go on past one. The next move is refused as `illegal_move`.
- A `revision` that's null counts as none. A save that's refused doesn't use up its revision.
- To give up without playing, save an attempt with no moves and `give_up`. The deal's start has to have been uploaded.
- Once a player's hints are open at a deal, they stay open, even during another attempt. One that's still in play then has an `outcome` too, for its moves so far.
- A hint whose `position` is blank is for the start.
- Players' calls aren't rationed. Only their size is limited.

**Histories and wanted lists**
- Each is true of one moment, even if an upload or a save lands meanwhile. Asking for one changes nothing, so a history doesn't open hints.
- A wanted list names no player or attempt. Which of several shortest ways it gives depends only on what's been uploaded, and never on anyone's attempts.
- Verdicts aren't shown to game clients or the operator. A client can issue its own players' tokens, and can infer something from its wanted lists, so it's trusted not to peek.

**Tokens**
- Two clients' players are different people, even under the same name.
- Replacing a client's token ends its players' tokens only if `end_players` is `true`. Any value but `true` or `false` gets 400, even if it's blank.
- A request for a player's token that `end_players` overtakes gets 401, or else a token that has already ended. It never ends one that's been issued since.
- A replaced token gets 401, even on a call that was already waiting its turn. Only a call whose turn had come may go on to its end, and a read that takes over 15 s may be stopped even so.
