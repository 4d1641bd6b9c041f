# Notes

## Open questions
- **Do hints close again for a second attempt?** The spec withholds them "until the player has finished an attempt or asked to give up". For now they open for that player on that deal, and stay open.
- **When is an attempt finished?** For now, when it reaches a win or a position with no legal moves. Reaching a lost position that still has moves doesn't finish it, since saying so would be a hint.
- **May a refusal say that a move comes after a win?** For now it doesn't. That was the code `already_won`, which let a player check a line for a win without ending an attempt, against rule 4. A client that looked for it now gets `illegal_move`, with the same 422.
- **What if a trusted client uploads a wrong list of moves?** For now the first upload of a position stands, and one that disagrees is refused. Nothing takes a position back, so the only cure is a new deal under another name.
- **What should happen once a deal is full?** For now it takes no more positions, not even a win, so what's unknown stays unknown. Hints still suggest moves that nobody can upload, and a player who has gone past what's uploaded can save only the moves before that. A popular deal could get there: 500,000 positions is 5,000 games that each add 100. The alternative is a higher quota, with slower uploads.
- **May a player whose hints are closed learn what has been uploaded?** For now they may: a save is refused as `not_uploaded` or `illegal_move`, and ends no attempt. That shows where others have been, but no verdict. The alternative is one refusal for both, and then a client can't tell when it has to upload.
- **Should one player's calls be rationed?** For now only their size is limited. A player who sends 100 of the longest attempts at once slows others by a fraction of a second, and each can store up to 1,000 attempts at every deal.

## Rules that must always hold
1. I'm never told that a position is lost unless everything that I could reach from it has been fully explored, and none of it is a win.
2. If I'm told that a position is winnable, there's a recorded list of legal moves that takes me from it to a win.
3. What anyone has explored counts for me. A win or a dead end is carried all the way back, through loops too, whatever order the uploads came in.
4. I'm told nothing about a deal's outcome until I've finished an attempt at it or given up, not even by a refusal.
5. Only a trusted game client can add to what's known, and nothing that's been uploaded is changed or lost. A position gets all of its moves at once.
6. Nobody else sees or changes my attempts, and one that has ended is final.
7. However slow or many the uploads are, nothing but another upload waits for them.

## Other rules
- Labels and names are compared byte for byte, and can't hold a NUL. A label means nothing outside its deal.
- A client's, a player's or a deal's name goes in a path, so it can't hold a slash or a control character, or be `.` or `..`. Those get 400.
- The order of a position's moves doesn't matter, but their names have to differ. Two may lead to the same position.
- `is_win` and `moves` have to be sent, so that a position is never taken for a dead end by mistake.
- A position may be uploaded before any move is known to lead to it.
- A win may list moves, but an attempt can't go on past one. The next move is refused as `illegal_move`, just as at a dead end.
- Saving an attempt replaces its moves, so an undo is a shorter list.
- To give up without playing, save an attempt with no moves and `give_up`. The deal's start has to have been uploaded.
- Giving up at a win, or with no legal move, counts as `won` or `stuck`.
- A hint whose `position` is blank is for the start.
- Verdicts aren't shown to game clients or the operator. A client can issue its own players' tokens, so it's trusted not to peek.
- Two clients' players are different people, even under the same name. Replacing a client's token leaves its players' tokens and its uploads as they are.
- A replaced token gets 401, even on a call that was already waiting its turn. Only a call whose turn had come goes on to its end.
- Nothing is ever deleted.
