// Why it's enough to solve a part. `is_solved` is a rule about a whole deal and all of its rows.
// Each upload keeps it true, and the last lemmas say what it means for lines of play. What
// README.md calls proved of a whole deal rests on those.
part of affected

// ## One position at a time

// The position's row, once `changed` has been written over `stored`.
spec fn row_after(stored: Rows, changed: Rows, id: PositionId) -> OutlookRow? {
  changed.get(id) else stored.get(id)
}

spec fn starting_outlook(affected: Graph, stored: Rows, id: PositionId) -> Outlook {
  if affected.get(id) is some(position) {
    position.outlook_by_itself()
  } else {
    outlook_of(stored.get(id))
  }
}

// The position has a row. That's the best of what the position offers by itself and what its moves
// lead to, and its best move is one that gives that.
spec fn is_right(id: PositionId, position: Explored, stored: Rows, changed: Rows) -> Bool {
  row = row_after(stored, changed, id) else return false
  outlook = outlook_of(row)
  is_as_good(outlook, position.outlook_by_itself(), 0)
    and (every to in position.targets {
      is_as_good(outlook, outlook_of(row_after(stored, changed, to)), 1)
    })
    and match row.best_move {
      none => outlook == position.outlook_by_itself()
      some(number) => position.targets.get(number) is some(to)
        and is_exactly(outlook, outlook_of(row_after(stored, changed, to)), 1)
    }
}

// Just the explored positions have rows, and each is right. That's true of a new deal, which has
// neither.
pub spec fn is_solved(deal: Graph, rows: Rows) -> Bool {
  (every id, _ in rows { deal.has(id) })
    and every id, position in deal { is_right(id, position, rows, Rows()) }
}

// ## An upload

// An upload takes a deal from `before` to `after`, and its rows from `rows` to `saved`. The
// `require` lines are what this takes on trust from the statements in uploads.stet and
// outlooks.stet.
pub proof fn upload_keeps_deal_solved(
  before: Graph,
  after: Graph,
  affected: Graph,
  rows: Rows,
  stored: Rows,
  changed: Rows,
  saved: Rows,
) {
  require is_solved(before, rows)

  // The upload only adds positions.
  require every id, position in before { after.get(id) == some(position) }

  // What's loaded has every new position, and every one with a move into what's loaded.
  require every id, position in affected { after.get(id) == some(position) }
  require every id, position in after {
    affected.has(id) or (before.has(id) and every to in position.targets { not affected.has(to) })
  }

  // The rows that were asked for are read, and the changed ones are written over the rest.
  require every id in needed_ids(affected) { stored.get(id) == rows.get(id) }
  require identical(changed, changed_rows(affected, stored))
  require every id: Int { saved.get(id) == row_after(rows, changed, id) }

  claim is_solved(after, saved)

  prove every id, _ in changed { affected.has(id) }
  prove every id, position in affected { is_right(id, position, stored, changed) }
  prove every id, _ in saved { after.has(id) }
  prove every id, position in after { is_right(id, position, saved, Rows()) } by {
    // An affected position has just been solved. Any other has its old row, and so have all that
    // its moves lead to.
    if affected.has(id) {
      prove identical(affected[id], position)
      prove is_right(id, position, stored, changed)
      prove saved.get(id) == row_after(stored, changed, id)
      prove every to in position.targets { saved.get(to) == row_after(stored, changed, to) }
    } else {
      prove is_right(id, position, rows, Rows())
      prove saved.get(id) == rows.get(id)
      prove every to in position.targets { saved.get(to) == rows.get(to) }
    }
  }
}

// ## One move

// An attempt is winnable, then unknown, and then lost, since no move goes the other way. A review's
// outcome and the search for an attempt's question both count on that.
pub proof fn no_move_improves_a_verdict(deal: Graph, rows: Rows, from: PositionId, to: PositionId) {
  require is_solved(deal, rows), deal.has(from), deal[from].targets.has(to), deal.has(to)
  claim rows[from].verdict is :winnable
    or rows[to].verdict == rows[from].verdict
    or rows[to].verdict is :lost
}

// An unknown position isn't a win. Its best move leads to one that's unexplored, or else is unknown
// and a step nearer to that.
pub proof fn unknown_leads_on(deal: Graph, rows: Rows, id: PositionId) {
  require is_solved(deal, rows), rows.get(id)?.verdict is some(:unknown)
  claim deal.has(id) and not deal[id].is_win
  claim rows[id].best_move is some(number)
    and deal[id].targets.get(number) is some(to)
    and (not deal.has(to)
      or (rows.get(to) is some(next)
        and next.verdict is :unknown
        and next.steps is some(left)
        and rows[id].steps is some(steps)
        and left == steps - 1))
}

// ## Whole lines of play

// Where the moves with these numbers lead from `start`. It's none if one of them isn't legal.
spec fn end_of(deal: Graph, start: PositionId, line: [Int]) -> PositionId? {
  number = line.first() else return start
  position = try deal.get(start)
  end_of(deal, try position.targets.get(number), line[1..])
}

// What comes of following rows' best moves from `start`, until there's none or `limit` have been
// played. A hint is that line, which `hints.best_line` reads.
spec fn recorded_line(deal: Graph, rows: Rows, start: PositionId, limit: Int) -> [Int] {
  if limit <= 0 { return [] }
  number = rows.get(start)?.best_move else return []
  position = deal.get(start) else return []
  to = position.targets.get(number) else return []
  [number] + recorded_line(deal, rows, to, limit - 1)
}

spec fn is_win(deal: Graph, id: PositionId) -> Bool {
  deal.get(id) is some(position) and position.is_win
}

// If any line wins, the position is stored as winnable, in no more moves than that. If any leaves
// what's explored, it isn't stored as lost.
pub proof fn no_line_is_missed(
  deal: Graph,
  rows: Rows,
  start: PositionId,
  line: [Int],
  end: PositionId,
) {
  require is_solved(deal, rows), deal.has(start), end_of(deal, start, line) == some(end)

  claim if is_win(deal, end) {
    rows[start].verdict is :winnable and rows[start].steps is some(steps) and steps <= line.size
  }

  claim if not deal.has(end) {
    rows[start].verdict is :winnable or (rows[start].steps is some(steps) and steps <= line.size)
  }

  prove is_right(start, deal[start], rows, Rows())

  if line.first() is some(number) {
    to = deal[start].targets[number]
    if deal.has(to) { no_line_is_missed(deal, rows, to, line[1..], end) }
  }
}

// However you play on from a position that's stored as lost, you're somewhere that's been explored
// and isn't a win.
pub proof fn stored_loss_is_hopeless(deal: Graph, rows: Rows, start: PositionId, line: [Int]) {
  require is_solved(deal, rows), rows.get(start)?.verdict is some(:lost)
  claim if end_of(deal, start, line) is some(end) { deal.has(end) and not is_win(deal, end) }

  // Anything else at the end of the line would have made the start better than lost.
  if end_of(deal, start, line) is some(end) { no_line_is_missed(deal, rows, start, line, end) }
}

// The recorded moves are legal, and stop after just the stored steps: at a win if the position is
// winnable, and otherwise at a position that nobody has explored.
pub proof fn recorded_moves_arrive(deal: Graph, rows: Rows, start: PositionId, steps: Int) {
  require is_solved(deal, rows), rows.get(start)?.steps is some(stored) and stored == steps
  decreases steps

  spec line = recorded_line(deal, rows, start, steps)
  claim line.size == steps
  claim end_of(deal, start, line) is some(end)
    and rows.get(end)?.best_move is none
    and if rows[start].verdict is :winnable { is_win(deal, end) } else { not deal.has(end) }

  prove is_right(start, deal[start], rows, Rows())
  if rows[start].best_move is some(number) {
    to = deal[start].targets[number]
    if deal.has(to) { recorded_moves_arrive(deal, rows, to, steps - 1) }
  }
}

// Whatever order the uploads came in, each position has the verdict and the steps that it would get
// if the whole deal were solved at once.
pub proof fn order_is_ignored(deal: Graph, rows: Rows, at_once: Rows, id: PositionId) {
  require is_solved(deal, rows), identical(at_once, changed_rows(deal, Rows())), deal.has(id)
  claim rows[id].verdict == at_once[id].verdict and rows[id].steps == at_once[id].steps

  // Both sets of rows solve the deal, so neither can miss a line that the other has recorded.
  prove is_solved(deal, at_once)

  is_no_worse(deal, rows, at_once, id)
  is_no_worse(deal, at_once, rows, id)
}

proof fn is_no_worse(deal: Graph, rows: Rows, other: Rows, id: PositionId) {
  require is_solved(deal, rows), is_solved(deal, other), deal.has(id)
  claim is_as_good(outlook_of(rows.get(id)), outlook_of(other.get(id)), 0)

  if other[id].steps is some(steps) {
    recorded_moves_arrive(deal, other, id, steps)
    line = recorded_line(deal, other, id, steps)
    if end_of(deal, id, line) is some(end) { no_line_is_missed(deal, rows, id, line, end) }
  }
}
