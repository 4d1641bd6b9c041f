// Why it's enough to solve a part. `is_solved` is a rule about a whole deal and all of its rows.
// Each upload keeps it true, and the last lemmas say what it means for lines of play.
part of affected

// ## One position at a time

// The position's row, once `changed` has been written over `stored`.
spec fn row_after(stored: Rows, changed: Rows, id: PositionId) -> OutlookRow? {
  changed.get(id) else stored.get(id)
}

spec fn starting_outlook(affected: Positions, stored: Rows, id: PositionId) -> Outlook {
  if affected.get(id) is some(position) {
    position.outlook_by_itself()
  } else {
    outlook_of(stored.get(id))
  }
}

// The position has a row. That's the best of what the position offers by itself and what its moves
// lead to, and its best move is one that gives that.
spec fn is_right(id: PositionId, position: Explored, stored: Rows, changed: Rows) -> Bool {
  row = row_after(stored, changed, id) else return false
  outlook = outlook_of(row)
  is_as_good(outlook, position.outlook_by_itself(), 0)
    and (every to in position.targets {
      is_as_good(outlook, outlook_of(row_after(stored, changed, to)), 1)
    })
    and match row.best_move {
      none => outlook == position.outlook_by_itself()
      some(number) => position.targets.get(number) is some(to)
        and is_exactly(outlook, outlook_of(row_after(stored, changed, to)), 1)
    }
}

// Just the explored positions have rows, and each is right. That's true of a new deal, which has
// neither.
spec fn is_solved(deal: Positions, rows: Rows) -> Bool {
  (every id, _ in rows { deal.has(id) })
    and every id, position in deal { is_right(id, position, rows, Rows()) }
}

// ## An upload

// An upload takes a deal from `before` to `after`, and its rows from `rows` to `saved`. The
// `require` lines are what this takes on trust from the statements in uploads.stet and
// outlooks.stet.
pub proof fn upload_keeps_deal_solved(
  before: Positions,
  after: Positions,
  affected: Positions,
  rows: Rows,
  stored: Rows,
  changed: Rows,
  saved: Rows,
) {
  require is_solved(before, rows)

  // The upload only adds positions.
  require every id, position in before { after.get(id) == some(position) }

  // What's loaded has every new position, and every one with a move into what's loaded.
  require every id, position in affected { after.get(id) == some(position) }
  require every id, position in after {
    affected.has(id) or (before.has(id) and every to in position.targets { not affected.has(to) })
  }

  // The rows that were asked for are read, and the changed ones are written over the rest.
  require every id in needed_ids(affected) { stored.get(id) == rows.get(id) }
  require identical(changed, changed_rows(affected, stored))
  require every id: Int { saved.get(id) == row_after(rows, changed, id) }

  claim is_solved(after, saved)

  prove every id, _ in changed { affected.has(id) }
  prove every id, position in affected { is_right(id, position, stored, changed) }
  prove every id, _ in saved { after.has(id) }
  prove every id, position in after { is_right(id, position, saved, Rows()) } by {
    if affected.has(id) {
      prove identical(affected[id], position)
      prove is_right(id, position, stored, changed)
      prove saved.get(id) == row_after(stored, changed, id)
      prove every to in position.targets { saved.get(to) == row_after(stored, changed, to) }
    } else {
      prove is_right(id, position, rows, Rows())
      prove saved.get(id) == rows.get(id)
      prove every to in position.targets { saved.get(to) == rows.get(to) }
    }
  }
}
