// Solves the part of a deal that an upload can affect, among the outlooks that are stored around
// it. It sends no SQL.
import sql { Row }
import ./database { Verdict }
import ./solver { Finding, Move, Outlook, PositionId, is_as_good, is_exactly }

part affected_claims

// A move's number is its place in `targets`.
pub data Explored { is_win: Bool, targets: List<PositionId> }

// The explored positions of a deal, or of the part of one that's being solved. Any other position
// is unexplored, or else is outside that part.
pub type Graph = Map<PositionId, Explored>

pub data GraphRow is Row { id: PositionId, is_win: Bool, targets: List<PositionId> }

pub fn graph_of(rows: [GraphRow]) -> Graph {
  Map.of(rows, row => (row.id, Explored { is_win: row.is_win, targets: row.targets }))
}

// `best_move` is a move's number. Following those from row to row gives a list of moves to the
// nearest win, or failing that, to the nearest unexplored position.
pub data OutlookRow { position_id: PositionId, verdict: Verdict, steps: Size?, best_move: Int? }
  where (steps is none) == (verdict is :lost)

pub OutlookRow is Row

pub type Rows = Map<PositionId, OutlookRow>

fn row_of(position_id: PositionId, finding: Finding) -> OutlookRow {
  best_move = finding.best_move?.number
  match finding.outlook {
    :winnable(steps) => OutlookRow { position_id, verdict: :winnable, steps, best_move }
    :unknown(steps) => OutlookRow { position_id, verdict: :unknown, steps, best_move }
    :lost => OutlookRow { position_id, verdict: :lost, steps: none, best_move }
  }
}

// A position has no row until it's explored.
fn outlook_of(stored: OutlookRow?) -> Outlook {
  row = stored else return :unknown(0)
  steps = row.steps else return :lost
  if row.verdict is :winnable { :winnable(steps) } else { :unknown(steps) }
}

// What a position offers before any of its moves is looked at.
fn Explored.outlook_by_itself(self) -> Outlook {
  if @is_win { :winnable(0) } else { :lost }
}

// Returns the positions whose stored rows `changed_rows` has to be given.
pub fn needed_ids(affected: Graph) -> Set<PositionId> {
  claim every id, position in affected {
    result.has(id) and every to in position.targets { result.has(to) }
  }

  var ids = Set<PositionId>()
  for id, position in affected {
    ids.add(id)
    ids.extend(position.targets)
  }

  ids
}

// Solves `affected` again, and returns those of their rows that differ from what's stored.
pub fn changed_rows(affected: Graph, stored: Rows) -> Rows {
  claim every id, row in result { affected.has(id) and row.position_id == id }
  claim every id, position in affected { is_right(id, position, stored, result) }

  given = given_outlooks(affected, stored)
  moves = moves_from(affected)
  findings = solver.solve(given, moves)
  var changed = Rows()
  for id, _ in affected {
    invariant every done, row in changed {
      affected.has(done) and not _rest.has(done) and row.position_id == done
    }

    invariant every done, _ in affected {
      _rest.has(done) or row_after(stored, changed, done) == some(row_of(done, findings[done]))
    }

    row = row_of(id, findings[id])
    if stored.get(id) != some(row) { changed[id] = row }
  }

  prove every id, position in affected { is_right(id, position, stored, changed) } by {
    prove every to in position.targets {
      outlook_of(row_after(stored, changed, to)) == findings[to].outlook
    }
  }

  changed
}

// An affected position starts afresh, and any other keeps the outlook that it has.
fn given_outlooks(affected: Graph, stored: Rows) -> Map<PositionId, Outlook> {
  claim every id, position in affected {
    result.has(id) and every to in position.targets { result.has(to) }
  }

  claim every id, outlook in result { outlook == starting_outlook(affected, stored, id) }

  var given = Map<PositionId, Outlook>()
  for id in needed_ids(affected) {
    given[id] = if affected.get(id) is some(position) {
      position.outlook_by_itself()
    } else {
      outlook_of(stored.get(id))
    }
  }

  given
}

fn moves_from(affected: Graph) -> List<Move> {
  claim every move in result {
    affected.get(move.from) is some(position) and position.targets.get(move.number) == some(move.to)
  }

  claim every from, position in affected {
    every number, to in position.targets { result.has(Move { from, number, to }) }
  }

  var moves = List<Move>()
  for from, position in affected {
    for number, to in position.targets { moves.push(Move { from, number, to }) }
  }

  moves
}
