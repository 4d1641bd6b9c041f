// Keeps each explored position's outlook up to date in the database.
import sql { Row }
import server/db { Tx }
import ./access { LockedDeal }
import ./database { Kind, Verdict }
import ./solver { Finding, Move, Outlook, PositionId }

// `best_move` is a move's number. Following those from row to row gives a list of moves to the
// nearest win, or failing that, to the nearest unexplored position.
data OutlookRow is Row { position_id: PositionId, verdict: Verdict, steps: Size?, best_move: Int? }

fn row_of(position_id: PositionId, finding: Finding) -> OutlookRow {
  best_move = finding.best_move?.number
  match finding.outlook {
    :winnable(steps) => OutlookRow { position_id, verdict: :winnable, steps, best_move }
    :unknown(steps) => OutlookRow { position_id, verdict: :unknown, steps, best_move }
    :lost => OutlookRow { position_id, verdict: :lost, steps: none, best_move }
  }
}

fn OutlookRow.outlook(self) -> Outlook {
  match @verdict {
    :winnable => :winnable(@steps else panic("a winnable position has its steps"))
    :unknown => :unknown(@steps else panic("an unknown position has its steps"))
    :lost => :lost
  }
}

// What a position offers before any of its moves is looked at.
table outlook_by_itself(kind: Kind) -> Outlook {
  :win        => :winnable(0)
  :unexplored => :unknown(0)
  :explored   => :lost
}

// Call this once `added` and their moves have been saved. An outlook depends only on what can be
// reached, so just the positions that can reach one of `added` are solved again.
pub fn carry_back(edit tx: Tx, deal: LockedDeal, added: [PositionId]) {
  affected = load_affected(edit tx, added)
  var given = Map.of(affected, position => (position.id, outlook_by_itself(position.kind)))
  var moves = List<Move>()
  for position in affected {
    for number, to in position.targets {
      moves.push(Move { from: position.id, number, to })
      _ = given.get_or_insert(to, outlook_by_itself(:unexplored))
    }
  }

  // A position that's explored but not affected keeps the outlook that it has.
  outlooks = access.writable_outlooks(deal)
  rows = tx.all<OutlookRow>("select * from {outlooks} where position_id = any({given.keys()})")
  stored = Map.of(rows, row => (row.position_id, row))
  affected_ids = Set.of(affected.map(position => position.id))
  for id, row in stored {
    if not affected_ids.has(id) { given[id] = row.outlook() }
  }

  findings = solver.solve(given, moves)
  changed = affected
    .map(position => row_of(position.id, findings[position.id]))
    .filter(row => stored.get(row.position_id) != some(row))
  _ = tx.insert_all(outlooks, changed, """
    (position_id) do update
    set verdict = excluded.verdict, steps = excluded.steps, best_move = excluded.best_move
    """)
}

// A move's number is its place in `targets`.
data Affected is Row { id: PositionId, kind: Kind, targets: List<PositionId> }

// Each lookup is a subquery and not a join, so that Postgres uses an index for it. It can't tell
// how deep the recursion goes, and might otherwise scan a whole table at every level.
fn load_affected(edit tx: Tx, added: [PositionId]) -> List<Affected> {
  (positions, moves) = (access.positions(), access.moves())
  tx.all<Affected>("""
    with recursive affected (id) as (
      select unnest({added}::bigint[])
      union
      select unnest(array(select m.from_id from {moves} m where m.to_id = a.id)) from affected a)
    select a.id,
      (select p.kind from {positions} p where p.id = a.id) as kind,
      array(select m.to_id from {moves} m where m.from_id = a.id order by m.number) as targets
    from affected a
    """)
}
