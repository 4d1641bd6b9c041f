// Keeps each explored position's outlook up to date in the database.
import server/db { Tx }
import ./access { LockedDeal }
import ./affected { Graph, GraphRow, OutlookRow }
import ./solver { PositionId }

// Call this once `added` and their moves have been saved. An outlook depends only on what can be
// reached, so just the positions that can reach one of `added` are solved again.
pub fn carry_back(edit tx: Tx, deal: LockedDeal, added: [PositionId]) {
  graph = load_affected(edit tx, added)
  outlooks = access.writable_outlooks(deal)
  stored = tx.all<OutlookRow>(
    "select * from {outlooks} where position_id = any({affected.needed_ids(graph).keys()})"
  )
  changed = affected.changed_rows(graph, Map.of(stored, row => (row.position_id, row)))
  _ = tx.insert_all(outlooks, changed.values(), """
    (position_id) do update
    set verdict = excluded.verdict, steps = excluded.steps, best_move = excluded.best_move
    """)
}

// Each lookup is a subquery and not a join, so that Postgres uses an index for it. It can't tell
// how deep the recursion goes, and might otherwise scan a whole table at every level.
fn load_affected(edit tx: Tx, added: [PositionId]) -> Graph {
  (positions, moves) = (access.positions(), access.moves())
  rows = tx.all<GraphRow>("""
    with recursive affected (id) as (
      select unnest({added}::bigint[])
      union
      select unnest(array(select m.from_id from {moves} m where m.to_id = a.id)) from affected a)
    select a.id,
      (select p.kind = 'win' from {positions} p where p.id = a.id) as is_win,
      array(select m.to_id from {moves} m where m.from_id = a.id order by m.number) as targets
    from affected a
    """)
  affected.graph_of(rows)
}
