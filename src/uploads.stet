// Game clients add the positions that their players have explored.
import error
import json { Json }
import serving
import sql { Row }
import server/db { Tx }
import server/http
import server/slots
import server/verbs { Verbs }
import ./access { Identity, GameClient, LockedDeal }
import ./database { Kind }
import ./long_calls
import ./names { Label, MoveName, Name }
import ./outlooks
import ./solver { PositionId }

// One upload may have to solve its whole deal again. These quotas keep that within the route's
// limits.
const max_explored = 500_000
const max_moves = 2_500_000

pub fn add_routes(edit router: http.Router<Identity>) {
  limits = http.Options { ..long_calls.limits, max_body: 4 << 20 }
  router.with(limits, group => group.write("POST /deals/:deal/positions", upload))
}

// No field has a default. A position whose `moves` or `is_win` was left out by mistake would pass
// for a dead end.
data LegalMove is Json { name: MoveName, to: Label }
data Position is Json { label: Label, is_win: Bool, moves: List<LegalMove> }
data Upload is Json { positions: List<Position> }

// The order that moves are sent in doesn't matter, so they're kept in order of name.
fn Position.in_order(self) -> Position {
  claim result.label == @label and result.is_win == @is_win and is_permutation(result.moves, @moves)

  Position { ..self, moves: @moves.sorted_by(move => move.name[..]) }
}

fn Position.repeats_a_name(self) -> Bool {
  Set.of(@moves.map(move => move.name)).size < @moves.size
}

data Receipt is Json { added: Int }

// Uploads mustn't hold all of the database's connections, and leave none for players. So they wait
// their deal's turn here as well as at its lock, and each is a bulk transaction. Those get half of
// the connections at most.
fn upload(client: GameClient, deal: Name, body: Upload) -> Receipt {
  slots.run_when_free(
    "upload to {deal}",
    () => 1,
    long_calls.max_wait,
    () => db.bulk_transaction(tx => {
      // It's idle while its deal is being solved. A copy that freezes then has to give up the lock.
      tx.execute("set local idle_in_transaction_session_timeout = '30s'")
      locked = access.lock_deal(edit tx, client, deal)

      // A large deal takes seconds to solve, and other calls on this core mustn't wait for it.
      serving.yielding(() => add_positions(edit tx, locked, body.positions))
    }),
  ) else fail error.new(429, "That deal has too many uploads waiting.", code: "busy")
}

fn add_positions(edit tx: Tx, deal: LockedDeal, uploaded: [Position]) -> Receipt {
  known = load_known(edit tx, deal, uploaded.map(position => position.label))
  added = new_positions(uploaded, known)
  if not added.is_empty() {
    use_quota(edit tx, deal, added)
    outlooks.carry_back(edit tx, deal, save(edit tx, deal, added))
  }

  Receipt { added: added.size }
}

fn use_quota(edit tx: Tx, deal: LockedDeal, added: [Position]) {
  move_count = added.sum(position => position.moves.size)
  updated = tx.execute_and_count("""
    update {access.locked_row(deal)}
    set explored_count = explored_count + {added.size}, move_count = move_count + {move_count}
    where explored_count + {added.size} <= {max_explored} and move_count + {move_count} <= {max_moves}
    """)
  if updated == 0 {
    fail error.conflict("That deal has no room for these.", code: "deal_full")
  }
}

// Returns the uploaded positions that aren't `known` yet, once each and with their moves in order
// of name. Fails if one contradicts what's known, or an earlier one in the same upload.
fn new_positions(uploaded: [Position], take known: Map<Text, Position>) -> List<Position> {
  // Nothing that's accepted is dropped: it was known just as it's sent, or else it's added.
  claim if succeeds {
    every sent in uploaded {
      (old known).get(sent.label) == some(sent.in_order()) or result.has(sent.in_order())
    }
  }

  // Nothing is made up, and nothing that's known is replaced.
  claim if succeeds {
    every position in result {
      not (old known).has(position.label) and any sent in uploaded { position == sent.in_order() }
    }
  }

  claim if succeeds {
    every at, position in result {
      every earlier in result[..at] { earlier.label != position.label }
    }
  }

  // An upload is refused only for a repeated name or a contradiction.
  claim if fails {
    any sent in uploaded {
      sent.in_order().repeats_a_name()
        or ((old known).get(sent.label) is some(first) and first != sent.in_order())
        or any other in uploaded {
          other.label == sent.label and other.in_order() != sent.in_order()
        }
    }
  }

  var added = List<Position>()
  for index, sent in uploaded {
    invariant every label, position in old known { known.get(label) == some(position) }
    invariant every label, position in known {
      (old known).has(label) or (added.has(position) and position.label == label)
    }

    invariant every position in added {
      known.has(position.label) and not (old known).has(position.label)
    }

    invariant every position in added {
      any done in uploaded { position == done.in_order() }
    }

    invariant every done in uploaded[..index] { known.get(done.label) == some(done.in_order()) }

    position = sent.in_order()
    if position.repeats_a_name() {
      refusal = error.bad_request("has two moves of the same name", code: "repeated_move")
      fail error.with_field(refusal, "positions[{index}]")
    }

    if known.get(position.label) is some(earlier) {
      if earlier == position { continue }
      refusal = error.conflict("differs from what was first uploaded", code: "position_differs")
      fail error.with_field(refusal, "positions[{index}]")
    }

    known[position.label] = position
    added.push(position)
  }

  added
}

data LabeledRow is Row { id: PositionId, label: Text, kind: Kind }

// Has the deal's positions that have one of `labels`, once each. `offset 0` keeps each a lookup by
// key. With `= any`, Postgres might take the deal for a small one, and test every label at every
// position.
fn labeled(deal: LockedDeal, labels: [Text]) -> sql.Rows<LabeledRow> {
  """
    select found.* from (select distinct unnest({labels}::text[]) as label) asked, lateral (
      select p.id, p.label, p.kind from {access.positions()} p
      where p.deal_id = {deal.id} and p.label = asked.label offset 0) found
    """
}

data KnownRow is Row { label: Label, kind: Kind, names: List<MoveName>, targets: List<Label> }

// Returns what earlier uploads said of any of `labels`.
fn load_known(edit tx: Tx, deal: LockedDeal, labels: [Label]) -> Map<Text, Position> {
  (positions, moves) = (access.positions(), access.moves())
  rows = tx.all<KnownRow>("""
    select p.label, p.kind,
      array(select m.name from {moves} m where m.from_id = p.id order by m.number) as names,
      array(
        select (select t.label from {positions} t where t.id = m.to_id)
        from {moves} m where m.from_id = p.id order by m.number) as targets
    from {labeled(deal, labels)} p where p.kind <> 'unexplored'
    """)
  Map.of(
    rows,
    row => (
      row.label,
      Position {
        label: row.label,
        is_win: row.kind is :win,
        moves: List.filled_by(row.names.size, i => LegalMove {
          name: row.names[i],
          to: row.targets[i],
        }),
      },
    ),
  )
}

data PositionRow is Row { deal_id: Int, label: Text, kind: Kind }
data MoveRow is Row { from_id: PositionId, number: Int, name: Text, to_id: PositionId }

// Saves positions that weren't explored until now, and returns their ids. Each label that their
// moves lead to gets a row too, which is unexplored until somebody uploads it.
fn save(edit tx: Tx, deal: LockedDeal, added: [Position]) -> List<PositionId> {
  var kinds = Map<Text, Kind>()
  for position in added {
    kinds[position.label] = if position.is_win { :win } else { :explored }
    for move in position.moves { _ = kinds.get_or_insert(move.to, :unexplored) }
  }

  positions = access.writable_positions(deal)
  _ = tx.insert_all(
    positions,
    kinds.map((label, kind) => PositionRow { deal_id: deal.id, label, kind }),
    "(deal_id, label) do update set kind = excluded.kind where excluded.kind <> 'unexplored'",
  )
  rows = tx.all<LabeledRow>("select * from {labeled(deal, kinds.keys())} p")
  ids = Map.of(rows, row => (row.label, row.id))

  var moves = List<MoveRow>()
  for position in added {
    for number, move in position.moves {
      moves.push(MoveRow {
        from_id: ids[position.label],
        number,
        name: move.name,
        to_id: ids[move.to],
      })
    }
  }

  _ = tx.insert_all(access.writable_moves(deal), moves)
  added.map(position => ids[position.label])
}
