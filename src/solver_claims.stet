// What the solver's answer means. `solve` claims a rule about each position and its own moves.
// affected_claims.stet goes from that to whole lines of play, however long and however they loop.
part of solver

// `near` is no worse than being `distance` moves from `far`.
pub spec fn is_as_good(near: Outlook, far: Outlook, distance: Int) -> Bool {
  match far {
    :winnable(steps) => near is :winnable(n) and n <= steps + distance
    :unknown(steps) => near is :winnable(_) or (near is :unknown(n) and n <= steps + distance)
    :lost => true
  }
}

// `near` is just what it is to be `distance` moves from `far`, which isn't lost.
pub spec fn is_exactly(near: Outlook, far: Outlook, distance: Int) -> Bool {
  match far {
    :winnable(steps) => near is :winnable(n) and n == steps + distance
    :unknown(steps) => near is :unknown(n) and n == steps + distance
    :lost => false
  }
}

// The position that the move is played from is no worse than the move makes it.
spec fn is_offered(findings: Map<PositionId, Finding>, move: Move) -> Bool {
  findings.get(move.from) is some(from)
    and findings.get(move.to) is some(to)
    and is_as_good(from.outlook, to.outlook, 1)
}

// No move is overlooked, and each outlook comes from what was given or from its best move.
pub spec fn is_solution(
  given: Map<PositionId, Outlook>,
  moves: [Move],
  findings: Map<PositionId, Finding>,
) -> Bool {
  (every id: Int { findings.has(id) == given.has(id) })
    and (every move in moves { is_offered(findings, move) })
    and every id, found in findings {
      is_as_good(found.outlook, given[id], 0) and match found.best_move {
        none => found.outlook == given[id]
        some(move) => moves.has(move)
          and move.from == id
          and findings.get(move.to) is some(to)
          and is_exactly(found.outlook, to.outlook, 1)
      }
    }
}

// While `solve` runs, where a best move leads may have improved since the move was chosen.
spec fn is_sound_so_far(
  given: Map<PositionId, Outlook>,
  moves: [Move],
  findings: Map<PositionId, Finding>,
) -> Bool {
  (every id: Int { findings.has(id) == given.has(id) }) and every id, found in findings {
    is_as_good(found.outlook, given[id], 0) and match found.best_move {
      none => found.outlook == given[id]
      some(move) => moves.has(move)
        and move.from == id
        and found.outlook is not :lost
        and findings.get(move.to) is some(to)
        and is_as_good(to.outlook, found.outlook, -1)
    }
  }
}

spec fn is_pending(pending: Heap<Pending>, position: PositionId, outlook: Outlook) -> Bool {
  pending.unordered().has(Pending { position, outlook })
}
