// What the solver's answer means. `solve` claims a rule about each position and its own moves, and
// the lemmas below go from that to whole lines of play, however long and however they loop.
part of solver

// ## One move at a time

// `near` is no worse than being `distance` moves from `far`.
pub spec fn is_as_good(near: Outlook, far: Outlook, distance: Int) -> Bool {
  match far {
    :winnable(steps) => near is :winnable(n) and n <= steps + distance
    :unknown(steps) => near is :winnable(_) or (near is :unknown(n) and n <= steps + distance)
    :lost => true
  }
}

// `near` is just what it is to be `distance` moves from `far`, which isn't lost.
pub spec fn is_exactly(near: Outlook, far: Outlook, distance: Int) -> Bool {
  match far {
    :winnable(steps) => near is :winnable(n) and n == steps + distance
    :unknown(steps) => near is :unknown(n) and n == steps + distance
    :lost => false
  }
}

// The position that the move is played from is no worse than the move makes it.
spec fn is_offered(findings: Map<PositionId, Finding>, move: Move) -> Bool {
  findings.get(move.from) is some(from)
    and findings.get(move.to) is some(to)
    and is_as_good(from.outlook, to.outlook, 1)
}

// No move is overlooked, and each outlook comes from what was given or from its best move.
pub spec fn is_solution(
  given: Map<PositionId, Outlook>,
  moves: [Move],
  findings: Map<PositionId, Finding>,
) -> Bool {
  (every id: Int { findings.has(id) == given.has(id) })
    and (every move in moves { is_offered(findings, move) })
    and every id, found in findings {
      is_as_good(found.outlook, given[id], 0) and match found.best_move {
        none => found.outlook == given[id]
        some(move) => moves.has(move)
          and move.from == id
          and findings.get(move.to) is some(to)
          and is_exactly(found.outlook, to.outlook, 1)
      }
    }
}

// While `solve` runs, where a best move leads may have improved since the move was chosen.
spec fn is_sound_so_far(
  given: Map<PositionId, Outlook>,
  moves: [Move],
  findings: Map<PositionId, Finding>,
) -> Bool {
  (every id: Int { findings.has(id) == given.has(id) }) and every id, found in findings {
    is_as_good(found.outlook, given[id], 0) and match found.best_move {
      none => found.outlook == given[id]
      some(move) => moves.has(move)
        and move.from == id
        and found.outlook is not :lost
        and findings.get(move.to) is some(to)
        and is_as_good(to.outlook, found.outlook, -1)
    }
  }
}

spec fn is_pending(pending: Heap<Pending>, position: PositionId, outlook: Outlook) -> Bool {
  pending.unordered().has(Pending { position, outlook })
}

// ## Whole lines of play

// Each move of `line` is one of `moves`, and is played from where the one before it led.
spec fn is_playable(moves: [Move], start: PositionId, line: [Move]) -> Bool {
  first = line.first() else return true
  moves.has(first) and first.from == start and is_playable(moves, first.to, line[1..])
}

spec fn end_of(start: PositionId, line: [Move]) -> PositionId {
  if line.last() is some(last) { last.to } else { start }
}

// What comes of following best moves from `start`, until there's none or `limit` have been played.
spec fn recorded_line(findings: Map<PositionId, Finding>, start: PositionId, limit: Int) -> [Move] {
  if limit <= 0 { return [] }
  move = findings.get(start)?.best_move else return []
  [move] + recorded_line(findings, move.to, limit - 1)
}

// Whatever can be reached counts, and no line gets there sooner than the outlook says.
pub proof fn nothing_is_missed(
  given: Map<PositionId, Outlook>,
  moves: [Move],
  findings: Map<PositionId, Finding>,
  start: PositionId,
  line: [Move],
) {
  require is_solution(given, moves, findings), given.has(start), is_playable(moves, start, line)
  claim given.get(end_of(start, line)) is some(end)
    and is_as_good(findings[start].outlook, end, line.size)

  if line.first() is some(first) {
    nothing_is_missed(given, moves, findings, first.to, line[1..])
  }
}

// However you play on from a lost position, you meet no win and nothing that's unexplored.
pub proof fn lost_is_hopeless(
  given: Map<PositionId, Outlook>,
  moves: [Move],
  findings: Map<PositionId, Finding>,
  start: PositionId,
  line: [Move],
) {
  require is_solution(given, moves, findings), is_playable(moves, start, line)
  require findings.get(start)?.outlook is some(:lost)
  claim given.get(end_of(start, line)) is some(:lost)

  // Anything else at the end of the line would have made the start better than lost.
  nothing_is_missed(given, moves, findings, start, line)
}

// A winnable position's best moves can be played, and lead to a win in just the steps that it says.
// An unknown position's lead to an unexplored one in the same way.
pub proof fn best_moves_arrive(
  given: Map<PositionId, Outlook>,
  moves: [Move],
  findings: Map<PositionId, Finding>,
  start: PositionId,
  steps: Int,
) {
  require is_solution(given, moves, findings)
  require findings.get(start)?.outlook is some(:winnable(n) | :unknown(n)) and n == steps
  decreases steps

  spec line = recorded_line(findings, start, steps)
  claim is_playable(moves, start, line)
  claim given.get(end_of(start, line)) is some(end)
    and is_exactly(findings[start].outlook, end, line.size)

  if findings[start].best_move is some(move) {
    best_moves_arrive(given, moves, findings, move.to, steps - 1)
  }
}
