// What a search's answer means. `search` claims a rule about each position and its own moves, and
// the lemmas below go from that to whole lines of play.
part of frontier

// ## One move at a time

// The move has been uploaded, and isn't played from a win.
spec fn is_legal(deal: Graph, move: Move) -> Bool {
  deal.get(move.from) is some(position)
    and not position.is_win
    and position.targets.get(move.number) == some(move.to)
}

// The search began at each origin, and came to any other position by a legal move from one that's a
// move nearer.
spec fn is_sound(deal: Graph, origins: [PositionId], reached: Reached) -> Bool {
  (every id in origins { reached.get(id) is some(arrival) and arrival.distance == 0 })
    and every id, arrival in reached {
      match arrival.last_move {
        none => origins.has(id) and arrival.distance == 0
        some(move) => is_legal(deal, move)
          and move.to == id
          and reached.get(move.from) is some(before)
          and arrival.distance == before.distance + 1
      }
    }
}

// Wherever a legal move leads from the position has been reached, and is at most a move farther.
spec fn is_followed(deal: Graph, reached: Reached, id: PositionId) -> Bool {
  position = deal.get(id) else return true
  here = reached.get(id) else return false
  position.is_win or every to in position.targets {
    reached.get(to) is some(there) and there.distance <= here.distance + 1
  }
}

spec fn is_search(deal: Graph, origins: [PositionId], reached: Reached) -> Bool {
  is_sound(deal, origins, reached) and every id, _ in reached { is_followed(deal, reached, id) }
}

// ## Whole lines of play

// Each move of `way` is legal and is played from where the one before it led, from `start` to
// `end`.
spec fn leads(deal: Graph, start: PositionId, way: [Move], end: PositionId) -> Bool {
  last = way.last() else return start == end
  is_legal(deal, last) and last.to == end and leads(deal, start, way[..way.size - 1], last.from)
}

// `way` is what comes of following last moves back from `end`, until there's none.
spec fn is_traced(reached: Reached, end: PositionId, way: [Move]) -> Bool {
  (reached.get(if way.is_empty() { end } else { way[0].from }) is some(first)
      and first.last_move is none)
    and every at, move in way {
      reached.get(if at == way.size - 1 { end } else { way[at + 1].from })?.last_move == some(move)
    }
}

proof fn traces_back(
  deal: Graph,
  start: PositionId,
  reached: Reached,
  end: PositionId,
  way: [Move],
) {
  require is_sound(deal, [start], reached), is_traced(reached, end, way)
  claim leads(deal, start, way, end) and way.size == reached[end].distance

  if way.last() is some(last) {
    traces_back(deal, start, reached, last.from, way[..way.size - 1])
  }
}

// Whatever can be played to from an origin is found, and no way to it is shorter than its distance.
pub proof fn no_way_is_shorter(
  deal: Graph,
  origins: [PositionId],
  reached: Reached,
  origin: PositionId,
  way: [Move],
  end: PositionId,
) {
  require is_search(deal, origins, reached), origins.has(origin), leads(deal, origin, way, end)
  claim reached.get(end) is some(arrival) and arrival.distance <= way.size

  if way.last() is some(last) {
    no_way_is_shorter(deal, origins, reached, origin, way[..way.size - 1], last.from)
  }
}

// ## What a client counts on

spec fn is_each_once(candidates: [Candidate]) -> Bool {
  every at, candidate in candidates {
    every earlier in candidates[..at] { earlier.id != candidate.id }
  }
}

// A client is never left with an unsettled attempt and nothing to explore.
pub proof fn an_unknown_question_is_answered(
  deal: Graph,
  rows: Rows,
  questions: [PositionId],
  question: PositionId,
  limit: Int,
) {
  require affected.is_solved(deal, rows), limit >= 1
  require questions.has(question), rows.get(question)?.verdict is some(:unknown)
  claim if search(deal, questions) returns _
      and nearest_unexplored(deal, questions, limit) returns found {
    not found.is_empty()
  }

  if search(deal, questions) returns reached and rows[question].steps is some(steps) {
    meets_unexplored(deal, rows, questions, reached, question, steps)
  }
}

proof fn meets_unexplored(
  deal: Graph,
  rows: Rows,
  origins: [PositionId],
  reached: Reached,
  id: PositionId,
  steps: Int,
) {
  require affected.is_solved(deal, rows), is_search(deal, origins, reached), reached.has(id)
  require rows.get(id) is some(row)
    and row.verdict is :unknown
    and row.steps is some(n)
    and n == steps
  decreases steps
  claim any found, _ in reached { not deal.has(found) }

  affected.unknown_leads_on(deal, rows, id)
  if rows[id].best_move is some(number) {
    to = deal[id].targets[number]
    if deal.has(to) {
      meets_unexplored(deal, rows, origins, reached, to, steps - 1)
    }
  }
}
