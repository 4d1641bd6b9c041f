// Searches forward through a deal, for the unexplored positions that are worth a visit and the ways
// to them. It sends no SQL.
import ./affected { Graph, Rows }
import ./solver { Move, PositionId }

part frontier_claims

// How a search first came to a position. `last_move` is none where it began.
data Arrival { distance: Size, last_move: Move? }
type Reached = Map<PositionId, Arrival>

// Returns every position that can be played to from one of `origins`, by the fewest moves. A game
// is over at a win, so the moves that one lists aren't followed.
fn search(deal: Graph, origins: [PositionId]) -> Reached {
  claim is_search(deal, origins, result)

  var reached = Reached(), level = copy origins, distance: Size = 0
  for id in origins { reached[id] = Arrival { distance, last_move: none } }
  while not level.is_empty() {
    invariant is_sound(deal, origins, reached)
    invariant every id in level { reached.get(id)?.distance == some(distance) }
    invariant every id, arrival in reached {
      arrival.distance <= distance and (level.has(id) or is_followed(deal, reached, id))
    }

    var next = List<PositionId>()
    for at, from in level {
      invariant is_sound(deal, origins, reached)
      invariant every id in level { reached.get(id)?.distance == some(distance) }
      invariant every id in next {
        reached.get(id) is some(arrival) and arrival.distance == distance + 1
      }

      invariant every id, arrival in reached {
        arrival.distance <= distance + 1
          and (level[at..].has(id) or next.has(id) or is_followed(deal, reached, id))
      }

      position = deal.get(from) else continue
      if position.is_win { continue }
      for number, to in position.targets {
        invariant is_sound(deal, origins, reached)
        invariant every id in level { reached.get(id)?.distance == some(distance) }
        invariant every id in next {
          reached.get(id) is some(arrival) and arrival.distance == distance + 1
        }

        invariant every done in position.targets[..number] { reached.has(done) }
        invariant every id, arrival in reached {
          arrival.distance <= distance + 1
            and (level[at..].has(id) or next.has(id) or is_followed(deal, reached, id))
        }

        if reached.has(to) { continue }
        reached[to] = Arrival { distance: distance + 1, last_move: Move { from, number, to } }
        next.push(to)
      }
    }

    level = next
    distance += 1
  }

  reached
}

// An unexplored position, which is `distance` moves from the nearest question.
pub data Candidate { id: PositionId, distance: Size }

// Returns the `limit` nearest unexplored positions, and any that tie with the last of those, since
// only their labels can decide between them.
pub fn nearest_unexplored(deal: Graph, questions: [PositionId], limit: Int) -> List<Candidate> {
  require limit >= 1

  spec reached = search(deal, questions)
  claim every found in result {
    not deal.has(found.id) and reached.get(found.id)?.distance == some(found.distance)
  }

  claim is_each_once(result)

  // One is left out only if there are enough others, and all of those are nearer.
  claim every id, arrival in reached {
    deal.has(id)
      or result.has(Candidate { id, distance: arrival.distance })
      or (result.size >= limit and every found in result { found.distance < arrival.distance })
  }

  var found = List<Candidate>()
  for id, arrival in search(deal, questions) {
    if not deal.has(id) { found.push(Candidate { id, distance: arrival.distance }) }
  }

  keep_nearest(found, limit)
}

fn keep_nearest(found: [Candidate], limit: Int) -> List<Candidate> {
  require limit >= 1
  claim every kept in result { found.has(kept) }
  claim if is_each_once(found) { is_each_once(result) }
  claim every other in found {
    result.has(other)
      or (result.size >= limit and every kept in result { kept.distance < other.distance })
  }

  sorted = found.sorted_by(candidate => candidate.distance)
  last = sorted.get(limit - 1) else return sorted
  sorted[..sorted.find_where(candidate => candidate.distance > last.distance) else sorted.size]
}

// Returns a shortest way from `start` to each of `ends` in turn. It stops before one that would
// take them over `max_moves` in all, unless that's the first. The search isn't told of `ends`, so
// which way it picks can't depend on anyone's attempts.
pub fn ways_to(
  deal: Graph,
  start: PositionId,
  ends: [PositionId],
  max_moves: Size,
) -> List<List<Move>> {
  spec from_start = search(deal, [start])
  claim result.size <= ends.size and result.is_empty() == ends.is_empty()
  claim every at, way in result {
    leads(deal, start, way, ends[at]) and way.size == from_start[ends[at]].distance
  }

  // The ways fit, and the next wouldn't have.
  claim result.size == 1 or result.sum(way => way.size) <= max_moves
  claim if ends.get(result.size) is some(next) {
    result.sum(way => way.size) + from_start[next].distance > max_moves
  }

  reached = search(deal, [start])
  var ways = List<List<Move>>(), total = 0
  for at, end in ends {
    invariant ways.size == at and total == ways.sum(way => way.size)
    invariant every i, way in ways {
      leads(deal, start, way, ends[i]) and way.size == reached[ends[i]].distance
    }

    way = way_to(reached, end)
    proof traces_back(deal, start, reached, end, way)
    total += way.size
    if total > max_moves and not ways.is_empty() { break }
    ways.push(way)
  }

  ways
}

fn way_to(reached: Reached, end: PositionId) -> List<Move> {
  claim is_traced(reached, end, result)

  var backward = List<Move>(), at = end
  while reached[at].last_move is some(move) {
    invariant at == if backward.last() is some(last) { last.from } else { end }
    invariant every i, earlier in backward {
      reached.get(if i == 0 { end } else { backward[i - 1].from })?.last_move == some(earlier)
    }

    backward.push(move)
    at = move.from
  }

  backward.reversed()
}
