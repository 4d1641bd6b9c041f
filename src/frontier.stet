// Searches forward through a deal, for the unexplored positions that are worth a visit and the ways
// to them. It sends no SQL.
import ./affected { Positions }
import ./solver { Move, PositionId }

// How a search first came to a position. `last_move` is none where it began.
data Arrival { distance: Size, last_move: Move? }
type Reached = Map<PositionId, Arrival>

// Returns every position that can be played to from one of `origins`, by the fewest moves. A game
// is over at a win, so the moves that one lists aren't followed.
fn search(deal: Positions, origins: [PositionId]) -> Reached {
  var reached = Reached(), level = copy origins, distance: Size = 0
  for id in origins { reached[id] = Arrival { distance, last_move: none } }
  while not level.is_empty() {
    var next = List<PositionId>()
    for from in level {
      position = deal.get(from) else continue
      if position.is_win { continue }
      for number, to in position.targets {
        if reached.has(to) { continue }
        reached[to] = Arrival { distance: distance + 1, last_move: Move { from, number, to } }
        next.push(to)
      }
    }

    level = next
    distance += 1
  }

  reached
}

// An unexplored position, which is `distance` moves from the nearest question.
pub data Candidate { id: PositionId, distance: Size }

// Returns the `limit` nearest unexplored positions, and any that tie with the last of those, since
// only their labels can decide between them.
pub fn nearest_unexplored(deal: Positions, questions: [PositionId], limit: Int) -> List<Candidate> {
  require limit >= 1

  var found = List<Candidate>()
  for id, arrival in search(deal, questions) {
    if not deal.has(id) { found.push(Candidate { id, distance: arrival.distance }) }
  }

  farthest = found.map(candidate => candidate.distance).sorted().get(limit - 1) else return found
  found.filter(candidate => candidate.distance <= farthest)
}

// Returns a shortest way from `start` to each of `ends` in turn. It stops before one that would
// take them over `max_moves` in all, unless that's the first. The search isn't told of `ends`, so
// which way it picks can't depend on anyone's attempts.
pub fn ways_to(
  deal: Positions,
  start: PositionId,
  ends: [PositionId],
  max_moves: Size,
) -> List<List<Move>> {
  reached = search(deal, [start])
  var ways = List<List<Move>>(), total = 0
  for end in ends {
    way = way_to(reached, end)
    total += way.size
    if total > max_moves and not ways.is_empty() { break }
    ways.push(way)
  }

  ways
}

fn way_to(reached: Reached, end: PositionId) -> List<Move> {
  var backward = List<Move>(), at = end
  while reached[at].last_move is some(move) {
    backward.push(move)
    at = move.from
  }

  backward.reversed()
}
