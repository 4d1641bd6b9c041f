// Carries wins and losses backward through a graph of positions. It knows no card rules, and no
// SQL.

part solver_claims

pub type PositionId = Int

// What can be said of a position, from best to worst.
pub type Outlook =
  | winnable(steps: Size)  // The nearest win is this many moves away.
  | unknown(steps: Size)   // No win is in reach, but an unexplored position is, this far away.
  | lost                   // Neither is in reach.

pub fn Outlook.is_better_than(self, other: Outlook) -> Bool {
  match (self, other) {
    (:winnable(mine), :winnable(theirs)) | (:unknown(mine), :unknown(theirs)) => mine < theirs
    (:winnable(_), _) | (:unknown(_), :lost) => true
    (:unknown(_), :winnable(_)) | (:lost, _) => false
  }
}

// What a move to a position with this outlook offers the position that it's played from.
pub fn Outlook.a_move_earlier(self) -> Outlook {
  match self {
    :winnable(steps) => :winnable(steps + 1)
    :unknown(steps) => :unknown(steps + 1)
    :lost => :lost
  }
}

// `number` tells the moves from one position apart.
pub data Move { from: PositionId, number: Int, to: PositionId }

// `best_move` is the move that gives the outlook. It's none if no move beats what was given.
pub data Finding { outlook: Outlook, best_move: Move? }

// Returns the best outlook that each position has, by itself or through `moves`.
//
// `given` has each position's outlook before any of `moves` is played: `winnable(0)` for a win,
// `unknown(0)` if it's unexplored, and otherwise `lost`. A position stays lost unless something
// better reaches it, which is what settles a loop with no way out. To solve part of a graph, give
// the positions around that part the outlooks that they already have, and leave out their moves.
pub fn solve(given: Map<PositionId, Outlook>, moves: [Move]) -> Map<PositionId, Finding> {
  require moves.all(move => given.has(move.from) and given.has(move.to))
  claim is_solution(given, moves, result)

  incoming = moves.group_by(move => move.to)
  var findings = Map<PositionId, Finding>(), pending = Heap<Pending>()
  for position, outlook in given {
    invariant every id: Int { findings.has(id) == (given.has(id) and not _rest.has(id)) }
    invariant every id, found in findings { found.outlook == given[id] and found.best_move is none }
    invariant every id, found in findings {
      found.outlook is :lost or is_pending(pending, id, found.outlook)
    }

    findings[position] = Finding { outlook, best_move: none }
    if outlook is not :lost { pending.push(Pending { position, outlook }, is_ahead) }
  }

  // The best goes first, as in Dijkstra's algorithm, so each position is carried back only once.
  loop {
    invariant is_sound_so_far(given, moves, findings)
    invariant every move in moves {
      is_offered(findings, move) or is_pending(pending, move.to, findings[move.to].outlook)
    }

    next = pending.pop(is_ahead) else break
    if findings[next.position].outlook != next.outlook { continue }  // It has improved since.
    offered = next.outlook.a_move_earlier()
    arriving = incoming.get(next.position) else continue
    for at, move in arriving {
      invariant is_sound_so_far(given, moves, findings)
      invariant findings[next.position].outlook == next.outlook
      invariant every done in arriving[..at] { is_offered(findings, done) }
      invariant every other in moves {
        other.to == next.position
          or is_offered(findings, other)
          or is_pending(pending, other.to, findings[other.to].outlook)
      }

      if offered.is_better_than(findings[move.from].outlook) {
        findings[move.from] = Finding { outlook: offered, best_move: move }
        pending.push(Pending { position: move.from, outlook: offered }, is_ahead)
      }
    }
  }

  findings
}

// An outlook that has yet to be offered to the positions that lead to this one.
data Pending { position: PositionId, outlook: Outlook }

fn is_ahead(a: Pending, b: Pending) -> Bool { a.outlook.is_better_than(b.outlook) }
