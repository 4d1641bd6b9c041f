// A slow model of a deal, and checks of the server's replies against it. It's written from
// README.md and REFERENCE.md, and has to stay apart from the server's code, or one slip could
// change both.
import json { Json }
import random
import ./helpers { SentMove, SentPosition }

// ## The model

// What's been uploaded to a deal, by label. The model knows nothing else.
pub type Pool = Map<Text, SentPosition>

// The model has its own, so that it shares nothing with the server.
pub type Verdict = winnable | unknown | lost
pub Verdict is Json

// `steps` is the fewest moves to a win, or failing that, to an unexplored position.
pub data Found { verdict: Verdict, steps: Int? = none }

// Looks forward from `start`, a move at a time.
pub fn search(pool: Pool, start: Text) -> Found {
  var reached = Set.of([start]), otherwise = Found { verdict: :lost }
  for steps in 0..=pool.size {
    var next = Set<Text>()
    for label in reached {
      if pool.get(label) is some(position) {
        if position.is_win { return Found { verdict: :winnable, steps } }
        next.extend(position.moves.map(move => move.to))
      } else if otherwise.verdict is :lost {
        otherwise = Found { verdict: :unknown, steps }
      }
    }

    reached = next
  }

  otherwise
}

// Returns the start and the label after each move. The test fails if a move isn't legal.
fn labels_along(pool: Pool, start: Text, line: [Text]) -> List<Text> {
  var at = start, labels: List<Text> = [start]
  for name in line {
    expect pool.get(at) is some(position) and not position.is_win
    move = pool[at].moves.first_where(move => move.name == name) else panic("{at} has no {name}")
    at = move.to
    labels.push(at)
  }

  labels
}

// The fewest moves to each label that can be reached from `origins`. It tries every move again and
// again, until nothing gets nearer.
fn distances_from(pool: Pool, origins: [Text], passes_wins: Bool) -> Map<Text, Int> {
  var distances: Map<Text, Int> = Map.of(origins, label => (label, 0))
  for _ in 0..pool.size {
    for label, position in pool {
      here = distances.get(label) else continue
      if position.is_win and not passes_wins { continue }
      for move in position.moves {
        if distances.get(move.to) is some(known) and known <= here + 1 { continue }
        distances[move.to] = here + 1
      }
    }
  }

  distances
}

// ## Random deals and attempts

// Returns up to 12 positions in any order, with "a" among them. Two moves may lead to the same
// place, and nobody ever explores "x".
pub fn random_positions(edit rng: random.Rng) -> List<SentPosition> {
  labels = "abcdefghijkl".char_list()[..3 + rng.below(10)].map(char => "{char}")
  var positions = List<SentPosition>()
  for label in labels {
    var names: List<Text> = ["up", "Up", "draw", "10", "9"]
    rng.shuffle(edit names)
    moves = names[..[0, 1, 1, 2, 2, 2, 3, 3][rng.below(8)]].map(name => SentMove {
      name,
      to: if rng.below(16) == 0 { "x" } else { labels[rng.below(labels.size)] },
    })

    positions.push(SentPosition { label, is_win: label != "a" and rng.below(6) == 0, moves })
  }

  rng.shuffle(edit positions)
  positions
}

// Plays up to six moves from "a", through uploaded positions. Returns them and how giving up ends.
pub fn random_attempt(edit rng: random.Rng, pool: Pool) -> (List<Text>, Text) {
  var at = pool["a"], played = List<Text>()
  for _ in 0..6 {
    if at.is_win { break }
    choices = at.moves.filter(move => pool.has(move.to))
    move = rng.choice(choices) else break
    played.push(move.name)
    at = pool[move.to]
  }

  (played, if at.is_win { "won" } else if at.moves.is_empty() { "stuck" } else { "gave_up" })
}

// ## Hints and reviews

pub data SeenHint is Json {
  after_moves: Int?,  // Only in a review.
  position: Text,
  verdict: Verdict,
  next_move: Text?,
  winning_moves: List<Text>?,
  worth_trying: List<Text>?,
}

// Any shortest line will do, so this plays the one that was sent.
pub fn expect_right_hint(pool: Pool, label: Text, seen: SeenHint) {
  expect seen.position == label
  expect (seen.winning_moves is not none) == (seen.verdict is :winnable)
  expect (seen.worth_trying is not none) == (seen.verdict is :unknown)
  line = seen.winning_moves else seen.worth_trying else []
  expect seen.next_move == line.first()
  if seen.verdict is :lost {
    expect search(pool, label).verdict == :lost
    return
  }

  expect search(pool, label) == Found { verdict: seen.verdict, steps: line.size }
  end = labels_along(pool, label, line)[line.size]
  expect pool.get(end)?.is_win == if seen.verdict is :winnable { some(true) } else { none }
}

pub data SeenMove is Json { number: Int, name: Text }

pub data SeenReview is Json {
  outcome: Text,
  losing_move: SeenMove?,
  last_winnable: SeenHint?,
  first_unknown: SeenHint?,
  first_lost: SeenHint?,
}

pub fn expect_right_review(pool: Pool, played: [Text], seen: SeenReview) {
  labels = labels_along(pool, "a", played)
  verdicts = labels.map(label => search(pool, label).verdict)

  // A position is never better than the one before it, so counting says where each kind begins.
  winnable = verdicts.count(verdict => verdict is :winnable)
  unknown = verdicts.count(verdict => verdict is :unknown)
  lost = verdicts.size - winnable - unknown
  for (count, at, milestone) in [
    (winnable, winnable - 1, seen.last_winnable),
    (unknown, winnable, seen.first_unknown),
    (lost, winnable + unknown, seen.first_lost),
  ] {
    expect milestone?.after_moves == if count > 0 { some(at) } else { none }
    if milestone is some(shown) { expect_right_hint(pool, labels[at], shown) }
  }

  expect seen.losing_move
    == if winnable > 0 and unknown == 0 and lost > 0 {
      some(SeenMove { number: winnable, name: played[winnable - 1] })
    } else {
      none
    }

  is_won = pool[labels[played.size]].is_win
  expect (seen.outcome == "won") == is_won
  expect (seen.outcome == "still_winnable") == (verdicts[played.size] is :winnable and not is_won)
  expect (seen.outcome == "slipped") == (seen.losing_move is not none)
  expect (seen.outcome == "never_winnable") == (verdicts[0] is :lost)
  expect (seen.outcome == "unsettled") == (unknown > 0)
}

// ## Wanted lists

pub data SeenPosition is Json { position: Text, moves: List<Text> }
pub data SeenWanted is Json { unsettled: Int, has_room: Bool, positions: List<SeenPosition> }

// `ended` has the moves of each attempt that counts. Any shortest way will do, so this plays the
// one that was sent.
pub fn expect_right_wanted(pool: Pool, ended: [List<Text>], limit: Int, seen: SeenWanted) {
  var questions = List<Text>()
  for played in ended {
    unknown = labels_along(pool, "a", played).filter(at => search(pool, at).verdict is :unknown)
    if unknown.last() is some(last) { questions.push(last) }
  }

  nearest = distances_from(pool, questions, passes_wins: true)
    .map((label, distance) => (distance, label))
    .filter(((_, label)) => not pool.has(label))
    .sorted()
  expect seen.has_room and seen.unsettled == questions.size
  expect seen.positions.is_empty() == questions.is_empty()
  expect seen.positions.map(wanted => wanted.position)
    == nearest.first_items(limit).map(((_, label)) => label)

  from_start = distances_from(pool, ["a"], passes_wins: false)
  for wanted in seen.positions {
    expect wanted.moves.size == from_start[wanted.position]
    expect labels_along(pool, "a", wanted.moves)[wanted.moves.size] == wanted.position
  }
}
