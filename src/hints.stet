// What the pool can tell a player, once they've finished an attempt at the deal or given up.
import error
import format
import json { Json }
import serving
import sql { Row }
import server/db { Tx }
import server/http
import server/verbs { Verbs }
import ./access { Identity, HintsOpen, Player }
import ./attempts { AttemptNumber }
import ./database { Verdict }
import ./long_calls
import ./names { Label, Name }
import ./solver { PositionId }
import ./turning { Outcome }

// A line can go through every position of a full deal, and come to 300 MB of JSON.
pub fn add_routes(edit router: http.Router<Identity>) {
  router.with(long_calls.limits, group => {
    group.query("GET /deals/:deal/hint", show_hint)
    group.query("GET /deals/:deal/attempts/:number/review", show_review)
  })
}

// The transaction is idle while a line is taken in and written out. On a busy core, that can be for
// longer than the usual 3 s, after which the database would end it.
fn allow_long_lines(edit tx: Tx) {
  _ = tx.one<Text>("select set_config('idle_in_transaction_session_timeout', '1min', true)")
}

// Other calls on this core mustn't wait for a long line to be written out.
fn reply_with<T: Json>(answer: T) -> http.Response {
  serving.yielding(() => http.json(200, json.encode(answer)))
}

data Hint is Json {
  position: Text,
  verdict: Verdict,
  // The first move of whichever list follows.
  next_move: Text?,
  // If it's winnable, the shortest known way to win.
  winning_moves: List<Text>?,
  // If it's unknown, the shortest way to a position that nobody has explored.
  worth_trying: List<Text>?,
}

data Asked is http.Query { position: Label? = none }

fn show_hint(player: Player, edit tx: Tx, deal: Name, asked: Asked) -> http.Response {
  found = access.find_deal(edit tx, deal)
  open = access.open_hints(edit tx, player, found)
  allow_long_lines(edit tx)
  label: Str = if asked.position is some(named) { named } else { found.start }
  id = access.position_labeled(edit tx, found, label)
    else fail error.new(404, "No upload mentions that position.", code: "no_such_position")
  reply_with(hint_at(edit tx, open, standings(edit tx, open, [id])[0]))
}

data Milestone is Json { after_moves: Int, hint: format.Flat<Hint> }
pub data LosingMove is Json { number: Int, name: Text }

data Review is Json {
  outcome: Outcome,
  losing_move: LosingMove?,
  last_winnable: Milestone?,
  first_unknown: Milestone?,
  first_lost: Milestone?,
}

// A review is worked out afresh each time, so it sharpens as others explore.
fn show_review(player: Player, edit tx: Tx, deal: Name, number: AttemptNumber) -> http.Response {
  found = access.find_deal(edit tx, deal)
  open = access.open_hints(edit tx, player, found)
  allow_long_lines(edit tx)
  attempt = attempts.find(edit tx, player, found, number)
  passed = standings(edit tx, open, attempt.position_ids)
  verdicts = passed.map(standing => standing.verdict)
  points = turning.turning_points(verdicts)
  reply_with(Review {
    outcome: turning.outcome(verdicts, ends_at_win: attempt.state is :won),
    losing_move: turning.losing_move(verdicts)
      .map(n => LosingMove { number: n, name: attempt.moves[n - 1] }),
    last_winnable: milestone(edit tx, open, passed, points.last_winnable),
    first_unknown: milestone(edit tx, open, passed, points.first_unknown),
    first_lost: milestone(edit tx, open, passed, points.first_lost),
  })
}

fn milestone(edit tx: Tx, open: HintsOpen, passed: [Standing], at: Size?) -> Milestone? {
  after_moves = try at
  Milestone { after_moves, hint: format.Flat(hint_at(edit tx, open, passed[after_moves])) }
}

data Standing is Row { id: PositionId, label: Text, verdict: Verdict }

// Returns a row for each of `ids`, in the same order. A position with no outlook is unexplored.
fn standings(edit tx: Tx, open: HintsOpen, ids: [PositionId]) -> List<Standing> {
  tx.all<Standing>("""
    select asked.id,
      (select p.label from {access.positions()} p where p.id = asked.id) as label,
      coalesce(
        (select o.verdict from {access.outlooks(open)} o where o.position_id = asked.id),
        'unknown') as verdict
    from unnest({ids}::bigint[]) with ordinality as asked (id, place) order by asked.place
    """)
}

fn hint_at(edit tx: Tx, open: HintsOpen, at: Standing) -> Hint {
  line = best_line(edit tx, open, at.id)
  Hint {
    position: at.label,
    verdict: at.verdict,
    next_move: line.first(),
    winning_moves: if at.verdict is :winnable { line } else { none },
    worth_trying: if at.verdict is :unknown { line } else { none },
  }
}

// Follows the recorded best moves from a position, until one has none. `offset 0` keeps each step a
// lookup by key, where a join might scan a whole table at every level.
fn best_line(edit tx: Tx, open: HintsOpen, start: PositionId) -> List<Text> {
  tx.all<Text>("""
    with recursive line (played, id, name) as (
      select 0, {start}::bigint, ''
      union all
      select line.played + 1, best.to_id, best.name from line, lateral (
        select m.to_id, m.name from {access.moves()} m
        where m.from_id = line.id and m.number = (
          select o.best_move from {access.outlooks(open)} o where o.position_id = line.id)
        offset 0) best)
    select name from line where played > 0 order by played
    """)
}
