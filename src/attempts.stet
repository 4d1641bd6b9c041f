// A player's attempt is the list of moves that they've played from the start of a deal.
import error
import json { Json }
import sql { Row }
import server/db { Tx }
import server/http
import server/verbs { Verbs }
import ./access { Identity, Deal, Player }
import ./database { Kind, State }
import ./names { MoveName, Name }
import ./solver { PositionId }

pub fn add_routes(edit router: http.Router<Identity>) {
  router.query("GET /deals/:deal/attempts/:number", show_attempt)
  router.with(http.Options { max_body: 2 << 20 }, group => {
    group.change("PUT /deals/:deal/attempts/:number", save_attempt)
  })
}

// The player numbers their attempts at a deal, so a request that's sent twice makes only one.
pub type AttemptNumber = Int where 1 <= it <= 1_000

// The app raises this with each new save, which tells a late repeat from an undo.
pub type Revision = Int where 1 <= it <= 1_000_000_000

pub data Attempt is Row {
  state: State,
  moves: List<Text>,
  position_ids: List<PositionId>,  // The start, and then the position after each move.
  revision: Revision?,             // The highest that it has accepted.
}

data AttemptView is Json { state: State, moves: List<Text>, revision: Revision? }

fn view_of(attempt: Attempt) -> AttemptView {
  AttemptView { state: attempt.state, moves: attempt.moves, revision: attempt.revision }
}

pub fn find(edit tx: Tx, player: Player, deal: Deal, number: AttemptNumber) -> Attempt {
  tx.one<Attempt>("""
    select state, moves, position_ids, revision from {access.own_attempts(player)}
    where deal_id = {deal.id} and number = {number}
    """)
    else fail error.new(404, "There's no such attempt.", code: "no_such_attempt")
}

fn show_attempt(player: Player, edit tx: Tx, deal: Name, number: AttemptNumber) -> AttemptView {
  found = access.find_deal(edit tx, deal)
  view_of(find(edit tx, player, found, number))
}

type PlayedMoves = List<MoveName> where it.size <= 10_000
data Played is Json { moves: PlayedMoves, give_up: Bool = false, revision: Revision? = none }

// The list replaces the last one, which also covers an undo. Once an attempt has ended, it's final.
// One statement tests and writes the row, so saves that race are judged one after another.
fn save_attempt(
  player: Player,
  edit tx: Tx,
  deal: Name,
  number: AttemptNumber,
  played: Played,
) -> AttemptView {
  found = access.find_deal(edit tx, deal)
  stops = follow(edit tx, found, played.moves)
  state = state_after(stops, played.moves.size, played.give_up)
  tx.execute("""
    insert into {access.own_attempts(player)} (deal_id, number, state, moves, position_ids, revision)
    values (
      {found.id}, {number}, {state}, {played.moves}::text[], {stops.map(stop => stop.id)}::bigint[],
      {played.revision})
    on conflict (player_id, deal_id, number) do update
    set state = excluded.state, moves = excluded.moves, position_ids = excluded.position_ids,
      revision = coalesce(excluded.revision, attempt.revision)
    where attempt.state = 'playing'
      and (excluded.revision is null or excluded.revision > coalesce(attempt.revision, 0))
    """)

  stored = find(edit tx, player, found, number)
  if stored.state != state or stored.moves != played.moves {
    if stored.state is not :playing {
      fail error.conflict("That attempt has ended.", code: "attempt_ended")
    }

    fail error.conflict("That attempt has a later save.", code: "stale_save")
  }

  view_of(stored)
}

// A position that an attempt passes through.
data Stop is Row { id: PositionId, kind: Kind, has_moves: Bool }

// Nothing is read beyond a win, just as there's nothing beyond a dead end. Otherwise the time that
// it took would tell them apart.
type Walk = List<Stop> where it.is_empty() or it[..it.size - 1].all(stop => stop.kind is not :win)

// Returns the start and the position after each move, for as long as those are known. Each move is
// one lookup in `move_by_name`. Its name comes from jsonb, since Postgres finds an item of a text[]
// by counting from the first.
fn follow(edit tx: Tx, deal: Deal, played: [MoveName]) -> Walk {
  (positions, moves) = (access.positions(), access.moves())

  // allow(slow-guard): only a check can tell what the statement read, and it's one pass over that.
  tx.all<Stop>("""
    with recursive walk (played, id, kind) as (
      select 0, p.id, p.kind from {positions} p
      where p.deal_id = {deal.id} and p.label = {deal.start}
      union all
      select w.played + 1, next.id, next.kind from walk w, lateral (
        select m.to_id as id, (select p.kind from {positions} p where p.id = m.to_id) as kind
        from {moves} m
        where m.from_id::text || ' ' || m.name
          = w.id::text || ' ' || ((select to_jsonb({played}::text[])) ->> w.played)
        offset 0) next
      where w.kind = 'explored' and w.played < {played.size})
    select w.id, w.kind,
      (select true from {moves} m where m.from_id = w.id and m.number = 0) is not null as has_moves
    from walk w order by w.played
    """)
}

// Says how an attempt stands, or fails if it can't have been played. It's given no outlooks, and
// `keeps_wins_hidden` shows that a refusal can't serve as a hint.
fn state_after(stops: [Stop], move_count: Size, gives_up: Bool) -> State {
  // Ending an attempt opens hints. It ends only if the game is over, or the player gives up while
  // there's a move left to play.
  claim if succeeds {
    stops.last() is some(end) and match result {
      :won => end.kind is :win
      :stuck => end.kind is :explored and not end.has_moves
      :gave_up => end.kind is :explored and end.has_moves and gives_up
      :playing => end.kind is :explored and end.has_moves and not gives_up
    }
  }

  // Every move has to have been followed, and then only an unexplored position or a win is in the
  // way.
  claim succeeds
    == (stops.size > move_count and every played, stop in stops {
      stop.kind is :explored or (stop.kind is :win and played >= move_count)
    })

  for played, stop in stops {
    if stop.kind is :unexplored { fail not_uploaded(played) }

    // This refusal ends no attempt, so it mustn't give away that there's a win here.
    if stop.kind is :win and played < move_count { fail illegal_move(played + 1) }
  }

  last = stops.last() else fail not_uploaded(0)
  if stops.size <= move_count { fail illegal_move(stops.size) }

  if last.kind is :win { return :won }
  if not last.has_moves { return :stuck }
  if gives_up { :gave_up } else { :playing }
}

fn not_uploaded(played: Int) -> error.Error {
  error.conflict("The position after {played} moves hasn't been uploaded.", code: "not_uploaded")
}

fn illegal_move(number: Int) -> error.Error {
  error.new(422, "Move {number} isn't legal there.", code: "illegal_move")
}

type Told = state(State) | refusal(error.Error)

fn told(stops: [Stop], move_count: Size, gives_up: Bool) -> Told {
  :state(state_after(stops, move_count, gives_up) catch e { return :refusal(e) })
}

// Put a dead end in the place of any win that some moves pass through. The player is told just the
// same, word for word, unless the attempt ends there.
//
// This is a lemma, and nothing calls it. It isn't a `proof fn` like the others, since that would be
// proved from the claims of `state_after` alone, and those don't say how a refusal is worded.
pub fn keeps_wins_hidden(
  stops: [Stop],
  at: Size,
  move_count: Size,
  gives_up: Bool,
) -> ProofOnly<Bool> fails nothing {
  require at < stops.size <= move_count + 1, stops[at].kind is :win
  claim result

  dead_end = Stop { ..stops[at], kind: :explored, has_moves: false }
  with_win = told(stops, move_count, gives_up)
  without = told(stops[..at] + [dead_end], move_count, gives_up)
  proof_only(
    identical(with_win, without) or (with_win is :state(:won) and without is :state(:stuck))
  )
}
