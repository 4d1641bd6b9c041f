// Shows a player their history, which has all of their attempts at a deal, and how each came out.
import json { Json }
import sql { Row }
import server/db { Tx }
import server/http
import server/verbs { Verbs }
import ./access { Identity, Deal, HintsOpen, Player, Trail }
import ./database { State, Verdict }
import ./hints { LosingMove }
import ./names { Name }
import ./trails
import ./turning { Outcome }

pub fn add_routes(edit router: http.Router<Identity>) {
  router.query("GET /deals/:deal/attempts", show_history)
}

data Summary is Json {
  number: Int,
  state: State,
  move_count: Int,
  // These give away verdicts, so they're left out until the player's hints are open.
  outcome: Outcome? = none,
  losing_move: LosingMove? = none,
}

data History is Json { attempts: List<Summary> }

// A player's moves at one deal can come to a gigabyte, so they stay in the database.
fn show_history(player: Player, edit tx: Tx, deal: Name) -> History {
  found = access.find_deal(edit tx, deal)
  saved = load_saved(edit tx, player, found)
  open = access.hints_if_open(edit tx, player, found)
    else return History { attempts: saved.map(without_outcome) }

  hopes = load_last_hopes(edit tx, player, found, open)
  History { attempts: saved.map(attempt => with_outcome(attempt, hopes[attempt.number])) }
}

data Saved is Row { number: Int, state: State, move_count: Size }

fn load_saved(edit tx: Tx, player: Player, deal: Deal) -> List<Saved> {
  tx.all<Saved>("""
    select number, state, cardinality(position_ids) - 1 as move_count
    from {access.own_attempts(player)} where deal_id = {deal.id} order by number
    """)
}

// An attempt's last position that isn't lost, or else its start, and any move that it made there.
data LastHope is Row { number: Int, after_moves: Size, verdict: Verdict, played: Text? }

// Returns one for each attempt, by its number.
fn load_last_hopes(edit tx: Tx, player: Player, deal: Deal, open: HintsOpen) -> Map<Int, LastHope> {
  (attempts, outlooks) = (access.own_attempts(player), access.outlooks(open))
  mine: sql.Rows<Trail> = "select number, position_ids from {attempts} where deal_id = {deal.id}"
  rows = tx.all<LastHope>("""
    select last.number, last.after_moves,
      (select o.verdict from {outlooks} o where o.position_id = last.id) as verdict,
      (select a.moves[last.after_moves + 1] from {attempts} a
        where a.deal_id = {deal.id} and a.number = last.number) as played
    from {trails.last_not_lost(mine, outlooks)} last
    """)
  Map.of(rows, row => (row.number, row))
}

fn without_outcome(attempt: Saved) -> Summary {
  Summary { number: attempt.number, state: attempt.state, move_count: attempt.move_count }
}

fn with_outcome(attempt: Saved, hope: LastHope) -> Summary {
  has_slipped = hope.verdict is :winnable and hope.after_moves < attempt.move_count
  outcome: Outcome = match hope.verdict {
    :winnable => if has_slipped { :slipped } else { :still_winnable }
    :unknown => :unsettled
    :lost => :never_winnable
  }

  Summary {
    ..without_outcome(attempt),
    outcome: if attempt.state is :won { Outcome.won } else { outcome },
    losing_move: if has_slipped {
      name = hope.played else panic("an attempt has a move at each position but its last")
      LosingMove { number: hope.after_moves + 1, name }
    } else {
      none
    },
  }
}

// If `hope` is what the search should find, then a history says just what a review would, though
// that reads every verdict. `verdicts` has the start's, and then the one after each of `moves`.
pub proof fn agrees_with_review(
  attempt: Saved,
  hope: LastHope,
  moves: [Text],
  verdicts: [Verdict],
) {
  require attempt.move_count == moves.size, verdicts.size == moves.size + 1
  require turning.never_improves(verdicts)
  require verdicts.get(hope.after_moves) == some(hope.verdict)
  require hope.verdict is not :lost or hope.after_moves == 0
  require every at, verdict in verdicts { at <= hope.after_moves or verdict is :lost }
  require hope.played == moves.get(hope.after_moves)

  claim with_outcome(attempt, hope).outcome
    == some(turning.outcome(verdicts, ends_at_win: attempt.state is :won))
  claim match with_outcome(attempt, hope).losing_move {
    some(move) => turning.losing_move(verdicts) == some(move.number)
      and moves.get(move.number - 1) == some(move.name)
    none => turning.losing_move(verdicts) is none
  }
}
