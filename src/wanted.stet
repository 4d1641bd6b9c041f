// Tells a game client where to explore, so that its players' reviews get settled.
import error
import json { Json }
import sql { Row }
import server/db { Tx }
import server/http
import server/slots
import server/verbs { Verbs }
import ./access { Identity, Explorer, GameClient }
import ./names { Name }
import ./solver { PositionId }

// Lists stop at these, which leaves the rest of a deal's quotas to players' own games.
const room_for_explored = 400_000
const room_for_moves = 2_000_000

pub fn add_routes(edit router: http.Router<Identity>) {
  limits = http.Options { memory: 2 << 30, cpu: 30s, time_limit: 5m }
  router.with(limits, group => group.read("GET /deals/:deal/wanted", show_wanted))
}

data Wanted is Json { unsettled: Int, has_room: Bool }

// A list can take seconds, and mustn't use up the connections or the cores that players need. So
// only two are made at once, and the rest wait here, where they hold neither. One snapshot keeps
// the whole reply true of one moment.
fn show_wanted(client: GameClient, deal: Name) -> Wanted {
  var unused = ()
  slots.run_when_free("lists", () => 2, 2m, () => db.long_snapshot(edit unused, (tx, _) => {
    explorer = access.begin_list(edit tx, client, deal)
    questions = load_questions(edit tx, explorer)
    Wanted {
      unsettled: questions.sum(question => question.attempts),
      has_room: has_room(edit tx, explorer),
    }
  })) else fail error.new(429, "Too many lists are waiting.", code: "busy")
}

fn has_room(edit tx: Tx, explorer: Explorer) -> Bool {
  error.found(tx.one<Bool>("""
    select explored_count < {room_for_explored} and move_count < {room_for_moves}
    from {access.deal_row(explorer)}
    """))
}

// A position that's the last unknown one of this many attempts.
data Question is Row { id: PositionId, attempts: Int }

// A move never improves a verdict, so an attempt is winnable, then unknown, and then lost. A binary
// search finds its last position that isn't lost, which is its question if it has one. That's at
// place `low` or later, and `high` or earlier. `[:]` unpacks a long attempt once, and not at each
// step.
fn load_questions(edit tx: Tx, explorer: Explorer) -> List<Question> {
  outlooks = access.outlooks_for_list(explorer)
  tx.all<Question>("""
    select last.id, count(*) as attempts
    from (select a.position_ids[:] as ids from {access.ended_attempts(explorer)} a offset 0) trail,
      lateral (
        with recursive search (low, high) as (
          select 1, cardinality(trail.ids)
          union all
          select case when probe.is_lost then s.low else probe.place end,
            case when probe.is_lost then probe.place - 1 else s.high end
          from search s, lateral (
            select (s.low + s.high + 1) / 2 as place, (
              select o.verdict = 'lost' from {outlooks} o
              where o.position_id = trail.ids[(s.low + s.high + 1) / 2]) as is_lost
            offset 0) probe
          where s.low < s.high)
        select trail.ids[low] as id from search where low = high) last
    where (select o.verdict from {outlooks} o where o.position_id = last.id) = 'unknown'
    group by last.id
    """)
}
