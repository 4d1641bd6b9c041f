// Shows a player all of their attempts at a deal.
import json { Json }
import sql { Row }
import server/db { Tx }
import server/http
import server/verbs { Verbs }
import ./access { Identity, Player }
import ./database { State }
import ./names { Name }

pub fn add_routes(edit router: http.Router<Identity>) {
  router.query("GET /deals/:deal/attempts", show_history)
}

data Summary is Json { number: Int, state: State, move_count: Int }
Summary is Row

data History is Json { attempts: List<Summary> }

// A player's moves at one deal can come to a gigabyte, so they're counted by their positions.
fn show_history(player: Player, edit tx: Tx, deal: Name) -> History {
  found = access.find_deal(edit tx, deal)
  attempts = tx.all<Summary>("""
    select number, state, cardinality(position_ids) - 1 as move_count
    from {access.own_attempts(player)} where deal_id = {found.id} order by number
    """)
  History { attempts }
}
