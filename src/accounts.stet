// The operator hands out game clients' tokens, and each client hands out its own players'.
import server/auth
import server/db { Tx }
import server/http
import server/verbs { Verbs }
import ./access { Identity, GameClient, Operator }
import ./names { Name }

// Asking for a token adds the account if it's new, and otherwise ends its last token.
pub fn add_routes(edit router: http.Router<Identity>) {
  router.change("POST /clients/:name/token", issue_client_token)
  router.change("POST /players/:name/token", issue_player_token)
}

// A Bool would take other words too, such as "on" and "0".
type TrueOrFalse = Text where it == "true" or it == "false"
data Asked is http.Query { end_players: TrueOrFalse = "false" }

// Beginning a new generation ends all of the client's players' tokens, however many there are.
fn issue_client_token(operator: Operator, edit tx: Tx, name: Name, asked: Asked) -> http.Response {
  token = auth.new_token()
  step = if asked.end_players == "true" { 1 } else { 0 }
  clients = access.lock_client(edit tx, operator, name)
  tx.execute("""
    insert into {clients} (name, token_hash) values ({name}, {token.hash})
    on conflict (name) do update
    set token_hash = excluded.token_hash, generation = client.generation + {step}
    """)
  http.json_with_token(201, "token", token)
}

fn issue_player_token(client: GameClient, edit tx: Tx, name: Name) -> http.Response {
  token = auth.new_token()
  generation = access.hold_generation(edit tx, client)
  tx.execute("""
    insert into {access.own_players(client)} (client_id, name, token_hash, generation)
    values ({client.id}, {name}, {token.hash}, {generation})
    on conflict (client_id, name) do update
    set token_hash = excluded.token_hash, generation = excluded.generation
    """)
  http.json_with_token(201, "token", token)
}
