// What the scenes share. A scene runs the real server beside an empty database, on a simulated
// network and clock.
import json { Json }
import keys { FakeKeys }
import sql
import tasks
import server/db { Schema }
import server/scenarios { Reply, TestClient, as_user, main_host }
import server/test_db
import /src/database { Migrations }
import /src/main

// ## The server

const operators_token: Str = "the operator's token for tests"

// The test database accepts any client, so its password is empty.
pub fn fake_keys(admin_token: Str? = operators_token) -> FakeKeys {
  var fake = FakeKeys.with_keys([("DATABASE_URL", "".bytes)])
  if admin_token is some(token) { fake.put("ADMIN_TOKEN", token.bytes) }
  fake
}

pub fn with_server(scene: fn()) { with_connections(16, scene) }

// Like `with_server`, with that many connections to the database.
pub fn with_connections(count: Int, scene: fn()) {
  test_db.run(main.main, Migrations.steps, settings: ["SQL_POOL={count}"], scene)
}

// Starts a second copy of the server on the same database, and returns `client` set to call it.
pub fn through_second_copy(client: TestClient) -> TestClient {
  main_host().start_service("PORT=9090")
  client.with_port(9090)
}

// ## Callers

pub fn with_token(name: Str, token: Str) -> TestClient {
  as_user(name).with_header("authorization", "Bearer {token}")
}

pub fn operator() -> TestClient { with_token("operator", operators_token) }

pub fn add_client(name: Str) -> TestClient {
  with_token(name, replace_token(name).text_at("token"))
}

pub fn add_player(client: TestClient, name: Str) -> TestClient {
  with_token(name, client.post("/players/{name}/token", "").text_at("token"))
}

pub fn replace_token(client: Str, query: Str = "") -> Reply {
  operator().post("/clients/{client}/token{query}", "")
}

pub fn end_players(client: Str) -> TestClient {
  reply = replace_token(client, "?end_players=true")
  expect reply.status() == 201
  with_token(client, reply.text_at("token"))
}

// ## Deals and uploads

pub fn announce(client: TestClient, deal: Str, start: Str = "a") {
  expect client.put("/deals/{deal}", json.object().put("start", start).finish()).status() == 200
}

// Returns a client that has announced the deal "daily", which starts at "a".
pub fn client_with_deal() -> TestClient {
  app = add_client("app")
  announce(app, "daily")
  app
}

pub data SentMove is Json { name: Text, to: Text }
pub data SentPosition is Json { label: Text, is_win: Bool, moves: List<SentMove> }
data Sent is Json { positions: List<SentPosition> }

// In "a b c, b, c!", a has the moves ab and ac, b is a dead end, and c is a win. A move may have a
// name of its own, as in "a left:b".
pub fn positions_in(graph: Str) -> List<SentPosition> {
  graph.split(',').map(line => {
    words = line.words().list()
    label = words[0].trim_suffix("!")
    moves = words[1..].map(word => match word.cut(':') {
      (name, some(to)) => SentMove { name, to }
      (to, none) => SentMove { name: "{label}{to}", to }
    })

    SentPosition { label, is_win: words[0].ends_with("!"), moves }
  })
}

pub fn upload_positions(
  client: TestClient,
  positions: [SentPosition],
  deal: Str = "daily",
) -> Reply {
  client.post("/deals/{deal}/positions", json.encode(Sent { positions }))
}

pub fn upload(client: TestClient, graph: Str, deal: Str = "daily") -> Reply {
  upload_positions(client, positions_in(graph), deal)
}

// The deal "other" starts at "a" too, so a scene can show that deals are kept apart.
pub fn add_other_deal(client: TestClient, graph: Str) {
  announce(client, "other")
  expect upload(client, graph, deal: "other").status() == 200
}

// Returns the player Ann and her client, which has uploaded `graph` to the deal "daily".
pub fn player_of(graph: Str) -> (TestClient, TestClient) {
  app = client_with_deal()
  expect upload(app, graph).status() == 200
  (add_player(app, "ann"), app)
}

// In each of these, going right wins. They differ in how much has been explored to the left.
pub const none_unexplored: Str = "a left:b right:w wait:a, b, w!"
pub const one_unexplored: Str = "a left:b right:w wait:a, b x:c y:u, c, w!"
pub const three_unexplored: Str = "a left:b right:w, b x:c y:u2, c p:u1 q:e, e r:u0, w!"

// An attempt can stay for as long as it likes at a, which is winnable, at b, which is unknown, and
// at c, which is lost.
pub const loop_at_each_verdict: Str = "a a b c w, b b c x, c c, w!"

// Returns an attempt at that deal, with that many moves to a position of each verdict.
pub fn moves_through(winnable: Size, unknown: Size, lost: Size) -> Text {
  labels = ("a".repeat(winnable + 1) + "b".repeat(unknown) + "c".repeat(lost)).char_list()
  List.filled_by(labels.size - 1, i => "{labels[i]}{labels[i + 1]}").join(" ")
}

// ## A player's calls

data SentSave is Json { moves: List<Text>, give_up: Bool, revision: Int? }

// Saves an attempt. `moves` is like "ab bc".
pub fn play(
  player: TestClient,
  moves: Str,
  give_up: Bool = false,
  number: Int = 1,
  revision: Int? = none,
  deal: Str = "daily",
) -> Reply {
  sent = SentSave { moves: moves.words().map(move => copy move), give_up, revision }
  player.put("/deals/{deal}/attempts/{number}", json.encode(sent))
}

pub fn fetch(player: TestClient, number: Int = 1) -> Reply {
  player.get("/deals/daily/attempts/{number}")
}

pub data SeenAttempt is Json { state: Text, moves: List<Text>, revision: Int? }

// Sums up a reply to `play` or `fetch`, as in "playing 50 at 2", which has 50 moves at revision 2,
// or "409 stale_save".
pub fn in_short(reply: Reply) -> Text {
  if reply.status() is 400 | 401 { return "{reply.status()}" }
  if reply.status() != 200 { return "{reply.status()} {reply.text_at("code")}" }
  seen = json.decode_strict<SeenAttempt>(reply.body)
  "{seen.state} {seen.moves.size}" + (seen.revision.map(revision => " at {revision}") else "")
}

pub fn hint(player: TestClient, position: Str) -> Reply {
  player.get("/deals/daily/hint?position={position.percent_encode()}")
}

pub fn review(player: TestClient, number: Int = 1) -> Reply {
  player.get("/deals/daily/attempts/{number}/review")
}

pub fn history_of(player: TestClient, deal: Str = "daily") -> Reply {
  player.get("/deals/{deal}/attempts")
}

// ## A client's wanted list

pub fn ask_wanted(client: TestClient, query: Str = "") -> Reply {
  client.get("/deals/daily/wanted{query}")
}

pub const nothing_wanted: Str = `{"unsettled":0,"has_room":true,"positions":[]}`

// ## The database

pub fn column(query: Sql) -> Text {
  test_db.rows(query).map(row => row[0] else panic("the query returned a null")).join(", ")
}

pub fn stored_positions() -> Text {
  column("select label || ' ' || kind from position order by label")
}

pub fn stored_outlooks() -> Text {
  column("""
    select concat_ws(' ', label, verdict, steps)
    from position join outlook on position_id = id order by deal_id, label
    """)
}

// Sends a statement by the test's own connection, and keeps its locks for `span` before it commits.
// Any call that needs them is held up for that long, as it would be by a large deal.
pub fn execute(statement: sql.Statement, span: Duration = 0s) {
  with db.Pool = db.new_pool(), db.Db = test_db.of_scene() {
    db.bulk_transaction(tx => {
      _ = tx.execute_and_count(statement)
      _ = tasks.sleep(span)
    })
  }
}

pub fn expect_refused(rule: Str, statement: sql.Statement) {
  expect execute(statement) fails e and "{e.detail()}".contains(rule)
}

// Has the deal count as this large, without the time that it would take to upload.
pub fn set_deal_size(explored: Int, moves: Int) {
  execute("update deal set explored_count = {explored}, move_count = {moves}")
}

// ## Holding calls up

// Calls `meanwhile` once `calls` have begun, and long before any of them can end.
pub fn beside_lock(
  lock: sql.Statement,
  calls: concurrent fn() -> List<Reply>,
  meanwhile: fn(),
  span: Duration = 20s,
) -> List<Reply> {
  (_, _, replies) = tasks.all(
    () => {
      _ = tasks.sleep(2s)
      meanwhile()
    },
    () => execute(lock, span),
    () => {
      _ = tasks.sleep(1s)
      calls()
    },
  )

  replies
}

// Any upload is held up just before it saves its outlooks.
pub fn beside_slow_uploads(
  uploads: concurrent fn() -> List<Reply>,
  meanwhile: fn(),
) -> List<Reply> {
  beside_lock("lock table outlook in exclusive mode", uploads, meanwhile)
}

// Any wanted list is held up once it has a connection, and so is any upload. That's for under 15 s,
// after which the library may sign its client in again, and stop even a list that's under way.
pub fn beside_slow_wanted_lists(
  calls: concurrent fn() -> List<Reply>,
  meanwhile: fn(),
) -> List<Reply> {
  beside_lock("lock table outlook in access exclusive mode", calls, meanwhile, span: 10s)
}
