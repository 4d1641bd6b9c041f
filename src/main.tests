// These tests run the real server beside an empty database, on a simulated network and clock.
import json { Json }
import keys { FakeKeys }
import sql
import server/db { Schema }
import server/scenarios { Reply, TestClient, anonymous, as_user }
import server/test_db

with scenarios

const admin_token: Str = "the operator's token for tests"

// The test database accepts any client, so its password is empty.
with Keys, KeyChecks =
  FakeKeys.with_keys([("DATABASE_URL", "".bytes), ("ADMIN_TOKEN", admin_token.bytes)])

fn with_server(scene: fn()) { test_db.run(main, database.Migrations.steps, scene) }

fn with_token(name: Str, token: Str) -> TestClient {
  as_user(name).with_header("authorization", "Bearer {token}")
}

fn operator() -> TestClient { with_token("operator", admin_token) }

fn add_client(name: Str) -> TestClient {
  with_token(name, operator().post("/clients/{name}/token", "").text_at("token"))
}

// ## Accounts

test "only the operator hands out clients' tokens, and a new one ends the last" {
  with_server(() => {
    app = add_client("app")
    expect anonymous().post("/clients/app/token", "").status() == 401
    expect app.post("/clients/app/token", "").status() == 403
    _ = add_client("app")
    expect app.post("/clients/app/token", "").status() == 401
  })
}

// ## Deals

test "clients share a deal, unless they disagree about where it starts" {
  with_server(() => {
    (app, rival) = (add_client("app"), add_client("rival"))
    expect app.get("/deals/daily").text_at("code") == "no_such_deal"
    expect operator().put("/deals/daily", `{"start":"a"}`).status() == 403
    expect app.put("/deals/daily", `{"start":"a"}`).status() == 200
    expect rival.put("/deals/daily", `{"start":"a"}`).status() == 200
    expect rival.put("/deals/daily", `{"start":"b"}`).text_at("code") == "start_differs"
    expect rival.get("/deals/daily").body == `{"name":"daily","start":"a"}`
  })
}

// ## Uploads

// Returns a client that has announced the deal "daily", which starts at "a".
fn client_with_deal() -> TestClient {
  app = add_client("app")
  expect app.put("/deals/daily", `{"start":"a"}`).status() == 200
  app
}

data SentMove is Json { name: Text, to: Text }
data SentPosition is Json { label: Text, is_win: Bool, moves: List<SentMove> }
data Sent is Json { positions: List<SentPosition> }

// In "a b c, b, c!", a has the moves ab and ac, b is a dead end, and c is a win.
fn upload(client: TestClient, graph: Str, deal: Str = "daily") -> Reply {
  positions = graph.split(',').map(line => {
    words = line.words().list()
    label = words[0].trim_suffix("!")
    moves = words[1..].map(to => SentMove { name: "{label}{to}", to })
    SentPosition { label, is_win: words[0].ends_with("!"), moves }
  })

  client.post("/deals/{deal}/positions", json.encode(Sent { positions }))
}

fn column(query: Sql) -> Text {
  test_db.rows(query).map(row => row[0] else panic("the query returned a null")).join(", ")
}

fn stored_positions() -> Text {
  column("select label || ' ' || kind from position order by label")
}

test "uploads are joined by label, and a repeat adds nothing" {
  with_server(() => {
    (app, rival) = (client_with_deal(), add_client("rival"))
    expect upload(app, "a b c, b a, a c b").body == `{"added":2}`
    expect stored_positions() == "a explored, b explored, c unexplored"
    expect upload(rival, "a c b, c! a d").body == `{"added":1}`
    expect upload(app, "c! d a").body == `{"added":0}`
    expect app.post("/deals/daily/positions", `{"positions":[]}`).body == `{"added":0}`
    expect stored_positions() == "a explored, b explored, c win, d unexplored"
    expect column("select name from move order by name") == "ab, ac, ba, ca, cd"
  })
}

test "an upload that contradicts another is refused whole" {
  with_server(() => {
    app = client_with_deal()
    _ = upload(app, "a b c")
    refused = upload(app, each("z, a b", "z, a b c d", "z, a! b c", "z, z!", "z, z a"))
    expect refused.status() == 409 and refused.text_at("code") == "position_differs"
    expect refused.text_at("field") == "positions[1]"
    expect stored_positions() == "a explored, b unexplored, c unexplored"
  })
}

test "a position that's incomplete or malformed is refused" {
  with_server(() => {
    app = client_with_deal()
    for position in [
      `{"label":"a","is_win":false}`,
      `{"label":"a","is_win":false,"moves":null}`,
      `{"label":"a","moves":[]}`,
      `{"label":"","is_win":false,"moves":[]}`,
      `{"label":"a\u0000","is_win":false,"moves":[]}`,
      `{"label":"a","is_win":false,"moves":[{"name":"x","to":"b"},{"name":"x","to":"c"}]}`,
    ] {
      expect app.post("/deals/daily/positions", `{"positions":[` + position + "]}").status() == 400
    }

    expect upload(operator(), "a").status() == 403
    expect upload(app, "a", deal: "other").status() == 404
    expect stored_positions() == ""
  })
}
