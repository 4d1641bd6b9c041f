// These tests run the real server beside an empty database, on a simulated network and clock.
import keys { FakeKeys }
import server/db { Schema }
import server/scenarios { TestClient, anonymous, as_user }
import server/test_db

with scenarios

const admin_token: Str = "the operator's token for tests"

// The test database accepts any client, so its password is empty.
with Keys, KeyChecks =
  FakeKeys.with_keys([("DATABASE_URL", "".bytes), ("ADMIN_TOKEN", admin_token.bytes)])

fn with_server(scene: fn()) { test_db.run(main, database.Migrations.steps, scene) }

fn with_token(name: Str, token: Str) -> TestClient {
  as_user(name).with_header("authorization", "Bearer {token}")
}

fn operator() -> TestClient { with_token("operator", admin_token) }

fn add_client(name: Str) -> TestClient {
  with_token(name, operator().post("/clients/{name}/token", "").text_at("token"))
}

// ## Accounts

test "only the operator hands out clients' tokens, and a new one ends the last" {
  with_server(() => {
    app = add_client("app")
    expect anonymous().post("/clients/app/token", "").status() == 401
    expect app.post("/clients/app/token", "").status() == 403
    _ = add_client("app")
    expect app.post("/clients/app/token", "").status() == 401
  })
}

// ## Deals

test "clients share a deal, unless they disagree about where it starts" {
  with_server(() => {
    (app, rival) = (add_client("app"), add_client("rival"))
    expect app.get("/deals/daily").text_at("code") == "no_such_deal"
    expect operator().put("/deals/daily", `{"start":"a"}`).status() == 403
    expect app.put("/deals/daily", `{"start":"a"}`).status() == 200
    expect rival.put("/deals/daily", `{"start":"a"}`).status() == 200
    expect rival.put("/deals/daily", `{"start":"b"}`).text_at("code") == "start_differs"
    expect rival.get("/deals/daily").body == `{"name":"daily","start":"a"}`
  })
}
