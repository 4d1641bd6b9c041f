// Scenes about the server as a whole. Those about each subject are in scenes/.
import sql
import server/access_test { Customer }
import server/db { Schema }
import server/scenarios
import server/test_db
import ./scenes/helpers {
  add_player, client_with_deal, end_players, fake_keys, fetch, in_short, play, review, upload,
  with_server, with_token,
}

with scenarios
with Keys, KeyChecks = fake_keys()

// ## Starting

test "the server doesn't start without an ADMIN_TOKEN of 16 bytes or more" {
  admin_token: Text? = each(none, "t".repeat(15))
  with Keys, KeyChecks = fake_keys(admin_token) {
    test_db.run(main, database.Migrations.steps, autostart: false, () => {
      ended = scenarios.run_command("")
      expect ended.exit_code == 2 and ended.stderr.contains("ADMIN_TOKEN")
    })
  }
}

test "the server starts with an ADMIN_TOKEN of 16 bytes" {
  admin_token = "t".repeat(16)
  with Keys, KeyChecks = fake_keys(admin_token) {
    with_server(() => {
      expect with_token("operator", admin_token).post("/clients/app/token", "").status() == 201
    })
  }
}

test "a database from before revisions and generations keeps its tokens and attempts" {
  inserts: [Sql] = [
    "insert into client values (1, 'app', sha256(repeat('c', 64)::bytea))",
    "insert into player values (1, 1, 'ann', sha256(repeat('a', 64)::bytea))",
    "insert into deal values (1, 'daily', 'a')",
    "insert into position (deal_id, label, kind) values (1, 'a', 'unexplored')",
    "insert into attempt values (1, 1, 1, 'playing', array[]::text[], array[1])",
  ]
  test_db.run(main, database.Migrations.steps[..19], inserts: inserts, () => {
    (ann, app) = (with_token("ann", "a".repeat(64)), with_token("app", "c".repeat(64)))
    expect upload(app, "a wait:a").status() == 200
    expect in_short(fetch(ann)) == "playing 0"
    expect in_short(play(ann, "wait", revision: 1)) == "playing 1 at 1"
    _ = end_players("app")
    expect in_short(fetch(ann)) == "401"
  })
}

// ## Every route

// The players share a deal, and each has an attempt of their own number.
fn set_up_player(name: Str) -> Customer {
  app = client_with_deal()
  _ = upload(app, "a b c, b d, c!, d")
  (player, number) = (add_player(app, name), if name == access_test.names[0] { 11 } else { 12 })
  for moves in ["", "ab"] { _ = play(player, moves, number: number) }
  _ = play(player, "ab bd", number: number, revision: 1)
  _ = (fetch(player, number), review(player, number))
  Customer { people: [player] }
}

// This finds each route by itself, including any that's added later.
test "each route keeps players apart" {
  set_time_limit(5m)
  access_test.run(with_server, set_up_player, [
    :shared("GET /deals/:deal"),
    :shared("GET /deals/:deal/hint"),
    // No player can call these, which is tested in scenes/.
    :untested("/clients/*"),
    :untested("/players/*"),
    :untested("PUT /deals/:deal"),
    :untested("POST /deals/:deal/positions"),
    :untested("GET /deals/:deal/wanted"),
  ])
}
