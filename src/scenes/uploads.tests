// What an upload saves and refuses. outlooks.tests has the verdicts that follow from it.
import keys { KeyChecks }
import tasks
import server/scenarios { Reply, TestClient }
import ./helpers {
  add_client, announce, beside_slow_uploads, client_with_deal, column, execute, expect_refused,
  fake_keys, hint, none_unexplored, operator, play, player_of, set_deal_size, stored_outlooks,
  stored_positions, through_second_copy, upload, upload_positions, with_server,
}

with scenarios
with Keys, KeyChecks = fake_keys()

// ## One at a time

test "uploads are joined by label, and a repeat adds nothing" {
  with_server(() => {
    (app, rival) = (client_with_deal(), add_client("rival"))
    expect upload(app, "a b c, b a, a c b").body == `{"added":2}`
    expect stored_positions() == "a explored, b explored, c unexplored"
    expect upload(rival, "a c b, c! a d").body == `{"added":1}`
    expect upload(app, "c! d a").body == `{"added":0}`
    expect upload_positions(app, []).body == `{"added":0}`
    expect stored_positions() == "a explored, b explored, c win, d unexplored"
    expect column("select name from move order by name") == "ab, ac, ba, ca, cd"
  })
}

test "an upload that contradicts another is refused whole" {
  with_server(() => {
    app = client_with_deal()
    _ = upload(app, "a b c")
    refused = upload(app, each("z, a b", "z, a b c d", "z, a! b c", "z, z!", "z, z a"))
    expect refused.status() == 409 and refused.text_at("code") == "position_differs"
    expect refused.text_at("field") == "positions[1]"
    expect stored_positions() == "a explored, b unexplored, c unexplored"
  })
}

test "a position that's incomplete or malformed is refused" {
  with_server(() => {
    app = client_with_deal()
    for position in [
      `{"label":"a","is_win":false}`,
      `{"label":"a","is_win":false,"moves":null}`,
      `{"label":"a","moves":[]}`,
      `{"label":"","is_win":false,"moves":[]}`,
      `{"label":"a\u0000","is_win":false,"moves":[]}`,
      `{"label":"a","is_win":false,"moves":[{"name":"x","to":"b"},{"name":"x","to":"c"}]}`,
    ] {
      expect app.post("/deals/daily/positions", `{"positions":[` + position + "]}").status() == 400
    }

    expect upload(operator(), "a").status() == 403
    expect upload(app, "a", deal: "other").status() == 404
    expect stored_positions() == ""
  })
}

test "an upload that repeats a move is refused whole" {
  with_server(() => {
    (ann, app) = player_of(none_unexplored)
    _ = play(ann, "left")
    refused = upload(app, "x, y go:w go:w")
    expect refused.status() == 400 and refused.text_at("code") == "repeated_move"
    expect refused.text_at("field") == "positions[1]"
    expect hint(ann, "x").status() == 404 and hint(ann, "x").text_at("code") == "no_such_position"
  })
}

test "the limits on a label and a move's name count bytes" {
  with_server(() => {
    (_, app) = player_of(none_unexplored)
    (label, name) = ("é".repeat(256), "é".repeat(50))
    expect upload(app, "{label} {name}:w").body == `{"added":1}`
    expect upload(app, "{label}z {name}:w").status() == 400
    expect upload(app, "{label} {name}z:w").status() == 400
  })
}

test "a full deal refuses new positions, and still takes a repeat" {
  with_server(() => {
    app = client_with_deal()
    (explored, moves) = each((499_998, 0), (0, 2_499_997))
    set_deal_size(explored, moves)
    expect upload(app, "a b c").status() == 200
    expect upload(app, "b c, c a").text_at("code") == "deal_full"
    expect upload(app, "a b c, b c").body == `{"added":1}`
    expect upload(app, "c a").text_at("code") == "deal_full"
    expect upload(app, "a b c, b c").body == `{"added":0}`
    expect stored_positions() == "a explored, b explored, c unexplored"
  })
}

// A move from a lost position to the win would leave its verdict standing, and wrong.
test "the database refuses a move that doesn't come with its position" {
  with_server(() => {
    _ = upload(client_with_deal(), "a b c d, b b, c!, d x, e")
    expect stored_positions()
      == "a explored, b explored, c win, d explored, e explored, x unexplored"
    for label in ["a", "b", "c", "d", "e", "x"] {
      expect_refused(
        "move_comes_with_its_position",
        """
          insert into move select p.id, 9, 'late', win.id from position p, position win
          where p.label = {label} and win.label = 'c'
          """,
      )
    }

    // Nor can a position be passed off as newly explored, by writing its row again.
    expect_refused(
      "position_is_explored_once",
      """
        with touched as (update position set kind = kind where label = 'b' returning id)
        insert into move select id, 9, 'late', id from touched
        """,
    )
  })
}

// ## Races and failures

// Each upload settles nothing unless it sees the others.
test "uploads that arrive together are all joined" {
  set_time_limit(120s)
  with_server(() => {
    (app, parts) = (client_with_deal(), ["a b c, b a", "c d e, d d2", "d2 d, e!"])
    simulate(only: [], () => {
      expect tasks.map_index(3, i => upload(app, parts[i]).status()) == [200, 200, 200]
    })

    expect stored_outlooks()
      == "a winnable 2, b winnable 3, c winnable 1, d lost, d2 lost, e winnable 0"
  })
}

// Each copy has a queue of its own, so only the deal's lock keeps these apart.
fn upload_to_both_copies(app: TestClient, graphs: [Str]) -> List<Reply> {
  clients = [app, through_second_copy(app)]
  simulate(only: [], () => tasks.map_index(2, i => upload(clients[i], graphs[i])))
}

test "uploads through two copies are joined, and what both have is added once" {
  set_time_limit(120s)
  with_server(() => {
    replies = upload_to_both_copies(client_with_deal(), ["a b, b c d, e e", "b c d, c!, d e"])
    expect replies.map(reply => reply.body).sorted() == [`{"added":2}`, `{"added":3}`]
    expect stored_outlooks() == "a winnable 2, b winnable 1, c winnable 0, d lost, e lost"
    expect column("select explored_count || ' ' || move_count from deal") == "5 5"
  })
}

test "when uploads through two copies contradict each other, just one is kept" {
  set_time_limit(120s)
  with_server(() => {
    app = client_with_deal()
    _ = upload(app, "a b")
    replies = upload_to_both_copies(app, ["b c, c!", "b d, d"])
    expect replies.map(reply => reply.status()).sorted() == [200, 409]
    expect replies.any(reply => reply.contains("position_differs"))
    expect stored_outlooks()
      == if replies[0].status() == 200 {
        "a winnable 2, b winnable 1, c winnable 0"
      } else {
        "a lost, b lost, d lost"
      }
  })
}

test "whatever fails, an upload is saved with its outlooks or not at all" {
  set_time_limit(120s)
  with_server(() => {
    app = client_with_deal()
    _ = upload(app, "a b")
    reply = simulate(() => upload(app, "b a c, c!"))
    is_saved = stored_positions() != "a explored, b unexplored"
    won = "a winnable 2, b winnable 1, c winnable 0"
    expect is_saved or reply.end is not :status(200)
    expect stored_outlooks() == if is_saved { won } else { "a unknown 1" }
    expect upload(app, "b a c, c!").status() == 200 and stored_outlooks() == won
  })
}

// ## Beside slow uploads

test "a player gets a hint while many deals are being uploaded to" {
  with_server(() => {
    (ann, app) = player_of("a")
    _ = play(ann, "")
    for i in 0..20 { announce(app, "old{i}") }
    replies = beside_slow_uploads(
      () => tasks.map_index(20, i => upload(app, "a", deal: "old{i}")),
      () => { expect hint(ann.with_timeout(1s), "a").end is :status(200) },
    )

    expect replies.all(reply => reply.body == `{"added":1}`)
  })
}

type UploadCount = Int where 1 <= it <= 30

// The calls are about "daily", which the first upload has half written.
test "however many uploads are under way, to however many deals, no other route waits for them" (
  upload_count: UploadCount,
  deal_count: UploadCount,
) {
  set_time_limit(120s)
  with_server(() => {
    (ann, app) = player_of("a b")
    _ = play(ann, "", give_up: true)
    deals = List.filled_by(deal_count, i => if i == 0 { "daily" } else { "old{i}" })
    for deal in deals { announce(app, deal) }
    replies = beside_slow_uploads(
      () => tasks.map_index(upload_count, i => upload(app, "b{i} a", deal: deals[i % deal_count])),
      () => {
        for (caller, method, path, body, status) in [
          (operator(), "POST", "/clients/rival/token", "", 201),
          (app, "POST", "/players/bo/token", "", 201),
          (app, "PUT", "/deals/daily", `{"start":"a"}`, 200),
          (app, "PUT", "/deals/daily", `{"start":"b"}`, 409),
          (app, "PUT", "/deals/tomorrow", `{"start":"a"}`, 200),
          (app, "GET", "/deals/daily/wanted", "", 200),
          (ann, "GET", "/deals/daily", "", 200),
          (ann, "PUT", "/deals/daily/attempts/2", `{"moves":[]}`, 200),
          (ann, "GET", "/deals/daily/attempts/2", "", 200),
          (ann, "GET", "/deals/daily/attempts", "", 200),
          (ann, "GET", "/deals/daily/attempts/1/review", "", 200),
          (ann, "GET", "/deals/daily/hint", "", 200),
        ] {
          expect caller.with_timeout(1s).call(method, path, body).end == :status(status)
        }
      },
    )

    expect replies.all(reply => reply.body == `{"added":1}`)
  })
}

// Uploads a dead end after `delay`. Returns the reply, and how long that took to come.
fn upload_after(delay: Duration, client: TestClient, label: Str) -> (Reply, Duration) {
  _ = tasks.sleep(delay)
  began = Clock.monotonic()
  reply = upload(client.with_timeout(5m), label)
  (reply, Clock.monotonic() - began)
}

test "an upload that waits 2 minutes for its turn is told to come back, and a slow one finishes" {
  with_server(() => {
    (_, app) = player_of(none_unexplored)
    (_, (slow, slow_time), (queued, queued_time)) = tasks.all(
      () => execute("lock table outlook in exclusive mode", span: 3m),
      () => upload_after(1s, app, "x"),
      () => upload_after(2s, app, "y"),
    )

    expect queued.status() == 429 and queued.text_at("code") == "busy"
    expect 2m <= queued_time < 2m + 5s
    expect slow.body == `{"added":1}` and 3m - 5s < slow_time < 3m + 5s
    expect upload(app, "y").body == `{"added":1}`
  })
}
