// How deals are announced.
import keys { KeyChecks }
import tasks
import server/scenarios
import ./helpers {
  add_client, beside_slow_uploads, client_with_deal, fake_keys, operator, upload, with_server,
}

with scenarios
with Keys, KeyChecks = fake_keys()

test "clients share a deal, unless they disagree about where it starts" {
  with_server(() => {
    (app, rival) = (add_client("app"), add_client("rival"))
    expect app.get("/deals/daily").text_at("code") == "no_such_deal"
    expect operator().put("/deals/daily", `{"start":"a"}`).status() == 403
    expect app.put("/deals/daily", `{"start":"a"}`).status() == 200
    expect rival.put("/deals/daily", `{"start":"a"}`).status() == 200
    expect rival.put("/deals/daily", `{"start":"b"}`).text_at("code") == "start_differs"
    expect rival.get("/deals/daily").body == `{"name":"daily","start":"a"}`
  })
}

test "a deal's name has up to 100 bytes, and has to fit in a path" {
  with_server(() => {
    app = add_client("app")
    longest = "é".repeat(50).percent_encode()
    for (name, status) in [(longest, 200), ("{longest}z", 404), ("a%2Fb", 400), ("..", 400)] {
      expect app.put("/deals/{name}", `{"start":"a"}`).status() == status
    }
  })
}

test "when clients announce a new deal at once, they're all told of the same start" {
  with_server(() => {
    app = add_client("app")
    bodies = [`{"start":"a"}`, `{"start":"b"}`, `{"start":"a"}`]
    replies = simulate(only: [], () => tasks.map_index(3, i => app.put("/deals/daily", bodies[i])))
    kept = app.get("/deals/daily").text_at("start")
    expect replies.map(reply => reply.status())
      == if kept == "a" { [200, 409, 200] } else { [409, 200, 409] }
  })
}

test "a deal can be announced again during an upload to it" {
  with_server(() => {
    app = client_with_deal()
    replies = beside_slow_uploads(
      () => [upload(app, "a b")],
      () => {
        expect app.with_timeout(1s).put("/deals/daily", `{"start":"a"}`).end is :status(200)
      },
    )

    expect replies[0].body == `{"added":1}`
  })
}
