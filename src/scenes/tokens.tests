// How tokens are issued, replaced and ended.
import keys { KeyChecks }
import tasks
import server/scenarios { Reply, TestClient, anonymous }
import ./helpers {
  add_client, add_player, announce, ask_wanted, beside_lock, beside_slow_uploads,
  beside_slow_wanted_lists, client_with_deal, column, end_players, execute, fake_keys, fetch, hint,
  history_of, in_short, none_unexplored, nothing_wanted, play, player_of, replace_token, review,
  three_unexplored, through_second_copy, upload, with_connections, with_server, with_token,
}

with scenarios
with Keys, KeyChecks = fake_keys()

// ## Issuing

test "only the operator hands out clients' tokens, and a new one ends the last" {
  with_server(() => {
    app = add_client("app")
    expect anonymous().post("/clients/app/token", "").status() == 401
    expect app.post("/clients/app/token", "").status() == 403
    _ = add_client("app")
    expect app.post("/clients/app/token", "").status() == 401
  })
}

test "a client replaces only its own player's token" {
  with_server(() => {
    app = client_with_deal()
    ann = add_player(app, "ann")
    _ = add_player(add_client("rival"), "ann")
    expect ann.get("/deals/daily").status() == 200
    _ = add_player(app, "ann")
    expect ann.get("/deals/daily").status() == 401
  })
}

test "a player isn't trusted as a client is" {
  with_server(() => {
    ann = add_player(client_with_deal(), "ann")
    expect upload(ann, "a!").status() == 403
    expect ann.put("/deals/mine", `{"start":"a"}`).status() == 403
    expect ann.post("/players/bo/token", "").status() == 403
    expect ann.post("/clients/mine/token", "").status() == 403
  })
}

// ## Replacing a token while its call waits

test "an upload that's waiting its turn is refused if its token is replaced" {
  with_server(() => {
    app = client_with_deal()
    replies = beside_slow_uploads(
      () => tasks.map_index(2, i => upload(app, ["a", "b"][i])),
      () => { _ = add_client("app") },
    )

    expect replies.map(reply => reply.status()).sorted() == [200, 401]
    expect column("select count(*) from position") == "1"
  })
}

test "a wanted list that's waiting its turn is refused if its token is replaced" {
  with_server(() => {
    (_, app) = player_of("a b")
    replies = beside_slow_wanted_lists(
      () => tasks.map_index(3, _ => ask_wanted(app)),
      () => { _ = add_client("app") },
    )

    expect replies.map(reply => reply.status()).sorted() == [200, 200, 401]
  })
}

// Where a call can be kept waiting by the uploads that came before it.
type Wait = deals_queue | uploads_share | deals_lock | connection

test "wherever a call waits, a token that's replaced meanwhile changes nothing" {
  set_time_limit(120s)
  sent = `{"positions":[{"label":"late","is_win":true,"moves":[]}]}`
  (wait_at, who, method, path, body) = each(
    (Wait.deals_queue, "app", "POST", "/deals/old0/positions", sent),
    (Wait.uploads_share, "app", "POST", "/deals/daily/positions", sent),
    (Wait.deals_lock, "app", "POST", "/deals/old0/positions", sent),
    (Wait.connection, "app", "POST", "/deals/daily/positions", sent),
    (Wait.connection, "app", "PUT", "/deals/late", `{"start":"a"}`),
    (Wait.connection, "app", "POST", "/players/late/token", ""),
    (Wait.connection, "ann", "PUT", "/deals/daily/attempts/1", `{"moves":[]}`),
  )

  // Of three connections, transactions get one.
  connections = if wait_at is :connection { 3 } else { 16 }
  with_connections(connections, () => {
    (ann, app) = player_of("a")
    (rival, ahead) = (add_client("rival"), if wait_at is :uploads_share { 8 } else { 1 })
    for i in 0..ahead { announce(rival, "old{i}") }
    caller = if who == "ann" {
      ann
    } else if wait_at is :deals_lock {
      through_second_copy(app)
    } else {
      app
    }

    _ = beside_slow_uploads(
      () => tasks.map_index(ahead, i => upload(rival, "a", deal: "old{i}")),
      () => {
        (reply, _) = tasks.all(() => caller.call(method, path, body), replace_tokens_soon)
        expect reply.status() == 401
      },
    )

    expect column("""
      select label from position where label = 'late' union all select name from deal where name = 'late'
      union all select name from player where name = 'late' union all select state from attempt
      """)
      == ""
  })
}

// The server may have no connection to spare, so this doesn't go through it.
fn replace_tokens_soon() {
  _ = tasks.sleep(1s)
  execute("update client set token_hash = 'replaced' where name = 'app'")
  execute("update player set token_hash = 'replaced' where name = 'ann'")
}

// ## Ending a client's players' tokens

// Returns the status that each of a player's routes gives. They have to have ended attempt 1.
fn statuses_for(player: TestClient) -> List<Int> {
  [
    player.get("/deals/daily"),
    play(player, "", number: 2),
    fetch(player),
    history_of(player),
    hint(player, "a"),
    review(player),
  ].map(reply => reply.status())
}

const let_in: List<Int> = List.filled(6, 200)
const shut_out: List<Int> = List.filled(6, 401)

test "the operator can end the tokens of a client's players, who keep their games" {
  with_server(() => {
    (ann, _) = player_of(none_unexplored)
    other_ann = add_player(add_client("rival"), "ann")
    for player in [ann, other_ann] { _ = play(player, "wait", give_up: true) }
    for query in ["", "?end_players=false"] {
      expect replace_token("app", query).status() == 201 and statuses_for(ann) == let_in
    }

    app = end_players("app")
    expect statuses_for(ann) == shut_out and statuses_for(other_ann) == let_in

    new_ann = add_player(app, "ann")
    expect in_short(fetch(new_ann)) == "gave_up 1"
      and review(new_ann).text_at("outcome") == "still_winnable"
    expect statuses_for(new_ann) == let_in and statuses_for(ann) == shut_out
  })
}

test "end_players is true or false, and anything else replaces nothing" {
  with_server(() => {
    (ann, app) = player_of(none_unexplored)
    for value in ["maybe", "", "1", "off", "TRUE", "true&end_players=false"] {
      expect replace_token("app", "?end_players={value}").status() == 400
    }

    expect app.post("/clients/app/token?end_players=true", "").status() == 403
    expect app.get("/deals/daily").status() == 200 and ann.get("/deals/daily").status() == 200
    expect add_player(end_players("new"), "ann").get("/deals/daily").status() == 200
  })
}

test "players whose tokens were ended still count toward their client's wanted list" {
  with_server(() => {
    (ann, app) = player_of(three_unexplored)
    _ = play(ann, "left x", give_up: true)
    before = ask_wanted(app).body
    expect before != nothing_wanted and ask_wanted(end_players("app")).body == before
  })
}

type Side = app | rival
type Person = ann | bob
type TokenStep = issue(Side, Person) | replace(Side) | end_players(Side)
type TokenSteps = List<TokenStep> where it.size <= 12

data Issued { side: Side, person: Person, player: TestClient, works: Bool = true }

test "a player's token works until it's replaced or their client's players' are ended" (
  steps: TokenSteps,
) {
  set_time_limit(120s)
  with_server(() => {
    var clients = [client_with_deal(), add_client("rival")], issued = List<Issued>()
    for step in [TokenStep.issue(:app, :ann), TokenStep.issue(:rival, :ann)] + steps {
      match step {
        :issue(side, person) => {
          for edit earlier in issued {
            if earlier.side == side and earlier.person == person { earlier.works = false }
          }

          issued.push(Issued { side, person, player: add_player(clients[Int(side)], person.name) })
        }
        :replace(side) => clients[Int(side)] = add_client(side.name)
        :end_players(side) => {
          clients[Int(side)] = end_players(side.name)
          for edit earlier in issued {
            if earlier.side == side { earlier.works = false }
          }
        }
      }

      for token in issued {
        for reply in [token.player.get("/deals/daily"), history_of(token.player)] {
          expect reply.status() == if token.works { 200 } else { 401 }
        }
      }
    }
  })
}

// ## A thief who races the operator

// Each of the thief's calls was refused, or gave a token that no longer works.
fn expect_nothing_stolen(replies: [Reply]) {
  for reply in replies {
    if reply.status() == 401 { continue }
    expect with_token("thief", reply.text_at("token")).get("/deals/daily").status() == 401
  }
}

test "no token works that a thief was issuing, through either copy, as players' were ended" {
  set_time_limit(120s)
  with_server(() => {
    (_, app) = player_of(none_unexplored)
    (thieves, delay) = ([app, through_second_copy(app)], each(0..3))
    (replies, _) = simulate(
      only: [],
      () => tasks.all(
        () => tasks.map_index(4, i => {
          names = if i < 2 { ["ann", "bob"] } else { ["cy", "ann"] }
          names.map(name => thieves[i % 2].post("/players/{name}/token", ""))
        }),
        () => {
          for _ in 0..delay { _ = app.get("/deals/daily") }
          _ = end_players("app")
        },
      ),
    )

    for sent in replies { expect_nothing_stolen(sent) }
  })
}

// The thief's calls have been let in, and are held up just before they save.
test "a thief's late call gets no working token, and doesn't end one that was issued since" {
  set_time_limit(120s)
  with_server(() => {
    (_, thief) = player_of(none_unexplored)
    is_replaced_first = each(false, true)
    (_, replies, ann) = simulate(
      only: [],
      () => tasks.all(
        () => execute("lock table player in exclusive mode", span: 20s),
        () => {
          _ = tasks.sleep(1s)
          tasks.map_index(3, i => thief.post("/players/{["ann", "ann", "bob"][i]}/token", ""))
        },
        () => {
          _ = tasks.sleep(2s)
          if is_replaced_first { _ = add_client("app") }
          add_player(end_players("app"), "ann")
        },
      ),
    )

    expect_nothing_stolen(replies)
    expect history_of(ann).status() == 200
  })
}

test "a request for a player's token that's waiting for the operator is refused" {
  with_server(() => {
    app = add_client("app")
    query = each("", "?end_players=true")
    replies = beside_lock(
      "lock table client in exclusive mode",
      () => [replace_token("app", query)],
      () => { expect app.post("/players/ann/token", "").status() == 401 },
    )

    expect replies[0].status() == 201 and column("select name from player") == ""
  })
}
