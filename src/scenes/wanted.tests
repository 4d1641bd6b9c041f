// A client's wanted list, which has the positions to explore.
import json
import keys { KeyChecks }
import random
import tasks
import server/scenarios { Reply, anonymous }
import ./helpers {
  SentMove, SentPosition, add_client, add_other_deal, add_player, announce, ask_wanted,
  beside_slow_wanted_lists, client_with_deal, execute, fake_keys, fetch, loop_at_each_verdict,
  moves_through, nothing_wanted, operator, play, player_of, review, set_deal_size, three_unexplored,
  upload, upload_positions, with_connections, with_server,
}
import ./model {
  Pool, SeenPosition, SeenWanted, expect_right_wanted, random_attempt, random_positions,
}

with scenarios
with Keys, KeyChecks = fake_keys()

// ## What's on it

fn seen_wanted(reply: Reply) -> SeenWanted { json.decode_strict(reply.body) }

// Returns something like "u1 by left x p, u2 by left y".
fn listed(reply: Reply) -> Text {
  seen_wanted(reply).positions.map(seen => "{seen.position} by {seen.moves.join(" ")}").join(", ")
}

test "a wanted list has what can be reached from an ended attempt's last unknown position" {
  with_server(() => {
    (ann, app) = player_of(three_unexplored)
    _ = play(ann, "left x")
    expect ask_wanted(app).body == nothing_wanted

    _ = play(ann, "left x", give_up: true)
    expect ask_wanted(app).body
      == `{"unsettled":1,"has_room":true,"positions":[{"position":"u1","moves":["left","x","p"]},`
        + `{"position":"u0","moves":["left","x","q","r"]}]}`
    expect listed(ask_wanted(app, "?limit=1")) == "u1 by left x p"
    expect review(ann).text_at("outcome") == "unsettled"
  })
}

test "exploring what's wanted works back through an attempt, until it's settled" {
  with_server(() => {
    (ann, app) = player_of(three_unexplored)
    _ = play(ann, "left x", give_up: true)
    expect upload(app, "u1, u0 back:c").status() == 200
    expect listed(ask_wanted(app)) == "u2 by left y"

    (last, blamed) = each(("u2", `{"number":1,"name":"left"}`), ("u2!", `{"number":2,"name":"x"}`))
    expect upload(app, last).status() == 200
    expect ask_wanted(app).body == nothing_wanted
    expect review(ann).text_at("outcome") == "slipped"
    expect review(ann).json_at("losing_move") == blamed
  })
}

test "a wanted list is nearest first from any of the client's questions, and then by label" {
  with_server(() => {
    (ann, app) = player_of(three_unexplored)
    bob = add_player(app, "bob")
    _ = (play(ann, "left x", give_up: true), play(bob, "left", give_up: true))
    expect ask_wanted(app).int_at("unsettled") == 2
    expect listed(ask_wanted(app)) == "u1 by left x p, u2 by left y, u0 by left x q r"

    rival = add_client("rival")
    _ = add_player(rival, "ann")
    expect ask_wanted(rival).body == nothing_wanted
  })
}

test "a wanted list's limit is from 1 to 1,000, or else blank" {
  with_server(() => {
    (ann, app) = player_of(three_unexplored)
    _ = play(ann, "left x", give_up: true)
    for limit in ["", "2", "1000"] {
      expect ask_wanted(app, "?limit={limit}").body == ask_wanted(app).body
    }

    for limit in [
      "0", "1001", "x", "-1", "1.5", "1e2", "%201", "1&limit=2", "99999999999999999999",
    ] {
      expect ask_wanted(app, "?limit={limit}").status() == 400
    }
  })
}

test "an attempt that's won, still winnable or never winnable asks for nothing" {
  with_server(() => {
    (ann, app) = player_of(three_unexplored)
    bob = add_player(app, "bob")
    _ = (play(ann, "right"), play(bob, "", give_up: true))
    expect review(ann).text_at("outcome") == "won"
    expect review(bob).text_at("outcome") == "still_winnable"
    expect ask_wanted(app).body == nothing_wanted

    announce(app, "other")
    expect app.get("/deals/other/wanted").body == nothing_wanted
    _ = upload(app, "a a", deal: "other")
    _ = play(ann, "", give_up: true, deal: "other")
    expect ann.get("/deals/other/attempts/1/review").text_at("outcome") == "never_winnable"
    expect app.get("/deals/other/wanted").body == nothing_wanted
  })
}

test "which of two equal ways is given doesn't depend on the one that was played" {
  with_server(() => {
    (ann, app) = player_of("a b c, b d, c d, d x")
    rival = add_client("rival")
    _ = (play(ann, "ab bd", give_up: true), play(add_player(rival, "bob"), "ac cd", give_up: true))
    expect ask_wanted(app).int_at("positions.size") == 1
      and ask_wanted(app).body == ask_wanted(rival).body
  })
}

test "a wanted list's way leaves out an attempt's detours, and doesn't go on past a win" {
  with_server(() => {
    app = add_client("app")
    announce(app, "daily", start: "s")
    expect upload(app, "s a:m b:w, m stay:m on:n, n on:t, w! on:t, t go:z run:Z").status() == 200
    _ = play(add_player(app, "ann"), "a stay stay on on", give_up: true)
    expect listed(ask_wanted(app)) == "Z by a on on run, z by a on on go"
  })
}

test "a wanted list's labels are in order byte for byte, whatever they hold" {
  with_server(() => {
    app = client_with_deal()
    odd: List<Text> = [" K♠ ", `"\{a,b}'`, "%_&+", "10", "9", "NULL", "Z", "k♠", "z", "é"]
    moves = List.filled_by(odd.size, i => SentMove { name: odd[odd.size - 1 - i], to: odd[i] })
    start = SentPosition { label: "a", is_win: false, moves }
    _ = upload_positions(app, [start])
    _ = play(add_player(app, "ann"), "", give_up: true)
    expect seen_wanted(ask_wanted(app)).positions
      == moves.map(move => SeenPosition { position: move.to, moves: [move.name] })
  })
}

test "a wanted list stops at its limit, or before it has over 200,000 moves" {
  set_time_limit(120s)
  with_server(() => {
    app = client_with_deal()
    (length, most) = each((1_000, 199), (999, 200))
    line = List.filled_by(length, i => if i == 0 { "a on:1" } else { "{i} on:{i + 1}" })
    ends = List.filled_by(300, i => "u{i}")
    expect upload(app, "{line.join(", ")}, {length} {ends.map(end => "{end}:{end}").join(" ")}")
        .status()
      == 200
    _ = play(add_player(app, "ann"), "", give_up: true)
    for (query, count) in [("", 100), ("?limit=", 100), ("?limit=1000", most)] {
      expect seen_wanted(ask_wanted(app, query)).positions
        == ends.sorted()[..count]
          .map(end => SeenPosition { position: end, moves: List.filled(length, "on") + [end] })
    }
  })
}

test "only the client's own players' ended attempts at that deal count as unsettled" {
  with_server(() => {
    (ann, app) = player_of(three_unexplored)
    bob = add_player(app, "bob")
    rival = add_client("rival")
    _ = add_player(rival, "ann")
    add_other_deal(app, "a b")
    expect play(ann, "", give_up: true, deal: "other").status() == 200
    _ = play(ann, "left x")
    expect ask_wanted(app).int_at("unsettled") == 0

    _ = (play(ann, "left x", give_up: true), play(bob, "left", give_up: true))
    expect ask_wanted(app).int_at("unsettled") == 2
    _ = play(bob, "left", give_up: true, number: 2)
    expect ask_wanted(app).int_at("unsettled") == 3 and ask_wanted(rival).int_at("unsettled") == 0
  })
}

test "an attempt is unsettled wherever on it the unknown positions are" {
  with_server(() => {
    (ann, app) = player_of(loop_at_each_verdict)
    var number = 0, unsettled = 0
    for winnable in 0..3 {
      for unknown in 0..3 {
        for lost in 0..3 {
          moves = moves_through(winnable, unknown, lost)
          number += 1
          expect play(ann, moves, give_up: true, number: number).status() == 200
          if unknown > 0 { unsettled += 1 }
          expect ask_wanted(app).int_at("unsettled") == unsettled
        }
      }
    }
  })
}

test "only a game client has a wanted list, and only at a deal that exists" {
  with_server(() => {
    (ann, app) = player_of(three_unexplored)
    expect ask_wanted(ann).status() == 403 and ask_wanted(operator()).status() == 403
    expect ask_wanted(anonymous()).status() == 401
    missing = app.get("/deals/other/wanted")
    expect missing.status() == 404 and missing.text_at("code") == "no_such_deal"
  })
}

test "a deal has no room to explore at 400,000 positions or 2,000,000 moves, but takes games" {
  with_server(() => {
    (ann, app) = player_of("a b c")
    _ = play(ann, "", give_up: true)
    (explored, moves) = each((399_999, 999_998), (1, 1_999_999))
    set_deal_size(explored, moves)
    expect ask_wanted(app).body
      == `{"unsettled":1,"has_room":true,"positions":[{"position":"b","moves":["ab"]},`
        + `{"position":"c","moves":["ac"]}]}`
    _ = upload(app, "b d")
    expect ask_wanted(app).body == `{"unsettled":1,"has_room":false,"positions":[]}`
    expect upload(app, "c e, e").body == `{"added":2}`
    expect play(ann, "ac ce", number: 2).text_at("state") == "stuck"
  })
}

// ## Against the model

test "after each upload, each client's wanted list is right for its own players' ended attempts" {
  set_time_limit(120s)
  var rng = random.new(each(0..40))
  positions = random_positions(edit rng).sorted_by(position => position.label != "a")
  with_server(() => {
    clients = [client_with_deal(), add_client("rival")]
    players = clients.map(client => [add_player(client, "ann"), add_player(client, "bob")])
    var pool = Pool(), ended = List.filled(2, List<List<Text>>())
    for round, position in positions {
      expect upload_positions(clients[rng.below(2)], [position]).status() == 200
      pool[position.label] = position
      before = clients.map(client => ask_wanted(client).body)

      // Nothing changes for the other client, or for either if the attempt is still in play.
      (owner, give_up) = (rng.below(2), rng.below(3) > 0)
      (played, _) = random_attempt(edit rng, pool)
      saved = play(players[owner][rng.below(2)], played.join(" "), give_up, number: round + 1)
      has_ended = saved.text_at("state") != "playing"
      if has_ended { ended[owner].push(played) }

      // A position has the same way in every list, whichever attempts put it there.
      var ways = Map<Text, List<Text>>()
      for i, client in clients {
        reply = ask_wanted(client)
        if i != owner or not has_ended { expect reply.body == before[i] }
        expect_right_wanted(pool, ended[i], 100, seen_wanted(reply))
        limit = 1 + rng.below(3)
        expect_right_wanted(
          pool,
          ended[i],
          limit,
          seen_wanted(ask_wanted(client, "?limit={limit}")),
        )
        for body in [before[i], reply.body] {
          for wanted in json.decode_strict<SeenWanted>(body).positions {
            expect ways.get_or_insert(wanted.position, wanted.moves) == wanted.moves
          }
        }
      }
    }
  })
}

// ## Beside other calls

test "a wanted list that an upload lands in is true of the deal either before it or after it" {
  set_time_limit(120s)
  with_server(() => {
    (ann, app) = player_of(three_unexplored)
    bob = add_player(app, "bob")
    _ = (play(ann, "left x", give_up: true), play(bob, "left", give_up: true))
    (before, delay) = (ask_wanted(app).body, each(0..12))
    (reply, _) = simulate(
      only: [],
      () => tasks.all(
        () => {
          // A list takes fewer statements than an upload, so it has to start later to overlap its
          // end.
          for _ in 0..delay { _ = app.get("/deals/daily") }
          ask_wanted(app)
        },
        () => { expect upload(app, "u1, u0, u2 on:u3").status() == 200 },
      ),
    )

    expect listed(ask_wanted(app)) == "u3 by left y on"
    expect reply.body == before or reply.body == ask_wanted(app).body
  })
}

// A call that reads verdicts would wait for the test's own lock, so test/wanted.py tries those.
test "however many wanted lists are under way, and uploads too, no player's call waits for them" {
  set_time_limit(120s)
  (connections, upload_count) = (each(5, 6, 8, 16), each(0, 10))
  with_connections(connections, () => {
    (ann, app) = player_of("a b")
    _ = play(ann, "", give_up: true)
    for i in 0..upload_count { announce(app, "old{i}") }
    replies = beside_slow_wanted_lists(
      () => tasks.map_index(upload_count + 30, i => {
        if i < upload_count { upload(app, "a", deal: "old{i}") } else { ask_wanted(app) }
      }),
      () => {
        hurried = ann.with_timeout(1s)
        expect hurried.get("/deals/daily").end is :status(200)
        expect play(hurried, "", number: 2).end is :status(200)
        expect fetch(hurried, number: 2).end is :status(200)
      },
    )

    expect replies[..upload_count].all(reply => reply.body == `{"added":1}`)
    expect replies[upload_count..].all(reply => listed(reply) == "b by ab")
  })
}

test "a wanted list that waits 2 minutes for its turn is told to come back, and slow ones finish" {
  with_server(() => {
    (_, app) = player_of("a b")
    (_, replies) = tasks.all(
      () => execute("lock table outlook in access exclusive mode", span: 3m),
      () => {
        _ = tasks.sleep(1s)
        tasks.map_index(3, _ => ask_wanted(app.with_timeout(5m)))
      },
    )

    expect replies.map(reply => reply.status()).sorted() == [200, 200, 429]
    expect replies.any(reply => reply.contains("busy"))
  })
}
