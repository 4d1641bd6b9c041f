// These tests run the real server beside an empty database, on a simulated network and clock.
import json { Json }
import random
import sql
import tasks
import server/access_test { Customer }
import server/db { Schema }
import server/scenarios { Reply, TestClient, anonymous }
import server/test_db
import ./scenes/helpers {
  SentMove, SentPosition, add_client, add_other_deal, add_player, announce, ask, beside_lock,
  beside_slow_lists, client_with_deal, end_players, execute, fake_keys, fetch, history_of, in_short,
  loop_at_each_verdict, moves_through, nothing_wanted, one_unexplored, operator, play, player_of,
  review, set_deal_size, three_unexplored, upload, upload_positions, with_connections, with_server,
  with_token,
}
import ./scenes/model {
  Pool, SeenMove, SeenPosition, SeenReview, SeenWanted, expect_right_review, expect_right_wanted,
  random_attempt, random_positions,
}

with scenarios
with Keys, KeyChecks = fake_keys()

// ## Wanted positions

fn seen_wanted(reply: Reply) -> SeenWanted { json.decode_strict(reply.body) }

// Returns something like "u1 by left x p, u2 by left y".
fn listed(reply: Reply) -> Text {
  seen_wanted(reply).positions.map(seen => "{seen.position} by {seen.moves.join(" ")}").join(", ")
}

test "a list has what can be reached from an ended attempt's last unknown position" {
  with_server(() => {
    (ann, app) = player_of(three_unexplored)
    _ = play(ann, "left x")
    expect ask(app).body == nothing_wanted

    _ = play(ann, "left x", give_up: true)
    expect ask(app).body
      == `{"unsettled":1,"has_room":true,"positions":[{"position":"u1","moves":["left","x","p"]},`
        + `{"position":"u0","moves":["left","x","q","r"]}]}`
    expect listed(ask(app, "?limit=1")) == "u1 by left x p"
    expect review(ann).text_at("outcome") == "unsettled"
  })
}

test "exploring what's listed works back through an attempt, until it's settled" {
  with_server(() => {
    (ann, app) = player_of(three_unexplored)
    _ = play(ann, "left x", give_up: true)
    expect upload(app, "u1, u0 back:c").status() == 200
    expect listed(ask(app)) == "u2 by left y"

    (last, blamed) = each(("u2", `{"number":1,"name":"left"}`), ("u2!", `{"number":2,"name":"x"}`))
    expect upload(app, last).status() == 200
    expect ask(app).body == nothing_wanted
    expect review(ann).text_at("outcome") == "slipped"
    expect review(ann).json_at("losing_move") == blamed
  })
}

test "a list is nearest first from any of the client's questions, and then by label" {
  with_server(() => {
    (ann, app) = player_of(three_unexplored)
    bob = add_player(app, "bob")
    _ = (play(ann, "left x", give_up: true), play(bob, "left", give_up: true))
    expect ask(app).int_at("unsettled") == 2
    expect listed(ask(app)) == "u1 by left x p, u2 by left y, u0 by left x q r"

    rival = add_client("rival")
    _ = add_player(rival, "ann")
    expect ask(rival).body == nothing_wanted
  })
}

test "a limit is from 1 to 1,000, or else blank" {
  with_server(() => {
    (ann, app) = player_of(three_unexplored)
    _ = play(ann, "left x", give_up: true)
    for limit in ["", "2", "1000"] { expect ask(app, "?limit={limit}").body == ask(app).body }
    for limit in [
      "0", "1001", "x", "-1", "1.5", "1e2", "%201", "1&limit=2", "99999999999999999999",
    ] {
      expect ask(app, "?limit={limit}").status() == 400
    }
  })
}

test "an attempt that's won, still winnable or never winnable asks for nothing" {
  with_server(() => {
    (ann, app) = player_of(three_unexplored)
    bob = add_player(app, "bob")
    _ = (play(ann, "right"), play(bob, "", give_up: true))
    expect review(ann).text_at("outcome") == "won"
    expect review(bob).text_at("outcome") == "still_winnable"
    expect ask(app).body == nothing_wanted

    announce(app, "other")
    expect app.get("/deals/other/wanted").body == nothing_wanted
    _ = upload(app, "a a", deal: "other")
    _ = play(ann, "", give_up: true, deal: "other")
    expect ann.get("/deals/other/attempts/1/review").text_at("outcome") == "never_winnable"
    expect app.get("/deals/other/wanted").body == nothing_wanted
  })
}

test "which of two equal ways is listed doesn't depend on the one that was played" {
  with_server(() => {
    (ann, app) = player_of("a b c, b d, c d, d x")
    rival = add_client("rival")
    _ = (play(ann, "ab bd", give_up: true), play(add_player(rival, "bob"), "ac cd", give_up: true))
    expect ask(app).int_at("positions.size") == 1 and ask(app).body == ask(rival).body
  })
}

test "a listed way leaves out an attempt's detours, and doesn't go on past a win" {
  with_server(() => {
    app = add_client("app")
    announce(app, "daily", start: "s")
    expect upload(app, "s a:m b:w, m stay:m on:n, n on:t, w! on:t, t go:z run:Z").status() == 200
    _ = play(add_player(app, "ann"), "a stay stay on on", give_up: true)
    expect listed(ask(app)) == "Z by a on on run, z by a on on go"
  })
}

test "a list's labels are in order byte for byte, whatever they hold" {
  with_server(() => {
    app = client_with_deal()
    odd: List<Text> = [" K♠ ", `"\{a,b}'`, "%_&+", "10", "9", "NULL", "Z", "k♠", "z", "é"]
    moves = List.filled_by(odd.size, i => SentMove { name: odd[odd.size - 1 - i], to: odd[i] })
    start = SentPosition { label: "a", is_win: false, moves }
    _ = upload_positions(app, [start])
    _ = play(add_player(app, "ann"), "", give_up: true)
    expect seen_wanted(ask(app)).positions
      == moves.map(move => SeenPosition { position: move.to, moves: [move.name] })
  })
}

test "a list stops at its limit, or before it has over 200,000 moves" {
  set_time_limit(120s)
  with_server(() => {
    app = client_with_deal()
    (length, most) = each((1_000, 199), (999, 200))
    line = List.filled_by(length, i => if i == 0 { "a on:1" } else { "{i} on:{i + 1}" })
    ends = List.filled_by(300, i => "u{i}")
    expect upload(app, "{line.join(", ")}, {length} {ends.map(end => "{end}:{end}").join(" ")}")
        .status()
      == 200
    _ = play(add_player(app, "ann"), "", give_up: true)
    for (query, count) in [("", 100), ("?limit=", 100), ("?limit=1000", most)] {
      expect seen_wanted(ask(app, query)).positions
        == ends.sorted()[..count]
          .map(end => SeenPosition { position: end, moves: List.filled(length, "on") + [end] })
    }
  })
}

test "only the client's own players' ended attempts at that deal count as unsettled" {
  with_server(() => {
    (ann, app) = player_of(three_unexplored)
    bob = add_player(app, "bob")
    rival = add_client("rival")
    _ = add_player(rival, "ann")
    add_other_deal(app, "a b")
    expect play(ann, "", give_up: true, deal: "other").status() == 200
    _ = play(ann, "left x")
    expect ask(app).int_at("unsettled") == 0

    _ = (play(ann, "left x", give_up: true), play(bob, "left", give_up: true))
    expect ask(app).int_at("unsettled") == 2
    _ = play(bob, "left", give_up: true, number: 2)
    expect ask(app).int_at("unsettled") == 3 and ask(rival).int_at("unsettled") == 0
  })
}

test "an attempt is unsettled wherever on it the unknown positions are" {
  with_server(() => {
    (ann, app) = player_of(loop_at_each_verdict)
    var number = 0, unsettled = 0
    for winnable in 0..3 {
      for unknown in 0..3 {
        for lost in 0..3 {
          moves = moves_through(winnable, unknown, lost)
          number += 1
          expect play(ann, moves, give_up: true, number: number).status() == 200
          if unknown > 0 { unsettled += 1 }
          expect ask(app).int_at("unsettled") == unsettled
        }
      }
    }
  })
}

test "only a game client can ask, and only about a deal that exists" {
  with_server(() => {
    (ann, app) = player_of(three_unexplored)
    expect ask(ann).status() == 403 and ask(operator()).status() == 403
    expect ask(anonymous()).status() == 401
    missing = app.get("/deals/other/wanted")
    expect missing.status() == 404 and missing.text_at("code") == "no_such_deal"
  })
}

test "a deal has no room to explore at 400,000 positions or 2,000,000 moves, but takes games" {
  with_server(() => {
    (ann, app) = player_of("a b c")
    _ = play(ann, "", give_up: true)
    (explored, moves) = each((399_999, 999_998), (1, 1_999_999))
    set_deal_size(explored, moves)
    expect ask(app).body
      == `{"unsettled":1,"has_room":true,"positions":[{"position":"b","moves":["ab"]},`
        + `{"position":"c","moves":["ac"]}]}`
    _ = upload(app, "b d")
    expect ask(app).body == `{"unsettled":1,"has_room":false,"positions":[]}`
    expect upload(app, "c e, e").body == `{"added":2}`
    expect play(ann, "ac ce", number: 2).text_at("state") == "stuck"
  })
}

// ## A player's list of attempts

const no_attempts: Str = `{"attempts":[]}`

data SeenSummary is Json {
  number: Int,
  state: Text,
  move_count: Int,
  outcome: Text?,
  losing_move: SeenMove?,
}

data SeenHistory is Json { attempts: List<SeenSummary> }

fn summaries(reply: Reply) -> List<SeenSummary> {
  json.decode_strict<SeenHistory>(reply.body).attempts
}

// In "7 stuck 2 slipped at 1 left", attempt 7 is stuck after 2 moves, and its first one lost.
fn at_a_glance(player: TestClient, deal: Str = "daily") -> List<Text> {
  summaries(history_of(player, deal)).map(seen => {
    var line = "{seen.number} {seen.state} {seen.move_count}"
    if seen.outcome is some(outcome) { line.add(" {outcome}") }
    if seen.losing_move is some(move) { line.add(" at {move.number} {move.name}") }
    line
  })
}

fn play_three_games(player: TestClient) {
  _ = play(player, "right", number: 10)
  _ = play(player, "left x", number: 2)
  _ = play(player, "wait wait", give_up: true, number: 7)
}

const three_games: List<Text> = [
  "2 stuck 2 unsettled",
  "7 gave_up 2 still_winnable",
  "10 won 1 won",
]

test "only a player has a list of attempts, and only at a deal that exists" {
  with_server(() => {
    (ann, app) = player_of(one_unexplored)
    expect history_of(ann).status() == 200 and history_of(ann).body == no_attempts
    expect history_of(app).status() == 403 and history_of(operator()).status() == 403
    expect history_of(anonymous()).status() == 401
    missing = history_of(ann, deal: "other")
    expect missing.status() == 404 and missing.text_at("code") == "no_such_deal"
  })
}

test "a player's attempts are listed lowest number first, whatever order they were saved in" {
  with_server(() => {
    (ann, _) = player_of(one_unexplored)
    play_three_games(ann)
    expect history_of(ann).body
      == `{"attempts":[{"number":2,"state":"stuck","move_count":2,"outcome":"unsettled"},`
        + `{"number":7,"state":"gave_up","move_count":2,"outcome":"still_winnable"},`
        + `{"number":10,"state":"won","move_count":1,"outcome":"won"}]}`
  })
}

test "a player's list sharpens as others explore, until it names the move that lost" {
  with_server(() => {
    (ann, app) = player_of(one_unexplored)
    play_three_games(ann)
    (last, blamed) = each(("u", `{"number":1,"name":"left"}`), ("u!", `{"number":2,"name":"x"}`))
    expect upload(app, last).status() == 200
    expect history_of(ann).json_at("attempts.0")
      == `{"number":2,"state":"stuck","move_count":2,"outcome":"slipped","losing_move":`
        + blamed
        + "}"
    expect at_a_glance(ann)[1..] == three_games[1..]
  })
}

test "a player's list has no outcomes until they've ended an attempt at that deal" {
  with_server(() => {
    (ann, app) = player_of(one_unexplored)
    expect upload(app, "u").status() == 200
    add_other_deal(app, "a!")
    expect play(ann, "", deal: "other").text_at("state") == "won"
    expect play(add_player(app, "bob"), "right").text_at("state") == "won"

    _ = (play(ann, "wait"), play(ann, "left", number: 2))
    expect history_of(ann).body
      == `{"attempts":[{"number":1,"state":"playing","move_count":1},`
        + `{"number":2,"state":"playing","move_count":1}]}`
    expect review(ann).text_at("code") == "hints_withheld"

    (moves, give_up) = each(("right", false), ("left x", false), ("", true))
    _ = play(ann, moves, give_up, number: 3)
    expect at_a_glance(ann)[..2] == ["1 playing 1 still_winnable", "2 playing 1 slipped at 1 left"]
  })
}

test "an attempt that's still in play is listed once, as it was last saved" {
  with_server(() => {
    (ann, _) = player_of(one_unexplored)
    play_three_games(ann)
    for (moves, shown) in [
      ("wait left", "3 playing 2 unsettled"),
      ("wait", "3 playing 1 still_winnable"),
    ] {
      _ = play(ann, moves, number: 3)
      expect at_a_glance(ann) == [three_games[0], shown, three_games[1], three_games[2]]
    }
  })
}

test "a player's list has no attempt of another player's, or at another deal" {
  with_server(() => {
    (ann, app) = player_of(one_unexplored)
    play_three_games(ann)
    bob = add_player(app, "bob")
    _ = play(bob, "", give_up: true, number: 2)
    expect at_a_glance(bob) == ["2 gave_up 0 still_winnable"]

    add_other_deal(app, "a a")
    _ = play(ann, "", give_up: true, deal: "other")
    expect at_a_glance(ann, deal: "other") == ["1 gave_up 0 never_winnable"]
    expect at_a_glance(ann) == three_games

    other_ann = add_player(add_client("rival"), "ann")
    for deal in ["daily", "other"] { expect history_of(other_ann, deal).body == no_attempts }
  })
}

test "a listed attempt has its review's outcome, wherever on it the verdicts change" {
  with_server(() => {
    (ann, _) = player_of(loop_at_each_verdict)
    var number = 0
    for winnable in 0..5 {
      for unknown in 0..3 {
        for lost in 0..4 {
          moves = moves_through(winnable, unknown, lost)
          number += 1
          _ = play(ann, moves, give_up: true, number: number)
        }
      }
    }

    all = summaries(history_of(ann))
    expect all.size == number
    for seen in all {
      reviewed = json.decode_strict<SeenReview>(review(ann, seen.number).body)
      expect seen.outcome == some(reviewed.outcome) and seen.losing_move == reviewed.losing_move
    }
  })
}

test "a player's list names the move that was played, where two lead to the same position" {
  with_server(() => {
    (ann, app) = player_of("a one:b two:b win:w, b, w!")
    _ = (play(ann, "two"), play(ann, "one", number: 2), play(add_player(app, "bob"), "one"))
    expect at_a_glance(ann) == ["1 stuck 1 slipped at 1 two", "2 stuck 1 slipped at 1 one"]
  })
}

test "a player's list has all 1,000 attempts, each with its own losing move" {
  set_time_limit(120s)
  with_server(() => {
    (_, app) = player_of(one_unexplored)
    expect upload(app, "u").status() == 200
    cy = add_player(app, "cy")
    for n in 1..=1_000 { _ = play(cy, "wait ".repeat(n) + "left x", number: n) }
    expect at_a_glance(cy)
      == List.filled_by(1_000, i => "{i + 1} stuck {i + 3} slipped at {i + 2} left")
  })
}

// ## Replies against a model

test "after each upload and save, a player's list has just their attempts, as their reviews do" {
  set_time_limit(120s)
  var rng = random.new(each(0..40))
  positions = random_positions(edit rng).sorted_by(position => position.label != "a")
  with_server(() => {
    app = client_with_deal()
    players = [add_player(app, "ann"), add_player(app, "bob")]
    var pool = Pool(), saved = List.filled(2, Map<Int, (List<Text>, Text)>())
    for position in positions {
      expect upload_positions(app, [position]).status() == 200
      pool[position.label] = position

      // A number may come up again, which replaces an attempt that's still in play.
      (owner, number, give_up) = (rng.below(2), 7 + rng.below(6), rng.below(3) == 0)
      (played, ending) = random_attempt(edit rng, pool)
      _ = play(players[owner], played.join(" "), give_up, number)
      if saved[owner].get(number) is none | some((_, "playing")) {
        state = if ending == "gave_up" and not give_up { "playing" } else { ending }
        saved[owner][number] = (played, state)
      }

      for i, player in players { expect_right_history(pool, player, saved[i]) }
    }
  })
}

// `saved` has the moves and the state of each of the player's attempts, by its number.
fn expect_right_history(pool: Pool, player: TestClient, saved: Map<Int, (List<Text>, Text)>) {
  has_ended_one = saved.values().any(((_, state)) => state != "playing")
  var expected = List<SeenSummary>()
  for number in saved.keys().sorted() {
    (played, state) = saved[number]
    var reviewed: SeenReview? = none
    if has_ended_one {
      seen = json.decode_strict<SeenReview>(review(player, number).body)
      expect_right_review(pool, played, seen)
      reviewed = seen
    }

    expected.push(SeenSummary {
      number,
      state,
      move_count: played.size,
      outcome: reviewed?.outcome,
      losing_move: reviewed?.losing_move,
    })
  }

  expect summaries(history_of(player)) == expected
}

test "after each upload, each client's list is right for its own players' ended attempts" {
  set_time_limit(120s)
  var rng = random.new(each(0..40))
  positions = random_positions(edit rng).sorted_by(position => position.label != "a")
  with_server(() => {
    clients = [client_with_deal(), add_client("rival")]
    players = clients.map(client => [add_player(client, "ann"), add_player(client, "bob")])
    var pool = Pool(), ended = List.filled(2, List<List<Text>>())
    for round, position in positions {
      expect upload_positions(clients[rng.below(2)], [position]).status() == 200
      pool[position.label] = position
      before = clients.map(client => ask(client).body)

      // Nothing changes for the other client, or for either if the attempt is still in play.
      (owner, give_up) = (rng.below(2), rng.below(3) > 0)
      (played, _) = random_attempt(edit rng, pool)
      saved = play(players[owner][rng.below(2)], played.join(" "), give_up, number: round + 1)
      has_ended = saved.text_at("state") != "playing"
      if has_ended { ended[owner].push(played) }

      // A position has the same way in every list, whichever attempts put it there.
      var ways = Map<Text, List<Text>>()
      for i, client in clients {
        reply = ask(client)
        if i != owner or not has_ended { expect reply.body == before[i] }
        expect_right_wanted(pool, ended[i], 100, seen_wanted(reply))
        limit = 1 + rng.below(3)
        expect_right_wanted(pool, ended[i], limit, seen_wanted(ask(client, "?limit={limit}")))
        for body in [before[i], reply.body] {
          for wanted in json.decode_strict<SeenWanted>(body).positions {
            expect ways.get_or_insert(wanted.position, wanted.moves) == wanted.moves
          }
        }
      }
    }
  })
}

// ## Ending a client's players' tokens

test "a database from before revisions and generations keeps its tokens and attempts" {
  inserts: [Sql] = [
    "insert into client values (1, 'app', sha256(repeat('c', 64)::bytea))",
    "insert into player values (1, 1, 'ann', sha256(repeat('a', 64)::bytea))",
    "insert into deal values (1, 'daily', 'a')",
    "insert into position (deal_id, label, kind) values (1, 'a', 'unexplored')",
    "insert into attempt values (1, 1, 1, 'playing', array[]::text[], array[1])",
  ]
  test_db.run(main, database.Migrations.steps[..19], inserts: inserts, () => {
    (ann, app) = (with_token("ann", "a".repeat(64)), with_token("app", "c".repeat(64)))
    expect upload(app, "a wait:a").status() == 200
    expect in_short(fetch(ann)) == "playing 0"
      and in_short(play(ann, "wait", revision: 1)) == "playing 1 at 1"
    _ = end_players("app")
    expect in_short(fetch(ann)) == "401"
  })
}

// ## Lists beside other calls

test "a list that an upload lands in is true of the deal either before it or after it" {
  set_time_limit(120s)
  with_server(() => {
    (ann, app) = player_of(three_unexplored)
    bob = add_player(app, "bob")
    _ = (play(ann, "left x", give_up: true), play(bob, "left", give_up: true))
    (before, delay) = (ask(app).body, each(0..12))
    (reply, _) = simulate(
      only: [],
      () => tasks.all(
        () => {
          // A list takes fewer statements than an upload, so it has to start later to overlap its
          // end.
          for _ in 0..delay { _ = app.get("/deals/daily") }
          ask(app)
        },
        () => { expect upload(app, "u1, u0, u2 on:u3").status() == 200 },
      ),
    )

    expect listed(ask(app)) == "u3 by left y on"
    expect reply.body == before or reply.body == ask(app).body
  })
}

test "a player's list that saves land in is true of their attempts at one moment" {
  set_time_limit(120s)
  with_server(() => {
    (ann, app) = player_of(one_unexplored)
    expect upload(app, "u").status() == 200
    _ = play(ann, "wait wait")
    delay = each(0..4)
    (seen, _) = simulate(
      only: [],
      () => tasks.all(
        () => {
          for _ in 0..delay { _ = app.get("/deals/daily") }
          at_a_glance(ann).join(", ")
        },
        () => (play(ann, "right", number: 2), play(ann, "left")),
      ),
    )

    expect seen is "1 playing 2" | "1 playing 2 still_winnable, 2 won 1 won"
      | "1 playing 1 slipped at 1 left, 2 won 1 won"
  })
}

// Until then, the time that it takes can't depend on a verdict either.
test "a player's list reads no verdict while their hints are closed" {
  with_server(() => {
    (ann, _) = player_of(one_unexplored)
    _ = play(ann, "left")
    _ = beside_lock(
      "lock table outlook in access exclusive mode",
      () => [],
      () => { expect at_a_glance(ann.with_timeout(1s)) == ["1 playing 1"] },
    )
  })
}

// A call that reads verdicts would wait for the test's own lock, so test/lists.py tries those.
test "however many lists are under way, and uploads too, no player's call waits for them" {
  set_time_limit(120s)
  (connections, upload_count) = (each(5, 6, 8, 16), each(0, 10))
  with_connections(connections, () => {
    (ann, app) = player_of("a b")
    _ = play(ann, "", give_up: true)
    for i in 0..upload_count { announce(app, "old{i}") }
    replies = beside_slow_lists(
      () => tasks.map_index(upload_count + 30, i => {
        if i < upload_count { upload(app, "a", deal: "old{i}") } else { ask(app) }
      }),
      () => {
        hurried = ann.with_timeout(1s)
        expect hurried.get("/deals/daily").end is :status(200)
        expect play(hurried, "", number: 2).end is :status(200)
        expect fetch(hurried, number: 2).end is :status(200)
      },
    )

    expect replies[..upload_count].all(reply => reply.body == `{"added":1}`)
    expect replies[upload_count..].all(reply => listed(reply) == "b by ab")
  })
}

test "a list that waits 2 minutes for its turn is told to come back, and slow ones finish" {
  with_server(() => {
    (_, app) = player_of("a b")
    (_, replies) = tasks.all(
      () => execute("lock table outlook in access exclusive mode", span: 3m),
      () => {
        _ = tasks.sleep(1s)
        tasks.map_index(3, _ => ask(app.with_timeout(5m)))
      },
    )

    expect replies.map(reply => reply.status()).sorted() == [200, 200, 429]
    expect replies.any(reply => reply.contains("busy"))
  })
}

// ## Every route

// The players share a deal, and each has an attempt of their own number.
fn set_up_player(name: Str) -> Customer {
  app = client_with_deal()
  _ = upload(app, "a b c, b d, c!, d")
  (player, number) = (add_player(app, name), if name == access_test.names[0] { 11 } else { 12 })
  for moves in ["", "ab"] { _ = play(player, moves, number: number) }
  _ = play(player, "ab bd", number: number, revision: 1)
  _ = (fetch(player, number), review(player, number))
  Customer { people: [player] }
}

// This finds each route by itself, including any that's added later.
test "each route keeps players apart" {
  set_time_limit(5m)
  access_test.run(with_server, set_up_player, [
    :shared("GET /deals/:deal"),
    :shared("GET /deals/:deal/hint"),
    // No player can call these, which is tested above.
    :untested("/clients/*"),
    :untested("/players/*"),
    :untested("PUT /deals/:deal"),
    :untested("POST /deals/:deal/positions"),
    :untested("GET /deals/:deal/wanted"),
  ])
}
