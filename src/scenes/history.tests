// A player's history, which has all of their attempts at a deal.
import json { Json }
import keys { KeyChecks }
import random
import tasks
import server/scenarios { Reply, TestClient, anonymous }
import ./helpers {
  add_client, add_other_deal, add_player, beside_lock, client_with_deal, fake_keys, history_of,
  loop_at_each_verdict, moves_through, one_unexplored, operator, play, player_of, review, upload,
  upload_positions, with_server,
}
import ./model { Pool, SeenMove, SeenReview, expect_right_review, random_attempt, random_positions }

with scenarios
with Keys, KeyChecks = fake_keys()

// ## What's in it

const no_attempts: Str = `{"attempts":[]}`

data SeenSummary is Json {
  number: Int,
  state: Text,
  move_count: Int,
  outcome: Text?,
  losing_move: SeenMove?,
}

data SeenHistory is Json { attempts: List<SeenSummary> }

fn summaries(reply: Reply) -> List<SeenSummary> {
  json.decode_strict<SeenHistory>(reply.body).attempts
}

// In "7 stuck 2 slipped at 1 left", attempt 7 is stuck after 2 moves, and its first one lost.
fn at_a_glance(player: TestClient, deal: Str = "daily") -> List<Text> {
  summaries(history_of(player, deal)).map(seen => {
    var line = "{seen.number} {seen.state} {seen.move_count}"
    if seen.outcome is some(outcome) { line.add(" {outcome}") }
    if seen.losing_move is some(move) { line.add(" at {move.number} {move.name}") }
    line
  })
}

fn play_three_games(player: TestClient) {
  _ = play(player, "right", number: 10)
  _ = play(player, "left x", number: 2)
  _ = play(player, "wait wait", give_up: true, number: 7)
}

const three_games: List<Text> = [
  "2 stuck 2 unsettled",
  "7 gave_up 2 still_winnable",
  "10 won 1 won",
]

test "only a player has a history, and only at a deal that exists" {
  with_server(() => {
    (ann, app) = player_of(one_unexplored)
    expect history_of(ann).status() == 200 and history_of(ann).body == no_attempts
    expect history_of(app).status() == 403 and history_of(operator()).status() == 403
    expect history_of(anonymous()).status() == 401
    missing = history_of(ann, deal: "other")
    expect missing.status() == 404 and missing.text_at("code") == "no_such_deal"
  })
}

test "a history has the lowest number first, whatever order its attempts were saved in" {
  with_server(() => {
    (ann, _) = player_of(one_unexplored)
    play_three_games(ann)
    expect history_of(ann).body
      == `{"attempts":[{"number":2,"state":"stuck","move_count":2,"outcome":"unsettled"},`
        + `{"number":7,"state":"gave_up","move_count":2,"outcome":"still_winnable"},`
        + `{"number":10,"state":"won","move_count":1,"outcome":"won"}]}`
  })
}

test "a history sharpens as others explore, until it names the move that lost" {
  with_server(() => {
    (ann, app) = player_of(one_unexplored)
    play_three_games(ann)
    (last, blamed) = each(("u", `{"number":1,"name":"left"}`), ("u!", `{"number":2,"name":"x"}`))
    expect upload(app, last).status() == 200
    expect history_of(ann).json_at("attempts.0")
      == `{"number":2,"state":"stuck","move_count":2,"outcome":"slipped","losing_move":`
        + blamed
        + "}"
    expect at_a_glance(ann)[1..] == three_games[1..]
  })
}

test "a history has no outcomes until its player has ended an attempt at that deal" {
  with_server(() => {
    (ann, app) = player_of(one_unexplored)
    expect upload(app, "u").status() == 200
    add_other_deal(app, "a!")
    expect play(ann, "", deal: "other").text_at("state") == "won"
    expect play(add_player(app, "bob"), "right").text_at("state") == "won"

    _ = (play(ann, "wait"), play(ann, "left", number: 2))
    expect history_of(ann).body
      == `{"attempts":[{"number":1,"state":"playing","move_count":1},`
        + `{"number":2,"state":"playing","move_count":1}]}`
    expect review(ann).text_at("code") == "hints_withheld"

    (moves, give_up) = each(("right", false), ("left x", false), ("", true))
    _ = play(ann, moves, give_up, number: 3)
    expect at_a_glance(ann)[..2] == ["1 playing 1 still_winnable", "2 playing 1 slipped at 1 left"]
  })
}

test "a history has an attempt that's still in play once, as it was last saved" {
  with_server(() => {
    (ann, _) = player_of(one_unexplored)
    play_three_games(ann)
    for (moves, shown) in [
      ("wait left", "3 playing 2 unsettled"),
      ("wait", "3 playing 1 still_winnable"),
    ] {
      _ = play(ann, moves, number: 3)
      expect at_a_glance(ann) == [three_games[0], shown, three_games[1], three_games[2]]
    }
  })
}

test "a history has no attempt of another player's, or at another deal" {
  with_server(() => {
    (ann, app) = player_of(one_unexplored)
    play_three_games(ann)
    bob = add_player(app, "bob")
    _ = play(bob, "", give_up: true, number: 2)
    expect at_a_glance(bob) == ["2 gave_up 0 still_winnable"]

    add_other_deal(app, "a a")
    _ = play(ann, "", give_up: true, deal: "other")
    expect at_a_glance(ann, deal: "other") == ["1 gave_up 0 never_winnable"]
    expect at_a_glance(ann) == three_games

    other_ann = add_player(add_client("rival"), "ann")
    for deal in ["daily", "other"] { expect history_of(other_ann, deal).body == no_attempts }
  })
}

test "an attempt in a history has its review's outcome, wherever on it the verdicts change" {
  with_server(() => {
    (ann, _) = player_of(loop_at_each_verdict)
    var number = 0
    for winnable in 0..5 {
      for unknown in 0..3 {
        for lost in 0..4 {
          moves = moves_through(winnable, unknown, lost)
          number += 1
          _ = play(ann, moves, give_up: true, number: number)
        }
      }
    }

    all = summaries(history_of(ann))
    expect all.size == number
    for seen in all {
      reviewed = json.decode_strict<SeenReview>(review(ann, seen.number).body)
      expect seen.outcome == some(reviewed.outcome) and seen.losing_move == reviewed.losing_move
    }
  })
}

test "a history names the move that was played, where two lead to the same position" {
  with_server(() => {
    (ann, app) = player_of("a one:b two:b win:w, b, w!")
    _ = (play(ann, "two"), play(ann, "one", number: 2), play(add_player(app, "bob"), "one"))
    expect at_a_glance(ann) == ["1 stuck 1 slipped at 1 two", "2 stuck 1 slipped at 1 one"]
  })
}

test "a history has all 1,000 attempts, each with its own losing move" {
  set_time_limit(120s)
  with_server(() => {
    (_, app) = player_of(one_unexplored)
    expect upload(app, "u").status() == 200
    cy = add_player(app, "cy")
    for n in 1..=1_000 { _ = play(cy, "wait ".repeat(n) + "left x", number: n) }
    expect at_a_glance(cy)
      == List.filled_by(1_000, i => "{i + 1} stuck {i + 3} slipped at {i + 2} left")
  })
}

// ## Against the model

test "after each upload and save, a history has just its player's attempts, as reviews do" {
  set_time_limit(120s)
  var rng = random.new(each(0..40))
  positions = random_positions(edit rng).sorted_by(position => position.label != "a")
  with_server(() => {
    app = client_with_deal()
    players = [add_player(app, "ann"), add_player(app, "bob")]
    var pool = Pool(), saved = List.filled(2, Map<Int, (List<Text>, Text)>())
    for position in positions {
      expect upload_positions(app, [position]).status() == 200
      pool[position.label] = position

      // A number may come up again, which replaces an attempt that's still in play.
      (owner, number, give_up) = (rng.below(2), 7 + rng.below(6), rng.below(3) == 0)
      (played, ending) = random_attempt(edit rng, pool)
      _ = play(players[owner], played.join(" "), give_up, number)
      if saved[owner].get(number) is none | some((_, "playing")) {
        state = if ending == "gave_up" and not give_up { "playing" } else { ending }
        saved[owner][number] = (played, state)
      }

      for i, player in players { expect_right_history(pool, player, saved[i]) }
    }
  })
}

// `saved` has the moves and the state of each of the player's attempts, by its number.
fn expect_right_history(pool: Pool, player: TestClient, saved: Map<Int, (List<Text>, Text)>) {
  has_ended_one = saved.values().any(((_, state)) => state != "playing")
  var expected = List<SeenSummary>()
  for number in saved.keys().sorted() {
    (played, state) = saved[number]
    var reviewed: SeenReview? = none
    if has_ended_one {
      seen = json.decode_strict<SeenReview>(review(player, number).body)
      expect_right_review(pool, played, seen)
      reviewed = seen
    }

    expected.push(SeenSummary {
      number,
      state,
      move_count: played.size,
      outcome: reviewed?.outcome,
      losing_move: reviewed?.losing_move,
    })
  }

  expect summaries(history_of(player)) == expected
}

// ## Beside other calls

test "a history that saves land in is true of the attempts at one moment" {
  set_time_limit(120s)
  with_server(() => {
    (ann, app) = player_of(one_unexplored)
    expect upload(app, "u").status() == 200
    _ = play(ann, "wait wait")
    delay = each(0..4)
    (seen, _) = simulate(
      only: [],
      () => tasks.all(
        () => {
          for _ in 0..delay { _ = app.get("/deals/daily") }
          at_a_glance(ann).join(", ")
        },
        () => (play(ann, "right", number: 2), play(ann, "left")),
      ),
    )

    expect seen is "1 playing 2" | "1 playing 2 still_winnable, 2 won 1 won"
      | "1 playing 1 slipped at 1 left, 2 won 1 won"
  })
}

// Until then, the time that it takes can't depend on a verdict either.
test "a history reads no verdict while its player's hints are closed" {
  with_server(() => {
    (ann, _) = player_of(one_unexplored)
    _ = play(ann, "left")
    _ = beside_lock(
      "lock table outlook in access exclusive mode",
      () => [],
      () => { expect at_a_glance(ann.with_timeout(1s)) == ["1 playing 1"] },
    )
  })
}
