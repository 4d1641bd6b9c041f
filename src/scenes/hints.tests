// What hints and reviews say, and when they're withheld.
import json
import keys { KeyChecks }
import random
import server/scenarios
import server/two_worlds
import ./helpers {
  SentMove, SentPosition, add_client, add_other_deal, add_player, announce, client_with_deal,
  fake_keys, fetch, hint, history_of, in_short, none_unexplored, operator, play, player_of, review,
  upload, upload_positions, with_server,
}
import ./model { Pool, expect_right_hint, expect_right_review, random_attempt, random_positions }

with scenarios
with Keys, KeyChecks = fake_keys()

// ## Hints

test "hints are withheld until that player has ended an attempt at that deal" {
  with_server(() => {
    (ann, app) = player_of("a b c d, b b, c!, d")
    add_other_deal(app, "a!")
    expect play(ann, "", deal: "other").text_at("state") == "won"
    expect play(add_player(app, "bo"), "ac").text_at("state") == "won"
    expect hint(ann, "a").text_at("code") == "hints_withheld"

    expect play(ann, "ab").status() == 200
    for position in ["a", "b", "nowhere"] {
      expect hint(ann, position).status() == 403
      expect hint(ann, position).body == hint(ann, "a").body
    }

    (moves, give_up) = each(("ac", false), ("ad", false), ("", true))
    _ = play(ann, moves, give_up)
    expect hint(ann, "a").text_at("next_move") == "ac"
    expect hint(app, "a").status() == 403 and hint(operator(), "a").status() == 403

    _ = play(ann, "", number: 2)
    expect hint(ann, "a").status() == 200
  })
}

// The secret is whether c is a win or a dead end. Bo has given up, so he can tell.
fn play_beside_secret(edit worlds: two_worlds.Worlds, graph: Str) {
  (ann, app) = player_of(graph)
  bo = add_player(app, "bo")
  _ = play(bo, "ab", give_up: true)

  // Ann's hints are open at another deal.
  add_other_deal(app, "a b, b")
  _ = play(ann, "ab", deal: "other")

  _ = worlds.secretly_either(bo, [ann], () => upload(app, "c! a"), () => upload(app, "c"))

  // She goes down each line, legal or not, and on past its end. Only stopping at c would end it.
  for line in ["", "ab", "ab ba", "ad", "ad dd", "ad dx", "ab bc ca", "ab bc ca ab bc"] {
    _ = (play(ann, line), fetch(ann), review(ann), history_of(ann))
    _ = (play(ann, "{line} zz"), play(ann, "{line} zz", give_up: true))
  }

  // A stale save may stop at c, since it ends nothing.
  _ = play(ann, "", revision: 2)
  expect in_short(play(ann, "ab bc", revision: 1)) == "409 stale_save"

  for position in ["a", "b", "c", "d", "x", "nowhere"] {
    _ = (hint(ann, position), ann.get("/deals/other/hint?position={position}"))
  }

  expect hint(ann, "a").text_at("code") == "hints_withheld"
}

// After the scene, Ann tries every route, including any that's added later.
test "until hints open, a player is told the same whether or not the deal can be won" {
  set_time_limit(5m)

  // Without the win, the first deal is lost and the second is unknown.
  graph = each("a b d, b a c, d d", "a b d, b a c, d d x")

  // A made-up save may give up, which is meant to tell. So the scene has saves of its own.
  two_worlds.run(with_server, worlds => play_beside_secret(edit worlds, graph), except: [
    "PUT /deals/:deal/attempts/:number",
  ])
}

test "a hint has the moves to a win, or else to an unexplored position" {
  with_server(() => {
    (ann, _) = player_of("a b c d, b a w, w!, c c, d c e, e d x")
    _ = play(ann, "", give_up: true)
    expect ann.get("/deals/daily/hint").body
      == `{"position":"a","verdict":"winnable","next_move":"ab","winning_moves":["ab","bw"]}`
    expect hint(ann, "w").body == `{"position":"w","verdict":"winnable","winning_moves":[]}`
    expect hint(ann, "c").body == `{"position":"c","verdict":"lost"}`
    expect hint(ann, "d").body
      == `{"position":"d","verdict":"unknown","next_move":"de","worth_trying":["de","ex"]}`
    expect hint(ann, "x").body == `{"position":"x","verdict":"unknown","worth_trying":[]}`
    expect hint(ann, "nowhere").text_at("code") == "no_such_position"
    expect ann.get("/deals/daily/hint?position=%00").text_at("field") == "position"
  })
}

test "a hint for a blank position is for the start" {
  with_server(() => {
    (ann, _) = player_of(none_unexplored)
    _ = play(ann, "left")
    expect hint(ann, "").body
      == `{"position":"a","verdict":"winnable","next_move":"right","winning_moves":["right"]}`
  })
}

test "labels and moves are opaque, whatever they hold" {
  with_server(() => {
    app = client_with_deal()
    odd: List<Text> = ["NULL", `"\{a,b}'`, " K♠ ", "k♠", "%_&+"]
    var positions = List<SentPosition>(), label = "a"
    for text in odd {
      positions.push(SentPosition {
        label,
        is_win: false,
        moves: [SentMove { name: text, to: text }],
      })

      label = text
    }

    positions.push(SentPosition { label, is_win: true, moves: [] })
    for added in [6, 0] {
      expect upload_positions(app, positions).int_at("added") == added
    }

    ann = add_player(app, "ann")
    played = json.object().put("moves", odd).finish()
    expect ann.put("/deals/daily/attempts/1", played).text_at("state") == "won"
    for i, position in odd {
      expect hint(ann, position).json_at("winning_moves") == json.encode(copy odd[i + 1..])
    }
  })
}

// ## Reviews

test "a review sharpens as others explore, until it names the move that lost" {
  with_server(() => {
    (ann, _) = player_of("a b x, b c y, c d z, d d")
    rival = add_client("rival")
    _ = play(ann, "ab bc cd dd")
    expect review(ann).text_at("code") == "hints_withheld"

    _ = play(ann, "ab bc cd dd", give_up: true)
    expect review(ann).body
      == `{"outcome":"unsettled","first_unknown":{"after_moves":0,"position":"a","verdict":"unknown",`
        + `"next_move":"ax","worth_trying":["ax"]},`
        + `"first_lost":{"after_moves":3,"position":"d","verdict":"lost"}}`

    _ = upload(rival, "y w, w!")
    expect review(ann).json_at("last_winnable")
      == `{"after_moves":1,"position":"b","verdict":"winnable",`
        + `"next_move":"by","winning_moves":["by","yw"]}`
    expect review(ann).json_at("first_unknown.worth_trying") == `["cz"]`
    expect not review(ann).contains("losing_move")

    _ = upload(rival, "z c")
    expect review(ann).json_at("losing_move") == `{"number":2,"name":"bc"}`
    expect review(ann).text_at("outcome") == "slipped"
    expect review(ann).int_at("first_lost.after_moves") == 2
    expect not review(ann).contains("first_unknown")
    expect play(ann, "ab by yw", number: 2).text_at("state") == "won"
  })
}

test "no move is blamed in a deal that could never be won" {
  with_server(() => {
    (ann, _) = player_of("a b, b")
    _ = play(ann, "ab")
    expect review(ann).body
      == `{"outcome":"never_winnable","first_lost":{"after_moves":0,"position":"a","verdict":"lost"}}`
    expect review(ann, number: 2).text_at("code") == "no_such_attempt"
  })
}

test "a game that was won, or given up too soon, is winnable to its end" {
  with_server(() => {
    (ann, _) = player_of("a b, b a c, c!")
    _ = play(ann, "ab ba ab", give_up: true)
    expect review(ann).text_at("outcome") == "still_winnable"
    expect review(ann).int_at("last_winnable.after_moves") == 3
    expect review(ann).json_at("last_winnable.winning_moves") == `["bc"]`
    _ = play(ann, "ab bc", number: 2)
    expect review(ann, number: 2).body
      == `{"outcome":"won","last_winnable":{"after_moves":2,"position":"c",`
        + `"verdict":"winnable","winning_moves":[]}}`
  })
}

test "an attempt that's still in play has the outcome of its moves so far" {
  with_server(() => {
    (ann, _) = player_of("a b c w, b b, c x, w!")
    _ = play(ann, "aw", number: 2)
    for (moves, outcome) in [("", "still_winnable"), ("ab", "slipped"), ("ac", "unsettled")] {
      expect play(ann, moves).text_at("state") == "playing"
      expect review(ann).text_at("outcome") == outcome
    }
  })
}

test "nobody else can review an attempt" {
  with_server(() => {
    (ann, app) = player_of("a b, b")
    bo = add_player(app, "bo")
    _ = (play(ann, "ab", number: 7), play(bo, "ab"))
    expect review(bo, number: 7).status() == 404 and review(app, number: 7).status() == 403
  })
}

// ## Against the model

test "after each upload, every hint and review is right for all that's been uploaded" (seed: Int) {
  set_time_limit(120s)
  var rng = random.new(seed)
  (positions, decoys) = (random_positions(edit rng), random_positions(edit rng))
  with_server(() => {
    app = client_with_deal()
    ann = add_player(app, "ann")

    // Another deal has the same labels.
    announce(app, "other")
    expect upload_positions(app, decoys, deal: "other").status() == 200

    var pool = Pool(), attempts = List<List<Text>>()
    for batch in positions.chunks(1 + rng.below(3)) {
      // Some of what's sent has been sent before.
      sent = pool.values().filter(_ => rng.below(4) == 0) + batch
      expect upload_positions(app, sent).int_at("added") == batch.size
      for position in batch { pool[position.label] = position }
      if not pool.has("a") { continue }

      (played, state) = random_attempt(edit rng, pool)
      attempts.push(played)
      expect play(ann, played.join(" "), give_up: true, number: attempts.size).text_at("state")
        == state
      for index, earlier in attempts {
        expect_right_review(pool, earlier, json.decode_strict(review(ann, index + 1).body))
      }

      mentioned =
        pool.keys() + pool.values().flat_map(position => position.moves.map(move => move.to))
      for label in Set.of(mentioned) {
        expect_right_hint(pool, label, json.decode_strict(hint(ann, label).body))
      }
    }
  })
}
