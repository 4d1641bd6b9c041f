// How a player's attempts are saved.
import json
import keys { KeyChecks }
import random
import tasks
import server/scenarios
import ./helpers {
  SeenAttempt, add_client, add_player, expect_refused, fake_keys, fetch, hint, history_of, in_short,
  none_unexplored, play, player_of, upload, with_server,
}

with scenarios
with Keys, KeyChecks = fake_keys()

// ## Moves and endings

test "an attempt ends at a win, with no moves left, or when the player gives up" {
  with_server(() => {
    (ann, _) = player_of("a b c d, b b, c! a, d")
    expect play(ann, "").text_at("state") == "playing"
    expect play(ann, "ab bb bb").text_at("state") == "playing"  // It's lost, but that's a hint.
    expect play(ann, "ac").body == `{"state":"won","moves":["ac"]}`
    expect fetch(ann).body == `{"state":"won","moves":["ac"]}`
    expect play(ann, "ad", number: 2).text_at("state") == "stuck"
    expect play(ann, "ab", give_up: true, number: 3).text_at("state") == "gave_up"
    expect play(ann, "ac", give_up: true, number: 4).text_at("state") == "won"
  })
}

test "an attempt that has ended can be sent again, but not changed" {
  with_server(() => {
    (ann, _) = player_of("a b, b a")
    for _ in 0..2 { expect play(ann, "ab", give_up: true).status() == 200 }
    expect play(ann, "ab").text_at("code") == "attempt_ended"
    expect play(ann, "ab ba", give_up: true).text_at("code") == "attempt_ended"
    expect fetch(ann).body == `{"state":"gave_up","moves":["ab"]}`
  })
}

test "the database refuses to change an attempt that has ended, or to remove any" {
  with_server(() => {
    (ann, _) = player_of("a b c, b, c!")
    (moves, give_up) = each(("ab", false), ("ac", false), ("", true))
    ended = play(ann, moves, give_up).body
    _ = play(ann, "", number: 2)
    expect_refused("ended_attempt_is_final", "update attempt set state = 'playing'")
    expect_refused(
      "ended_attempt_is_final",
      "update attempt set moves = array['x'], position_ids = array[1, 1]",
    )
    expect_refused("attempt_is_never_removed", "delete from attempt where number = 1")
    expect_refused("attempt_is_never_removed", "delete from attempt where number = 2")

    expect fetch(ann).body == ended
  })
}

test "an attempt has to be legal, and pass only through uploaded positions" {
  with_server(() => {
    (ann, app) = player_of("b c d, c! b")
    expect play(ann, "").text_at("code") == "not_uploaded"
    _ = upload(app, "a b")
    expect play(ann, "ab bd").text_at("code") == "not_uploaded"
    expect play(ann, "ab bd da").text_at("code") == "not_uploaded"
    expect play(ann, "ab ab bc").body
      == `{"error":"Move 2 isn't legal there.","code":"illegal_move"}`
    expect play(ann, "ab bc cb").body  // The win lists that move, but the game is over.
      == `{"error":"Move 3 isn't legal there.","code":"illegal_move"}`
    expect fetch(ann).text_at("code") == "no_such_attempt"
  })
}

test "a save with an unknown field, or a number that's out of range, ends nothing" {
  with_server(() => {
    (ann, _) = player_of(none_unexplored)
    misspelled = ann.put("/deals/daily/attempts/1", `{"moves":[],"giveup":true}`)
    expect misspelled.status() == 400 and misspelled.text_at("field") == "giveup"
    for number in [0, 1_001] {
      expect play(ann, "", give_up: true, number: number).status() == 404
    }

    expect history_of(ann).body == `{"attempts":[]}`
    expect hint(ann, "a").status() == 403 and hint(ann, "a").text_at("code") == "hints_withheld"
  })
}

test "an attempt is its player's alone" {
  with_server(() => {
    (ann, app) = player_of("a b, b a")
    (bo, other_ann) = (add_player(app, "bo"), add_player(add_client("rival"), "ann"))
    _ = play(ann, "ab")
    for stranger in [bo, other_ann] {
      expect fetch(stranger).status() == 404
      expect play(stranger, "", give_up: true).status() == 200
    }

    expect fetch(app).status() == 403 and play(app, "").status() == 403
    expect fetch(ann).body == `{"state":"playing","moves":["ab"]}`
  })
}

test "when two devices end an attempt at once, only one ending is kept" {
  with_server(() => {
    (ann, _) = player_of("a b c, b, c!")
    _ = play(ann, "")
    replies = simulate(only: [], () => tasks.map_index(2, i => play(ann, ["ab", "ac"][i])))
    expect replies.map(reply => reply.status()).sorted() == [200, 409]
    kept = fetch(ann).body
    expect replies.any(reply => reply.body == kept)
  })
}

// ## Revisions

test "a late repeat of a save loses no moves, and an undo still works" {
  with_server(() => {
    (ann, _) = player_of(none_unexplored)
    fifty = "wait ".repeat(50)
    expect in_short(play(ann, "wait", revision: 1)) == "playing 1 at 1"
    expect in_short(play(ann, fifty, revision: 2)) == "playing 50 at 2"
    expect in_short(play(ann, "wait", revision: 1)) == "409 stale_save"
    expect in_short(play(ann, fifty, revision: 2)) == "playing 50 at 2"
    expect in_short(fetch(ann)) == "playing 50 at 2"

    expect in_short(play(ann, "wait", revision: 3)) == "playing 1 at 3"
    expect in_short(play(ann, "wait", revision: 1)) == "playing 1 at 3"
    expect in_short(play(ann, fifty, revision: 2)) == "409 stale_save"
    expect fetch(ann).body == `{"state":"playing","moves":["wait"],"revision":3}`
    expect history_of(ann).body == `{"attempts":[{"number":1,"state":"playing","move_count":1}]}`
  })
}

test "a stale save can't end an attempt, and other refusals come first" {
  with_server(() => {
    (ann, _) = player_of(none_unexplored)
    _ = play(ann, "wait", revision: 5)
    for revision in [4, 5] {
      for (moves, give_up) in [("right", false), ("left", false), ("wait", true)] {
        expect in_short(play(ann, moves, give_up, revision: revision)) == "409 stale_save"
      }
    }

    expect hint(ann, "a").text_at("code") == "hints_withheld"
    expect in_short(play(ann, "jump", revision: 4)) == "422 illegal_move"
    expect in_short(fetch(ann)) == "playing 1 at 5"
  })
}

test "a revision is a whole number from 1 to 1,000,000,000" {
  with_server(() => {
    (ann, _) = player_of(none_unexplored)
    for revision in ["0", "1000000001", "-1", "1.5", "99999999999999999999", `"1"`] {
      body = `{"moves":[],"revision":` + revision + "}"
      expect ann.put("/deals/daily/attempts/1", body).status() == 400
    }

    expect in_short(play(ann, "", revision: 1)) == "playing 0 at 1"
    expect in_short(play(ann, "wait", revision: 1_000_000_000)) == "playing 1 at 1000000000"
  })
}

test "an attempt keeps its highest revision, which a save with none leaves alone" {
  with_server(() => {
    (ann, _) = player_of(none_unexplored)
    _ = play(ann, "wait", revision: 5)
    expect in_short(play(ann, "wait", revision: 9)) == "playing 1 at 9"
    expect in_short(play(ann, "wait wait", revision: 7)) == "409 stale_save"
    expect in_short(play(ann, "wait wait")) == "playing 2 at 9"
    expect in_short(play(ann, "wait", number: 2)) == "playing 1"
    expect in_short(play(ann, "wait", number: 2, revision: 1)) == "playing 1 at 1"
  })
}

test "a save that's refused doesn't use up its revision, and a null revision counts as none" {
  with_server(() => {
    (ann, _) = player_of(none_unexplored)
    expect in_short(play(ann, "wait", revision: 5)) == "playing 1 at 5"
    expect in_short(play(ann, "jump", revision: 8)) == "422 illegal_move"
    expect in_short(play(ann, "wait wait", revision: 6)) == "playing 2 at 6"
    expect in_short(ann.put("/deals/daily/attempts/1", `{"moves":[],"revision":null}`))
      == "playing 0 at 6"
  })
}

test "an attempt that has ended keeps its revision" {
  with_server(() => {
    (ann, _) = player_of(none_unexplored)
    expect in_short(play(ann, "right", revision: 2)) == "won 1 at 2"
    for revision in [1, 3] {
      expect in_short(play(ann, "wait", revision: revision)) == "409 attempt_ended"
    }

    expect in_short(play(ann, "right", revision: 7)) == "won 1 at 2"
  })
}

test "the database refuses to lower an attempt's revision, or to drop it" {
  with_server(() => {
    (ann, _) = player_of(none_unexplored)
    _ = play(ann, "wait", revision: 5)
    expect_refused("revision_never_falls", "update attempt set revision = 4")
    expect_refused("revision_never_falls", "update attempt set revision = null")
  })
}

test "of 40 saves that are sent at once, the highest revision is kept" {
  set_time_limit(120s)
  with_server(() => {
    (ann, _) = player_of(none_unexplored)
    var rng = random.new(each(0..4)), sent = List.filled_by(40, i => i + 1)
    rng.shuffle(edit sent)
    told = tasks.map_index(40, i => {
      in_short(play(ann, "wait ".repeat(sent[i]), number: 2, revision: sent[i]))
    })

    for i, n in sent {
      expect told[i] == "playing {n} at {n}" or told[i] == "409 stale_save"
    }

    expect in_short(fetch(ann, number: 2)) == "playing 40 at 40"
  })
}

table Line | moves: Str  | ending: Str? {
  unplayed | ""          | none
  once     | "wait"      | none
  twice    | "wait wait" | none
  left     | "wait left" | "stuck"
  right    | "right"     | "won"
}

// There are few, so that they often tie.
type SmallRevision = Int where 1 <= it <= 5
data Arrival { line: Line, gives_up: Bool, revision: SmallRevision? }
type Arrivals = List<Arrival> where it.size <= 12

// Takes a save as REFERENCE.md says, and returns the refusal's code if there is one.
fn take_in_model(edit kept: SeenAttempt?, arrival: Arrival) -> Text? {
  moves = arrival.line.moves.words().map(move => copy move)
  state: Text = arrival.line.ending else if arrival.gives_up { "gave_up" } else { "playing" }
  if kept is some(attempt) {
    is_same = attempt.state == state and attempt.moves == moves
    if attempt.state != "playing" {
      return if is_same { none } else { "attempt_ended" }
    }

    if arrival.revision is some(sent) and sent <= (attempt.revision else 0) {
      return if is_same { none } else { "stale_save" }
    }
  }

  kept = SeenAttempt { state, moves, revision: arrival.revision else kept?.revision }
  none
}

test "whatever order saves arrive in, one with an old revision changes nothing" (
  arrivals: Arrivals,
) {
  set_time_limit(120s)
  with_server(() => {
    (ann, _) = player_of(none_unexplored)

    // Each arrives again later, last first. Every third one is for another attempt.
    var kept = List<SeenAttempt?>.filled(2, none)
    for i, arrival in arrivals + arrivals.reversed() {
      at = if i % 3 == 2 { 1 } else { 0 }
      told = play(ann, arrival.line.moves, arrival.gives_up, at + 1, arrival.revision)
      refusal = take_in_model(edit kept[at], arrival)
      fetched = fetch(ann, number: at + 1)
      expect in_short(told) == (refusal.map(code => "409 {code}") else in_short(fetched))
      expect json.try_decode<SeenAttempt>(fetched.body) == kept[at]
    }
  })
}
