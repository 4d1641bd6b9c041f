// How wins and dead ends are carried back to each position's saved outlook.
import keys { KeyChecks }
import random
import server/scenarios
import ./helpers {
  add_other_deal, client_with_deal, column, expect_refused, fake_keys, positions_in,
  stored_outlooks, upload, upload_positions, with_server,
}
import ./model { Pool, search }

with scenarios
with Keys, KeyChecks = fake_keys()

test "a loop is lost only once its last way out has been explored" {
  with_server(() => {
    app = client_with_deal()
    _ = upload(app, "a b, b c, c a d")
    expect stored_outlooks() == "a unknown 3, b unknown 2, c unknown 1"
    _ = upload(app, "d b e")
    expect stored_outlooks() == "a unknown 4, b unknown 3, c unknown 2, d unknown 1"
    _ = upload(app, "e")
    expect stored_outlooks() == "a lost, b lost, c lost, d lost, e lost"
  })
}

test "a win is carried back through a loop, and a shorter one replaces it" {
  with_server(() => {
    app = client_with_deal()
    _ = upload(app, "a b x, b c, c a w z, z")
    _ = upload(app, "w!")
    expect stored_outlooks() == "a winnable 3, b winnable 2, c winnable 1, w winnable 0, z lost"
    _ = upload(app, "x w")
    expect stored_outlooks()
      == "a winnable 2, b winnable 2, c winnable 1, w winnable 0, x winnable 1, z lost"
  })
}

test "a verdict is carried back along every move that leads to it" {
  with_server(() => {
    app = client_with_deal()
    _ = upload(app, List.filled_by(40, i => "p{i} q{i}, q{i} z").join(", "))
    (last, verdict) = each(("z!", "winnable"), ("z", "lost"))
    _ = upload(app, last)
    expect column("select verdict || ' ' || count(*) from outlook group by verdict")
      == "{verdict} 81"
  })
}

test "a label means nothing in another deal" {
  with_server(() => {
    app = client_with_deal()
    _ = upload(app, "a b")
    add_other_deal(app, "a b c, b!")
    expect stored_outlooks() == "a unknown 1, a winnable 1, b winnable 0"
  })
}

// What `stored_outlooks` should be.
fn outlooks_by_search(pool: Pool) -> Text {
  outlooks = pool.keys().sorted().map(label => {
    found = search(pool, label)
    "{label} {found.verdict.name}" + (found.steps.map(steps => " {steps}") else "")
  })

  outlooks.join(", ")
}

test "after each upload of a random graph, every outlook agrees with a forward search" {
  set_time_limit(120s)
  var rng = random.new(each(0..12))
  labels = "abcdefghijklmnop".char_list()
  var lines = List<Text>()
  for label in labels {
    var line = if rng.below(9) == 0 { "{label}!" } else { "{label}" }
    for to in Set.of(List.filled_by(rng.below(4), _ => labels[rng.below(labels.size)])) {
      line.add(" {to}")
    }

    lines.push(line)
  }

  rng.shuffle(edit lines)
  with_server(() => {
    app = client_with_deal()
    var pool = Pool()
    for batch in positions_in(lines.join(", ")).chunks(1 + rng.below(3)) {
      expect upload_positions(app, batch).status() == 200
      for position in batch { pool[position.label] = position }
      expect stored_outlooks() == outlooks_by_search(pool)
    }
  })
}

// Each statement is one that a bug in the server might send.
test "the database refuses a verdict that the moves don't back, and a change to what's settled" {
  with_server(() => {
    _ = upload(client_with_deal(), "a b, b c, c!, d e, e, f g, g f x")
    before = stored_outlooks()
    expect column("select label from position order by id") == "a, b, c, d, e, f, g, x"
    expect_refused(
      "changed_outlook_is_backed_by_key",
      """
        update outlook set verdict = 'lost', steps = null, best_move = null where position_id >= 6
        """,
    )
    expect_refused(
      "changed_outlook_is_backed_by_key",
      """
        update outlook set verdict = 'winnable', steps = 1, best_move = 0 where position_id >= 6
        """,
    )
    expect_refused(
      "changed_outlook_is_backed_by_key",
      """
        update outlook set steps = 0, best_move = null where position_id = 2
        """,
    )
    expect_refused("new_outlook_is_backed_by_key", "insert into outlook values (8, 'lost')")
    expect_refused(
      "settled_verdict_is_final",
      """
        update outlook set verdict = 'unknown' where position_id = 3
        """,
    )
    expect_refused("outlook_is_never_removed", "delete from outlook where position_id = 5")
    expect_refused("position_is_explored_once", "update position set kind = 'win' where id = 5")
    expect_refused("move_is_never_changed", "update move set to_id = 8 where from_id = 4")
    expect_refused("move_is_never_removed", "delete from move where from_id = 2")

    expect stored_outlooks() == before
  })
}
