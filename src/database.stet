// The tables, and the rules that the database itself keeps. This comment says what's in force, so
// keep it true when you add a step. `Migrations` is the history of how it came to be.
//
// client (id, name, token_hash, generation)
//   A game that the operator trusts. Its `generation` goes up by one each time that the operator
//   ends its players' tokens.
//
// player (id, client_id, name, token_hash, generation)
//   One of a client's players. `generation` is what their client's was when their token was issued,
//   and the token works only while the two are equal.
//
// deal (id, name, start, explored_count, move_count)
//   `start` is a label. The counts are of its explored positions and their moves, for its quotas.
//
// position (id, deal_id, label, kind)
//   Each label that an upload has mentioned, once for each deal.
//   Rule: position_is_explored_once.
//
// move (from_id, number, name, to_id)
//   A position's moves are numbered from 0, in order of name. They're also found by the indexes
//   move_by_name and move_by_target.
//   Rules: move_comes_with_its_position, move_is_never_changed, move_is_never_removed.
//
// outlook (position_id, verdict, steps, best_move)
//   What's known of each explored position. `steps` is the fewest moves to a win, or failing that,
//   to an unexplored position, and is null if it's lost. `best_move` is the number of the first.
//   Rules: new_outlook_is_backed_by_key, changed_outlook_is_backed_by_key,
//   settled_verdict_is_final, outlook_is_never_removed.
//
// attempt (player_id, deal_id, number, state, moves, position_ids, revision)
//   `moves` has the names that were played, and `position_ids` has the start and then the position
//   after each. `revision` is the highest that it has accepted, or null if no save had one.
//   Rules: ended_attempt_is_final, revision_never_falls, attempt_is_never_removed.
import json { Json }
import sql { Row }
import server/db
import server/db_rules

// A position is unexplored while it's only known as where a move leads.
pub type Kind = unexplored | explored | win
pub Kind is Row

pub type Verdict = winnable | unknown | lost
pub Verdict is Json
pub Verdict is Row

// An attempt's. It's stuck at a position that has no legal moves.
pub type State = playing | won | stuck | gave_up
pub State is Json
pub State is Row

// What an outlook has to be backed by when it's written: a lost position by moves that all lead to
// lost ones, and a winnable one by a move that leads nearer to a win. It stays backed, since other
// rules below say that an explored position's moves are never added to, changed or removed, and
// that a settled verdict is final. `db_rules.always` could say that in one step, but it would check
// every position that leads to a changed one, which makes uploads several times slower.
//
// It looks each outlook up by key. Postgres might make a join by scanning every outlook, for each
// position that it checks.
const is_backed_by_key: Literal = """
  new.verdict = 'unknown'
  or (new.verdict = 'lost'
    and exists (select 1 from position p where p.id = new.position_id and p.kind = 'explored')
    and not exists (
      select 1 from move m where m.from_id = new.position_id and (
        select later.verdict = 'lost' from outlook later where later.position_id = m.to_id) is not true))
  or (new.verdict = 'winnable' and new.steps = 0
    and exists (select 1 from position p where p.id = new.position_id and p.kind = 'win'))
  or (new.verdict = 'winnable' and exists (
    select 1 from move m where m.from_id = new.position_id and m.number = new.best_move and (
      select later.verdict = 'winnable' and later.steps < new.steps
      from outlook later where later.position_id = m.to_id)))
  """

// ## History

pub type Migrations {}

// At startup the server runs any of these that it hasn't run before. To change a table, add a step
// at the end, and never edit one that has run.
pub Migrations is db.Schema {
  steps = [
    // Another app has another id, so neither starts on the other's database.
    db.app_id("a960e881766de3c3"),
    db.step(
      "create_client",
      """
        create table client (
          id bigserial primary key,
          name text not null unique,
          token_hash bytea not null unique)
        """,
    ),
    db.step(
      "create_deal",
      """
        create table deal (
          id bigserial primary key,
          name text not null unique,
          start text not null)
        """,
    ),
    db.step(
      "create_position_and_move",
      """
        create table position (
          id bigserial primary key,
          deal_id bigint not null references deal,
          label text collate "C" not null,
          kind text not null check (kind in ('unexplored', 'explored', 'win')),
          unique (deal_id, label));
        create table move (
          from_id bigint not null references position,
          number integer not null,
          name text not null,
          to_id bigint not null references position,
          primary key (from_id, number));
        create index move_by_target on move (to_id)
        """,
    ),
    db_rules.on_update("position_is_explored_once", "position", "old.kind = 'unexplored'"),
    db_rules.on_update("move_is_never_changed", "move", "false"),
    db_rules.on_delete("move_is_never_removed", "move", "false"),
    // A position has a row here once it's explored.
    db.step(
      "create_outlook",
      """
        create table outlook (
          position_id bigint primary key references position,
          verdict text not null check (verdict in ('winnable', 'unknown', 'lost')),
          steps integer check (steps >= 0),
          best_move integer,
          check ((steps is null) = (verdict = 'lost')),
          check ((best_move is not null) = (coalesce(steps, 0) > 0)))
        """,
    ),
    // These two are dropped below.
    db_rules.on_insert("new_outlook_is_backed", "outlook", dropped_backing_rule),
    db_rules.on_update("changed_outlook_is_backed", "outlook", dropped_backing_rule),
    db_rules.on_update(
      "settled_verdict_is_final",
      "outlook",
      """
        old.verdict = 'unknown'
        or (old.verdict = 'winnable' and new.verdict = 'winnable' and new.steps <= old.steps)
        """,
    ),
    db_rules.on_delete("outlook_is_never_removed", "outlook", "false"),
    db.step(
      "create_player",
      """
        create table player (
          id bigserial primary key,
          client_id bigint not null references client,
          name text not null,
          token_hash bytea not null unique,
          unique (client_id, name))
        """,
    ),
    db.step(
      "create_attempt",
      """
        create table attempt (
          player_id bigint not null references player,
          deal_id bigint not null references deal,
          number integer not null,
          state text not null check (state in ('playing', 'won', 'stuck', 'gave_up')),
          moves text[] not null,
          position_ids bigint[] not null,
          primary key (player_id, deal_id, number),
          check (cardinality(position_ids) = cardinality(moves) + 1))
        """,
    ),
    db.step(
      "count_deals_rows",
      """
        alter table deal
          add explored_count bigint not null default 0,
          add move_count bigint not null default 0
        """,
    ),
    db_rules.on_update("ended_attempt_is_final", "attempt", "old.state = 'playing'"),
    db_rules.on_delete("attempt_is_never_removed", "attempt", "false"),
    // A row's `xmin` is the transaction that last wrote it. An explored position's row is never
    // written again, so only the transaction that explored it can give it moves. A savepoint has an
    // id of its own, so don't save positions in one. db_rules can't ask which transaction it's in.
    db.step(
      "move_comes_with_its_position",
      """
        create function move_comes_with_its_position() returns trigger language plpgsql as $$
        begin
          if exists (
            select 1 from (select distinct from_id from added) m
            where (
              select p.kind <> 'unexplored' and p.xmin = pg_current_xact_id()::xid
              from position p where p.id = m.from_id) is not true)
          then
            raise check_violation using constraint = 'move_comes_with_its_position';
          end if;
          return null;
        end $$;
        create trigger move_comes_with_its_position after insert on move
          referencing new table as added
          for each statement execute function move_comes_with_its_position()
        """,
    ),
    // With two columns, Postgres might use the primary key instead, and go through all of a
    // position's moves to find one.
    db.step(
      "index_move_by_name",
      """
        create unique index concurrently if not exists move_by_name
          on move ((from_id::text || ' ' || name))
        """,
    ),
    db.step("add_attempt_revision", "alter table attempt add revision integer"),
    db_rules.on_update(
      "revision_never_falls",
      "attempt",
      "coalesce(new.revision, 0) >= coalesce(old.revision, 0)",
    ),
    db.step("add_client_generation", "alter table client add generation bigint not null default 0"),
    // An older build would let in the tokens that the operator has ended.
    db.step("add_player_generation", "alter table player add generation bigint not null default 0")
      .block_rollback(),
    // Postgres guesses how many moves a position has, or how many lead to it, from the deals that
    // it has sampled. After a small, loopy one, it would scan the whole table for each position.
    // This tells it to expect one move, which takes effect at its next sample.
    db.step(
      "expect_few_moves_per_position",
      """
        alter table move alter from_id set (n_distinct = -1), alter to_id set (n_distinct = -1);
        do $$ begin if exists (select 1 from move) then analyze move; end if; end $$
        """,
    ),
    // These take the place of the two that are then dropped.
    db_rules.on_insert("new_outlook_is_backed_by_key", "outlook", is_backed_by_key),
    db_rules.on_update("changed_outlook_is_backed_by_key", "outlook", is_backed_by_key),
    db_rules.drop("new_outlook_is_backed"),
    db_rules.drop("changed_outlook_is_backed"),
  ]
}

// This is no longer in force. It said the same as `is_backed_by_key`, but with a join. It's kept
// only because two steps that have run were made from it, so it mustn't be edited.
const dropped_backing_rule: Literal = """
  new.verdict = 'unknown'
  or (new.verdict = 'lost'
    and exists (select 1 from position p where p.id = new.position_id and p.kind = 'explored')
    and not exists (
      select 1 from move m where m.from_id = new.position_id and not exists (
        select 1 from outlook later where later.position_id = m.to_id and later.verdict = 'lost')))
  or (new.verdict = 'winnable' and new.steps = 0
    and exists (select 1 from position p where p.id = new.position_id and p.kind = 'win'))
  or (new.verdict = 'winnable' and exists (
    select 1 from move m join outlook later on later.position_id = m.to_id
    where m.from_id = new.position_id and m.number = new.best_move
      and later.verdict = 'winnable' and later.steps < new.steps))
  """
