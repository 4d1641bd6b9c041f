// The tables, and the rules that the database itself keeps.
import server/db

pub type Migrations {}

// At startup the server runs any of these that it hasn't run before. To change a table, add a step
// at the end, and never edit one that has run.
pub Migrations is db.Schema {
  steps = [
    // Another app has another id, so neither starts on the other's database.
    db.app_id("a960e881766de3c3"),
    db.step(
      "create_client",
      """
        create table client (
          id bigserial primary key,
          name text not null unique,
          token_hash bytea not null unique)
        """,
    ),
    db.step(
      "create_deal",
      """
        create table deal (
          id bigserial primary key,
          name text not null unique,
          start text not null)
        """,
    ),
  ]
}
