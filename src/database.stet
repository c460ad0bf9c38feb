// The tables, and the rules that the database keeps whichever route writes to them.
import server/db
import server/db_rules

pub type Migrations {}

// At startup the server runs any of these that it hasn't run before. To change a table, add a step
// at the end, and never edit one that has run.
pub Migrations is db.Schema {
  steps = [
    db.app_id("94c1d0a3b00b9562"),
    db.step(
      "create_account",
      """
        create table account (
          id bigserial primary key,
          name text not null unique,
          role text not null check (role in ('learner', 'volunteer', 'reviewer', 'admin')),
          token_hash bytea unique);
        insert into account (name, role) values ('admin', 'admin')
        """,
    ),
    db.step(
      "create_entry",
      """
        create table entry (
          id bigserial primary key,
          headword text not null,
          spelling text not null,
          first_word text not null generated always as (split_part(spelling, ' ', 1)) stored,
          meaning text not null,
          unique (spelling, meaning));
        create index entry_by_first_word on entry (first_word)
        """,
    ),
    db_rules.on_update(
      "headword_is_final",
      "entry",
      "new.headword = old.headword and new.spelling = old.spelling",
    ),
  ]
}
