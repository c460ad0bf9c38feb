// For tests that put rows in the database themselves, where no route would.
import sql
import server/db { Schema }
import server/test_db
import ../database
import ../main

// Stores a pending sentence by the first admin. Each link shows all of its words.
const store_sentence: Sql = """
  create function store_sentence(
    wording text, key text, english text, entry_ids bigint[], at_revision bigint default 1)
  returns void language sql as $$
    with added as (
      insert into sentence (author_id, text, spelling, translation, revision)
      select id, wording, key, english, at_revision from account where name = 'admin' returning id)
    insert into link
    select added.id, number - 1, entry_id, rtrim(wording, '.!'), 'everyday'
    from added, unnest(entry_ids) with ordinality as chosen (entry_id, number)
  $$
  """

// How many migrations had run.
pub table Version | steps: Size {
  first           | 11  // Up to `create_question`.
  latest          | database.Migrations.steps.size
}

// Starts the server on a database of that version, once `inserts` have filled it. They and the
// scene may call `store_sentence`.
pub fn with_stored(version: Version, inserts: [Sql], play: fn()) {
  steps = database.Migrations.steps.first_items(version.steps)
  test_db.run(main.main, steps, inserts: [store_sentence] + inserts, play)
}
