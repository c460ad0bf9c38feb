// A statement takes none of a scene's time. So to make a write slow, a test holds it up at a gate
// in the database.
import sql
import tasks
import server/db { Schema }
import server/test_db
import ../database
import ../main

// Each row that's written passes through one gate. Those are for tasi's account, for a sentence
// that a phrase returns, and for any other. The table `passed` has a row for each that's saved.
// A sentence that's approved first passes through `approval` too.
pub type Gate = tasi | phrase | others | approval

const gates: Sql = """
  create function pass_gate() returns trigger language plpgsql as $$
  declare
    gate text := case
      when to_jsonb(new) @> '\{"name": "tasi"}' then 'tasi'
      when to_jsonb(new) @> '\{"status": "returned", "reviewer_id": null}' then 'phrase'
      else 'others' end;
  begin
    if to_jsonb(new) @> '\{"status": "approved"}' then
      perform pg_advisory_xact_lock_shared(hashtext('approval'));
    end if;
    perform pg_advisory_xact_lock_shared(hashtext(gate));
    insert into passed values (gate);
    return null;
  end $$;
  do $$
  declare
    name text;
  begin
    for name in
      select tablename from pg_tables where schemaname = 'public' and tablename !~ '^st_'
    loop
      execute format(
        'create trigger gate after insert or update or delete on %I '
          || 'for each row execute function pass_gate()',
        name);
    end loop;
  end $$;
  create table passed (gate text not null)
  """

pub fn with_gates(play: fn()) {
  test_db.run(main.main, database.Migrations.steps, inserts: [gates], play)
}

pub fn rows_saved() -> Int {
  test_db.rows("select * from passed where gate = 'others'").size
}

pub fn Gate.close_for(self, time: Duration) {
  var own = test_db.of_scene()
  own.idle_transaction_timeout = none
  with db.Pool = db.new_pool(), db.Db = own {
    db.transaction_no_retry(tx => {
      _ = tx.one<Text>("select pg_advisory_xact_lock(hashtext({@name}))")
      _ = tasks.sleep(time)
    })
  }
}
