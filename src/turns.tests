// What happens around a write that takes a long time. A statement takes none of a scene's time, so
// these tests hold a write up at a gate in the database.
import keys
import sql
import tasks
import server/db { Schema }
import server/scenarios { TestClient }
import server/test_db
import ./database
import ./main
import ./scene { admin, column, insist_on_entry, join }

with scenarios
with Keys, keys.KeyChecks = scene.test_keys()

// A change to tasi's account passes through one gate, and any other write through the other.
type Gate = tasi | others

const gates: Sql = """
  create function pass_gate() returns trigger language plpgsql as $$
  declare
    gate text := case when to_jsonb(new) ->> 'name' = 'tasi' then 'tasi' else 'others' end;
  begin
    perform pg_advisory_xact_lock_shared(hashtext(gate));
    return null;
  end $$;
  do $$
  declare
    name text;
  begin
    for name in
      select tablename from pg_tables where schemaname = 'public' and tablename !~ '^st_'
    loop
      execute format(
        'create trigger gate after insert or update or delete on %I '
          || 'for each row execute function pass_gate()',
        name);
    end loop;
  end $$
  """

fn with_gates(play: fn()) {
  test_db.run(main.main, database.Migrations.steps, inserts: [gates], play)
}

fn Gate.close_for(self, time: Duration) {
  with db.Pool = db.new_pool(), db.Db = test_db.of_scene() {
    db.transaction_no_retry(tx => {
      _ = tx.one<Text>("select pg_advisory_xact_lock(hashtext({@name}))")
      _ = tasks.sleep(time)
    })
  }
}

type Loss = token | role

// Takes it from tasi, whose account is the first that a test adds.
fn Loss.inflict(self) {
  match self {
    :token => expect admin().post("/accounts/2/token", "").status() == 201
    :role => expect admin().put("/accounts/2/role", `{"role":"learner"}`).status() == 204
  }
}

fn Loss.refusal(self) -> Int {
  if self == :token { 401 } else { 403 }
}

fn has_phrase(client: TestClient) -> Bool {
  column(client.get("/entries"), "headword").has("ʻo le")
}

test "a slow phrase is saved before the admin who shuts its sender out is answered, or never" {
  with_gates(() => {
    (tasi, team, loss) = (join("tasi", "reviewer"), scene.team(), each(Loss.all))
    _ = team.approved("ʻO le.", [team.entry("ʻo", "it is"), team.entry("le", "the")])
    (_, status, was_recorded) = tasks.all(
      () => Gate.others.close_for(2s),
      () => {
        scenarios.wait(100ms)
        insist_on_entry(tasi, "ʻo le", "it is the").status()
      },
      () => {
        scenarios.wait(400ms)
        loss.inflict()
        has_phrase(team.volunteer)
      },
    )

    expect has_phrase(team.volunteer) == was_recorded
    expect status == if was_recorded { 201 } else { loss.refusal() }
    expect column(team.volunteer.get("/sentences"), "status")
      == [if was_recorded { "returned" } else { "approved" }]
  })
}
