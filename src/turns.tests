// What happens around a write that takes a long time. A statement takes none of a scene's time, so
// these tests hold a write up at a gate in the database.
import keys
import sql
import tasks
import server/db { Schema }
import server/scenarios { TestClient }
import server/test_db
import ./database
import ./main
import ./scene { admin, column, insist_on_entry, join }

with scenarios
with Keys, keys.KeyChecks = scene.test_keys()

// A change to tasi's account passes through one gate, and any other write through the other. The
// table `passed` has a row for each time, once that's saved.
type Gate = tasi | others

const gates: Sql = """
  create function pass_gate() returns trigger language plpgsql as $$
  declare
    gate text := case when to_jsonb(new) ->> 'name' = 'tasi' then 'tasi' else 'others' end;
  begin
    perform pg_advisory_xact_lock_shared(hashtext(gate));
    insert into passed values (gate);
    return null;
  end $$;
  do $$
  declare
    name text;
  begin
    for name in
      select tablename from pg_tables where schemaname = 'public' and tablename !~ '^st_'
    loop
      execute format(
        'create trigger gate after insert or update or delete on %I '
          || 'for each row execute function pass_gate()',
        name);
    end loop;
  end $$;
  create table passed (gate text not null)
  """

fn with_gates(play: fn()) {
  test_db.run(main.main, database.Migrations.steps, inserts: [gates], play)
}

fn rows_saved() -> Int {
  test_db.rows("select * from passed where gate = 'others'").size
}

fn Gate.close_for(self, time: Duration) {
  with db.Pool = db.new_pool(), db.Db = test_db.of_scene() {
    db.transaction_no_retry(tx => {
      _ = tx.one<Text>("select pg_advisory_xact_lock(hashtext({@name}))")
      _ = tasks.sleep(time)
    })
  }
}

type Loss = token | role

// Takes it from tasi, whose account is the first that a test adds.
fn Loss.inflict(self) {
  match self {
    :token => expect admin().post("/accounts/2/token", "").status() == 201
    :role => expect admin().put("/accounts/2/role", `{"role":"learner"}`).status() == 204
  }
}

fn Loss.refusal(self) -> Int {
  if self == :token { 401 } else { 403 }
}

fn has_phrase(client: TestClient) -> Bool {
  column(client.get("/entries"), "headword").has("ʻo le")
}

test "a slow phrase is saved before the admin who shuts its sender out is answered, or never" {
  with_gates(() => {
    (tasi, team, loss) = (join("tasi", "reviewer"), scene.team(), each(Loss.all))
    _ = team.approved("ʻO le.", [team.entry("ʻo", "it is"), team.entry("le", "the")])
    (_, status, was_recorded) = tasks.all(
      () => Gate.others.close_for(2s),
      () => {
        scenarios.wait(100ms)
        insist_on_entry(tasi, "ʻo le", "it is the").status()
      },
      () => {
        scenarios.wait(400ms)
        loss.inflict()
        has_phrase(team.volunteer)
      },
    )

    expect has_phrase(team.volunteer) == was_recorded
    expect status == if was_recorded { 201 } else { loss.refusal() }
    expect column(team.volunteer.get("/sentences"), "status")
      == [if was_recorded { "returned" } else { "approved" }]
  })
}

// ## Every write

table Write     | route: Str                    | role: Str {
  add_account   | "POST /accounts"              | "admin"
  set_role      | "PUT /accounts/:id/role"      | "admin"
  replace_token | "POST /accounts/:id/token"    | "admin"
  add_entry     | "POST /entries"               | "volunteer"
  correct       | "PUT /entries/:id/meaning"    | "reviewer"
  remove_entry  | "DELETE /entries/:id"         | "reviewer"
  choose        | "PUT /entries/:id/starter"    | "reviewer"
  drop_starter  | "DELETE /entries/:id/starter" | "reviewer"
  add_sentence  | "POST /sentences"             | "volunteer"
  revise        | "PUT /sentences/:id"          | "volunteer"
  remove        | "DELETE /sentences/:id"       | "volunteer"
  approve       | "POST /sentences/:id/approve" | "reviewer"
  send_back     | "POST /sentences/:id/return"  | "reviewer"
  ask           | "POST /questions"             | "learner"
  answer        | "POST /questions/:id/answer"  | "learner"
}

test "each route that writes is among the writes that are tried here" {
  with_gates(() => {
    routes = scenarios.served_routes().filter(route => route.0 != "GET")
    expect routes.map(((method, pattern)) => "{method} {pattern}").sorted()
      == Write.all.map(write => copy write.route).sorted()
  })
}

// Returns tasi, who may make the write, and the team.
fn Write.prepare(self) -> (TestClient, scene.Team) {
  (tasi, team) = (join("tasi", @role), scene.team())
  _ = join("lea", "learner")
  (yes, no) = (team.entry("ioe", "yes"), team.entry("leai", "no"))
  author = if @role == "volunteer" { tasi } else { team.volunteer }
  expect scene.post_sentence(author, "Ioe.", [yes]).status() == 201
  expect scene.choose(team.reviewer, no, "A little word.").status() == 200
  expect scene.ask(tasi, yes).status() == 201
  (tasi, team)
}

// Returns its status.
fn Write.send(self, by: TestClient) -> Int {
  reply = match self {
    :add_account => by.post("/accounts", `{"name":"sina","role":"admin"}`)
    :set_role => by.put("/accounts/5/role", `{"role":"admin"}`)
    :replace_token => by.post("/accounts/5/token", "")
    :add_entry => scene.post_entry(by, "fale", "house")
    :correct => scene.correct(by, 1, "indeed")
    :remove_entry => by.delete("/entries/2")
    :choose => scene.choose(by, 1, "Another little word.")
    :drop_starter => by.delete("/entries/2/starter")
    :add_sentence => scene.post_sentence(by, "Ioe, ioe.", [1, 1])
    :revise => scene.revise(by, 1, "Ioe, ioe.", [1, 1])
    :remove => by.delete("/sentences/1")
    :approve => scene.approve(by, 1)
    :send_back => scene.send_back(by, 1)
    :ask => scene.ask(by, 1)
    :answer => by.post("/questions/1/answer", `{"choice":null}`)
  }

  reply.status()
}

// The two are under way together, whichever began first, and the admin's is let through first.
test "nothing is saved by someone once the admin has been told that they're shut out" {
  set_time_limit(5m)
  with_gates(() => {
    write = each(Write.all)
    loss = if write.role == "learner" { Loss.token } else { each(Loss.all) }
    is_admin_first = each(false, true)
    (tasi, _) = write.prepare()
    before = rows_saved()
    (_, _, status, when_told) = tasks.all(
      () => Gate.tasi.close_for(1s),
      () => Gate.others.close_for(2s),
      () => {
        scenarios.wait(if is_admin_first { 400ms } else { 100ms })
        write.send(tasi)
      },
      () => {
        scenarios.wait(250ms)
        loss.inflict()
        rows_saved()
      },
    )

    expect rows_saved() == when_told
    expect if when_told == before { status == loss.refusal() } else { status is 200..=204 }
  })
}
