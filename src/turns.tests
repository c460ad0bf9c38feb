// What happens around a write that takes a long time. A statement takes none of a scene's time, so
// these tests hold a write up at a gate in the database.
import keys
import sql
import tasks
import server/db { Schema }
import server/scenarios { TestClient }
import server/test_db
import ./database
import ./main
import ./testing/scene { admin, column, insist_on_entry, join }

with scenarios
with Keys, keys.KeyChecks = scene.test_keys()

// Each row that's written passes through one gate. Those are for tasi's account, for a sentence
// that a phrase returns, and for any other. The table `passed` has a row for each that's saved.
type Gate = tasi | phrase | others

const gates: Sql = """
  create function pass_gate() returns trigger language plpgsql as $$
  declare
    gate text := case
      when to_jsonb(new) @> '\{"name": "tasi"}' then 'tasi'
      when to_jsonb(new) @> '\{"status": "returned", "reviewer_id": null}' then 'phrase'
      else 'others' end;
  begin
    perform pg_advisory_xact_lock_shared(hashtext(gate));
    insert into passed values (gate);
    return null;
  end $$;
  do $$
  declare
    name text;
  begin
    for name in
      select tablename from pg_tables where schemaname = 'public' and tablename !~ '^st_'
    loop
      execute format(
        'create trigger gate after insert or update or delete on %I '
          || 'for each row execute function pass_gate()',
        name);
    end loop;
  end $$;
  create table passed (gate text not null)
  """

fn with_gates(play: fn()) {
  test_db.run(main.main, database.Migrations.steps, inserts: [gates], play)
}

fn rows_saved() -> Int {
  test_db.rows("select * from passed where gate = 'others'").size
}

fn Gate.close_for(self, time: Duration) {
  var own = test_db.of_scene()
  own.idle_transaction_timeout = none
  with db.Pool = db.new_pool(), db.Db = own {
    db.transaction_no_retry(tx => {
      _ = tx.one<Text>("select pg_advisory_xact_lock(hashtext({@name}))")
      _ = tasks.sleep(time)
    })
  }
}

type Loss = token | role

// Takes it from tasi.
fn Loss.inflict(self) {
  match self {
    :token => expect scene.replace_token(admin(), "tasi").status() == 201
    :role => expect scene.set_role(admin(), "tasi", "learner").status() == 204
  }
}

fn Loss.refusal(self) -> Int {
  if self == :token { 401 } else { 403 }
}

fn has_phrase(client: TestClient) -> Bool {
  column(client.get("/entries"), "headword").has("ʻo le")
}

test "a slow phrase is saved before the admin who shuts its sender out is answered, or never" {
  with_gates(() => {
    (tasi, team, loss) = (join("tasi", "reviewer"), scene.team(), each(Loss.all))
    _ = team.approved("ʻO le.", [team.entry("ʻo", "it is"), team.entry("le", "the")])
    (_, status, was_recorded) = tasks.all(
      () => Gate.others.close_for(2s),
      () => {
        scenarios.wait(100ms)
        insist_on_entry(tasi, "ʻo le", "it is the").status()
      },
      () => {
        scenarios.wait(400ms)
        loss.inflict()
        has_phrase(team.volunteer)
      },
    )

    expect has_phrase(team.volunteer) == was_recorded
    expect status == if was_recorded { 201 } else { loss.refusal() }
    expect column(team.volunteer.get("/sentences"), "status")
      == [if was_recorded { "returned" } else { "approved" }]
  })
}

// ## Every write

table Write     | route: Str                    | role: Str {
  add_account   | "POST /accounts"              | "admin"
  set_role      | "PUT /accounts/:id/role"      | "admin"
  replace_token | "POST /accounts/:id/token"    | "admin"
  add_entry     | "POST /entries"               | "volunteer"
  correct       | "PUT /entries/:id/meaning"    | "reviewer"
  remove_entry  | "DELETE /entries/:id"         | "reviewer"
  choose        | "PUT /entries/:id/starter"    | "reviewer"
  drop_starter  | "DELETE /entries/:id/starter" | "reviewer"
  add_sentence  | "POST /sentences"             | "volunteer"
  revise        | "PUT /sentences/:id"          | "volunteer"
  remove        | "DELETE /sentences/:id"       | "volunteer"
  approve       | "POST /sentences/:id/approve" | "reviewer"
  send_back     | "POST /sentences/:id/return"  | "reviewer"
  ask           | "POST /questions"             | "learner"
  answer        | "POST /questions/:id/answer"  | "learner"
}

test "each route that writes is among the writes that are tried here" {
  with_gates(() => {
    routes = scenarios.served_routes().filter(route => route.0 != "GET")
    expect routes.map(((method, pattern)) => "{method} {pattern}").sorted()
      == Write.all.map(write => copy write.route).sorted()
  })
}

fn join_patiently(name: Str, role: Str) -> TestClient { join(name, role).with_timeout(10m) }

// Returns tasi, who may make the write, and the team.
fn Write.prepare(self) -> (TestClient, scene.Team) {
  tasi = join_patiently("tasi", @role)
  team = scene.Team {
    volunteer: join_patiently("vai", "volunteer"),
    reviewer: join_patiently("rosa", "reviewer"),
  }

  _ = join("lea", "learner")
  (yes, no) = (team.entry("ioe", "yes"), team.entry("leai", "no"))
  author = if @role == "volunteer" { tasi } else { team.volunteer }
  expect scene.post_sentence(author, "Ioe.", [yes]).status() == 201
  expect scene.choose(team.reviewer, no, "A little word.").status() == 200
  expect scene.ask(tasi, yes).status() == 201
  (tasi, team)
}

// Returns its status.
fn Write.send(self, by: TestClient) -> Int {
  reply = match self {
    :add_account => by.post("/accounts", `{"name":"sina","role":"admin"}`)
    :set_role => scene.set_role(by, "lea", "admin")
    :replace_token => scene.replace_token(by, "lea")
    :add_entry => scene.post_entry(by, "fale", "house")
    :correct => scene.correct(by, 1, "indeed")
    :remove_entry => by.delete("/entries/2")
    :choose => scene.choose(by, 1, "Another little word.")
    :drop_starter => by.delete("/entries/2/starter")
    :add_sentence => scene.post_sentence(by, "Ioe, ioe.", [1, 1])
    :revise => scene.revise(by, 1, "Ioe, ioe.", [1, 1])
    :remove => by.delete("/sentences/1")
    :approve => scene.approve(by, 1)
    :send_back => scene.send_back(by, 1)
    :ask => scene.ask(by, 1)
    :answer => by.post("/questions/1/answer", `{"choice":null}`)
  }

  reply.status()
}

// The two are under way together, whichever began first, and the admin's is let through first.
test "nothing is saved by someone once the admin has been told that they're shut out" {
  set_time_limit(5m)
  with_gates(() => {
    write = each(Write.all)
    loss = if write.role == "learner" { Loss.token } else { each(Loss.all) }
    is_admin_first = each(false, true)
    (tasi, _) = write.prepare()
    before = rows_saved()
    (_, _, status, when_told) = tasks.all(
      () => Gate.tasi.close_for(1s),
      () => Gate.others.close_for(2s),
      () => {
        scenarios.wait(if is_admin_first { 400ms } else { 100ms })
        write.send(tasi)
      },
      () => {
        scenarios.wait(250ms)
        loss.inflict()
        rows_saved()
      },
    )

    expect rows_saved() == when_told
    expect if when_told == before { status == loss.refusal() } else { status is 200..=204 }
  })
}

// With each statement slowed, the two overlap at every point.
test "a question that races a change to the dictionary is asked wholly before it or after" {
  set_time_limit(5m)
  with_gates(() => {
    (team, lea, is_removed) = (scene.team(), join("lea", "learner"), each(false, true))
    scenarios.set_peer("sql", :slow(10ms))
    for lead in -10..10 {
      (word, sense) = ("upu{lead + 10}", "sense{lead + 10}")
      id = team.entry(word, "first{lead + 10}")
      (asked, changed) = tasks.all(
        () => {
          scenarios.wait(200ms)
          scene.ask(lea, id)
        },
        () => {
          scenarios.wait(200ms + 10ms * lead)
          if is_removed {
            team.reviewer.delete("/entries/{id}")
          } else {
            scene.post_entry(team.volunteer, word, sense)
          }
        },
      )

      if is_removed {
        expect changed.status() == 204 and asked.status() is 201 | 404
      } else {
        expect not scene.choices(asked).has(sense)
        for each in [id, changed.int_at("id")] { _ = team.reviewer.delete("/entries/{each}") }
      }
    }
  })
}

// ## Beside a slow phrase

// Records "ʻo le", which one sentence splits. It has found that sentence when it's held up for five
// minutes, and `meanwhile` is then given the ids of its words.
fn during_phrase(team: scene.Team, meanwhile: concurrent fn([Int])) {
  words = [team.entry("ʻo", "it is"), team.entry("le", "the")]
  split = team.approved("ʻO le.", words)
  _ = tasks.all(
    () => Gate.phrase.close_for(5m),
    () => {
      scenarios.wait(100ms)
      expect insist_on_entry(team.reviewer, "ʻo le", "it is the").status() == 201
    },
    () => {
      scenarios.wait(200ms)
      meanwhile(words)
    },
  )

  expect team.volunteer.get("/sentences/{split}").text_at("status") == "returned"
}

test "a slow phrase and any other write are both saved" {
  set_time_limit(5m)
  with_gates(() => {
    write = each(Write.all)
    (tasi, team) = write.prepare()
    during_phrase(team, _ => { expect write.send(tasi) is 200..=204 })
  })
}

test "no write is refused when more wait for a phrase than there are connections" {
  set_time_limit(120s)
  with_gates(() => {
    (tasi, team) = Write.answer.prepare()
    during_phrase(team, _ => {
      statuses = tasks.map_index(32, i => if i < 30 {
        scene.post_sentence(team.volunteer, "Ioe.", [1], "No. {i}").status()
      } else {
        scenarios.wait(1s)
        if i == 30 { Write.answer.send(tasi) } else { scene.ask(tasi, 2).status() }
      })

      expect statuses == List.filled(30, 201) + [200, 201]
    })
  })
}

test "no sentence is left splitting a phrase that was being recorded as it was sent" {
  with_gates(() => {
    ((tasi, team), is_new) = (Write.revise.prepare(), each(true, false))
    during_phrase(team, words => {
      reply = if is_new {
        scene.post_sentence(tasi, "ʻO le!", words)
      } else {
        scene.revise(tasi, 1, "ʻO le!", words)
      }

      expect reply.status() < 300 or reply.text_at("code") == "split_phrase"
    })

    expect not column(tasi.get("/sentences?status=pending"), "text").has("ʻO le!")
  })
}

test "a write whose body is slow to arrive keeps nobody waiting" {
  with_gates(() => {
    write = each(Write.add_account, :add_sentence, :correct, :ask)
    (tasi, team) = write.prepare()
    _ = tasks.all(
      () => { expect write.send(tasi.with_slow_body(20s)) is 200..=204 },
      () => {
        scenarios.wait(1s)
        began = Clock.monotonic()
        expect scene.correct(team.reviewer, 2, "none").status() == 200
        expect Clock.monotonic() - began < 1s
      },
    )
  })
}

test "learners and readers don't wait for a phrase" {
  with_gates(() => {
    (tasi, team) = Write.answer.prepare()
    during_phrase(team, _ => {
      began = Clock.monotonic()
      scene.learn(tasi, 1)
      expect tasi.get("/lesson").status() == 200 and team.volunteer.get("/gaps").status() == 200
      expect admin().get("/accounts").status() == 200
      expect Clock.monotonic() - began < 1s
    })
  })
}
