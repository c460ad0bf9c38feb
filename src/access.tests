import keys
import tasks
import server/scenarios { TestClient, anonymous }
import ./testing/courses { with_small_course }
import ./testing/gates { Gate, rows_saved, with_gates }
import ./testing/scene { admin, column, insist_on_entry, join, with_server }
import ./testing/writes { Write }

with scenarios
with Keys, keys.KeyChecks = scene.test_keys()

test "the health check needs no token, and a lesson does" {
  with_small_course(_ => {
    health = anonymous().get("/healthz")
    expect health.status() == 200 and health.body == "ok"
    expect anonymous().get("/lesson").status() == 401
  })
}

// ## Losing access

type Loss = token | role

// Takes it from tasi.
fn Loss.inflict(self) {
  match self {
    :token => expect scene.replace_token(admin(), "tasi").status() == 201
    :role => expect scene.set_role(admin(), "tasi", "learner").status() == 204
  }
}

fn Loss.refusal(self) -> Int {
  if self == :token { 401 } else { 403 }
}

test "a new token ends the last one" {
  with_server(() => {
    tasi = join("tasi", "admin")
    expect tasi.get("/accounts").status() == 200

    renewed = scene.rejoin("tasi")
    expect tasi.get("/accounts").status() == 401
    expect renewed.get("/accounts").status() == 200
  })
}

test "an admin who is shut out can't finish a request that would let them back in" {
  with_server(() => {
    slow = join("tasi", "admin").with_slow_body(1s)
    statuses = tasks.map_index(2, i => if i == 0 {
      slow.post("/accounts", `{"name":"tasi again","role":"admin"}`).status()
    } else {
      scenarios.wait(500ms)
      scene.replace_token(admin(), "tasi").status()
    })

    expect statuses == [401, 201]
    expect column(admin().get("/accounts"), "name") == ["tasi"]
  })
}

// Each route's name and status. The body suits no route and the id no row, so nothing is changed,
// and a caller who is let in gets further than a 401 or a 403.
fn try_every_route(client: TestClient) -> List<(Text, Int)> {
  routes = scenarios.served_routes()
  tasks.map_index(routes.size, i => {
    (method, pattern) = routes[i]
    ("{method} {pattern}", client.call(method, pattern.replace(":id", "999"), "\{}").status())
  })
}

// This finds each route by itself, including any that's added later.
test "a request that's on its way when access is lost fares as one that's sent afterward" {
  set_time_limit(120s)
  with_server(() => {
    (role, loss) = (each(Role.all), each(Loss.all))
    client = join("tasi", role.name)
    statuses = tasks.map_index(2, i => {
      if i == 0 { return try_every_route(client.with_slow_body(1s)) }

      scenarios.wait(500ms)
      loss.inflict()
      try_every_route(client)
    })

    expect not statuses[0].is_empty()
    for i, (route, afterward) in statuses[1] {
      // The library keeps others from the admin's routes on their headers, before anything is lost.
      is_refused_early = role != :admin and route.contains("/accounts")
      expect statuses[0][i] == (route, if is_refused_early { 403 } else { afterward })
    }
  })
}

fn has_phrase(client: TestClient) -> Bool {
  column(client.get("/entries"), "headword").has("ʻo le")
}

test "a slow phrase is saved before the admin who shuts its sender out is answered, or never" {
  with_gates(() => {
    (tasi, team, loss) = (join("tasi", "reviewer"), scene.team(), each(Loss.all))
    _ = team.approved("ʻO le.", [team.entry("ʻo", "it is"), team.entry("le", "the")])
    (_, status, was_recorded) = tasks.all(
      () => Gate.others.close_for(2s),
      () => {
        scenarios.wait(100ms)
        insist_on_entry(tasi, "ʻo le", "it is the").status()
      },
      () => {
        scenarios.wait(400ms)
        loss.inflict()
        has_phrase(team.volunteer)
      },
    )

    expect has_phrase(team.volunteer) == was_recorded
    expect status == if was_recorded { 201 } else { loss.refusal() }
    expect column(team.volunteer.get("/sentences"), "status")
      == [if was_recorded { "returned" } else { "approved" }]
  })
}

// The two are under way together, whichever began first, and the admin's is let through first.
test "nothing is saved by someone once the admin has been told that they're shut out" {
  set_time_limit(5m)
  with_gates(() => {
    write = each(Write.all)
    loss = if write.role == "learner" { Loss.token } else { each(Loss.all) }
    is_admin_first = each(false, true)
    (tasi, _) = write.prepare()
    before = rows_saved()
    (_, _, status, when_told) = tasks.all(
      () => Gate.tasi.close_for(1s),
      () => Gate.others.close_for(2s),
      () => {
        scenarios.wait(if is_admin_first { 400ms } else { 100ms })
        write.send(tasi)
      },
      () => {
        scenarios.wait(250ms)
        loss.inflict()
        rows_saved()
      },
    )

    expect rows_saved() == when_told
    expect if when_told == before { status == loss.refusal() } else { status is 200..=204 }
  })
}
