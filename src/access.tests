import keys
import tasks
import server/scenarios { TestClient, anonymous }
import ./testing/courses { with_small_course }
import ./testing/scene { admin, join, with_server }

with scenarios
with Keys, keys.KeyChecks = scene.test_keys()

test "the health check needs no token, and a lesson does" {
  with_small_course(_ => {
    health = anonymous().get("/healthz")
    expect health.status() == 200 and health.body == "ok"
    expect anonymous().get("/lesson").status() == 401
  })
}

// Each route's name and status. The body suits no route and the id no row, so nothing is changed,
// and a caller who is let in gets further than a 401 or a 403.
fn try_every_route(client: TestClient) -> List<(Text, Int)> {
  routes = scenarios.served_routes()
  tasks.map_index(routes.size, i => {
    (method, pattern) = routes[i]
    ("{method} {pattern}", client.call(method, pattern.replace(":id", "999"), "\{}").status())
  })
}

type Loss = token | role

// This finds each route by itself, including any that's added later.
test "a request that's on its way when access is lost fares as one that's sent afterward" {
  set_time_limit(120s)
  with_server(() => {
    (role, loss) = (each(Role.all), each(Loss.all))
    client = join("tasi", role.name)
    statuses = tasks.map_index(2, i => {
      if i == 0 { return try_every_route(client.with_slow_body(1s)) }

      scenarios.wait(500ms)
      match loss {
        :token => expect scene.replace_token(admin(), "tasi").status() == 201
        :role => expect scene.set_role(admin(), "tasi", "learner").status() == 204
      }

      try_every_route(client)
    })

    expect not statuses[0].is_empty()
    for i, (route, afterward) in statuses[1] {
      // The library keeps others from the admin's routes on their headers, before anything is lost.
      is_refused_early = role != :admin and route.contains("/accounts")
      expect statuses[0][i] == (route, if is_refused_early { 403 } else { afterward })
    }
  })
}
