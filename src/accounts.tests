import keys
import tasks
import server/scenarios { anonymous }
import ./testing/scene { admin, join, with_server }

with scenarios
with Keys, keys.KeyChecks = scene.test_keys()

test "only an admin adds accounts, and each name once" {
  with_server(() => {
    body = `{"name":"sina","role":"reviewer"}`
    expect anonymous().post("/accounts", body).status() == 401
    for role in ["learner", "volunteer", "reviewer"] {
      expect join(role, role).post("/accounts", body).status() == 403
    }

    expect admin().post("/accounts", body).status() == 201
    expect admin().post("/accounts", body).text_at("code") == "name_taken"
  })
}

test "an admin changes a role, and a new token ends the last one" {
  with_server(() => {
    sina = join("sina", "learner")
    expect admin().get("/accounts").int_at("items.0.id") == scene.account_id("sina")
    expect scene.set_role(sina, "sina", "admin").status() == 403
    expect scene.set_role(admin(), "sina", "admin").status() == 204
    expect sina.get("/accounts").text_at("items.0.role") == "admin"

    renewed = scene.rejoin("sina")
    expect sina.get("/accounts").status() == 401
    expect renewed.get("/accounts").status() == 200
  })
}

test "the first admin can't be demoted or given a second token" {
  with_server(() => {
    expect scene.set_role(admin(), "admin", "learner").status() == 404
    expect scene.replace_token(admin(), "admin").status() == 404
  })
}

test "an admin who is shut out can't finish a request that would let them back in" {
  with_server(() => {
    slow = join("tasi", "admin").with_slow_body(1s)
    statuses = tasks.map_index(2, i => if i == 0 {
      slow.post("/accounts", `{"name":"tasi again","role":"admin"}`).status()
    } else {
      scenarios.wait(500ms)
      scene.replace_token(admin(), "tasi").status()
    })

    expect statuses == [401, 201]
    expect scene.column(admin().get("/accounts"), "name") == ["tasi"]
  })
}
