import keys
import server/scenarios { anonymous }
import ./testing/scene { admin, join, with_server }

with scenarios
with Keys, keys.KeyChecks = scene.test_keys()

test "only an admin adds accounts, and each name once" {
  with_server(() => {
    body = `{"name":"sina","role":"reviewer"}`
    expect anonymous().post("/accounts", body).status() == 401
    for role in ["learner", "volunteer", "reviewer"] {
      expect join(role, role).post("/accounts", body).status() == 403
    }

    expect admin().post("/accounts", body).status() == 201
    expect admin().post("/accounts", body).text_at("code") == "name_taken"
  })
}

test "an admin changes a role" {
  with_server(() => {
    sina = join("sina", "learner")
    expect admin().get("/accounts").int_at("items.0.id") == scene.account_id("sina")
    expect scene.set_role(sina, "sina", "admin").status() == 403
    expect scene.set_role(admin(), "sina", "admin").status() == 204
    expect sina.get("/accounts").text_at("items.0.role") == "admin"
  })
}

test "the first admin can't be demoted or given a second token" {
  with_server(() => {
    expect scene.set_role(admin(), "admin", "learner").status() == 404
    expect scene.replace_token(admin(), "admin").status() == 404
  })
}
