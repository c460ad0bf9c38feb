import keys
import server/scenarios { anonymous }
import ./scene { join, admin, with_server }

with scenarios
with Keys, keys.KeyChecks = scene.test_keys()

test "only an admin adds accounts, and each name once" {
  with_server(() => {
    body = `{"name":"sina","role":"reviewer"}`
    expect anonymous().post("/accounts", body).status() == 401
    for role in ["learner", "volunteer", "reviewer"] {
      expect join(role, role).post("/accounts", body).status() == 403
    }

    expect admin().post("/accounts", body).status() == 201
    expect admin().post("/accounts", body).text_at("code") == "name_taken"
  })
}
