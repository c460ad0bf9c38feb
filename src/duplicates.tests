// Which sentences block a new one, or a revision.
import json { Json }
import keys
import server/scenarios { Reply, TestClient }
import ./links { NewLink, Usage }
import ./scene { approve, join, send_back, with_server }

with scenarios
with Keys, keys.KeyChecks = scene.test_keys()

fn body(text: Str, translation: Str, linked: [NewLink]) -> json.Writer {
  json.object().put("text", text).put("translation", translation).put("links", linked)
}

// The id that a refusal names, which has to be its only number.
fn blocker(reply: Reply) -> Int {
  expect reply.status() == 409 and reply.text_at("code") == "duplicate"
  numbers = reply.text_at("error").words().filter_map(word => word.to_int())
  expect numbers.size == 1
  numbers[0]
}

fn greeting(translation: Str, usage: Usage) -> json.Writer {
  body("Tālofa!", translation, [NewLink { entry_id: 1, usage }])
}

fn greet(by: TestClient, translation: Str, usage: Usage) -> Reply {
  by.post("/sentences", greeting(translation, usage).finish())
}

fn revise_first(by: TestClient, translation: Str, usage: Usage) -> Reply {
  by.put("/sentences/1", greeting(translation, usage).put("revision", 1).finish())
}

test "another volunteer may send a returned sentence with its usage mended" {
  with_server(() => {
    (team, tasi) = (scene.team(), join("tasi", "volunteer"))
    _ = team.entry("tālofa", "hello")
    expect greet(team.volunteer, "Hello!", :everyday).int_at("id") == 1
    returned = send_back(team.reviewer, 1, note: "It's respectful.")
    expect tasi.get("/gaps").text_at("items.0.need") == "sentence"

    mended = greet(tasi, "Hello!", :respectful)
    expect mended.status() == 201 and mended.text_at("status") == "pending"
    expect mended.json_at("objections") == "[]"
    (id, gaps) = (mended.int_at("id"), tasi.get("/gaps"))
    expect gaps.text_at("items.0.need") == "review" and gaps.int_at("items.0.nearest.id") == id

    for usage in Usage.all {
      expect blocker(revise_first(team.volunteer, "Hello!", usage)) == id
    }

    expect tasi.get("/sentences/1").body == returned.body
    expect revise_first(team.volunteer, "Greetings!", :everyday).text_at("status") == "pending"

    expect blocker(greet(tasi, "hello!", :everyday)) == id
    expect approve(team.reviewer, id).status() == 200
    expect blocker(greet(tasi, "hello!", :everyday)) == id
  })
}

test "a returned sentence that's sent again unchanged is refused, and named" {
  with_server(() => {
    (team, tasi) = (scene.team(), join("tasi", "volunteer"))
    _ = team.entry("tālofa", "hello")
    expect send_back(team.reviewer, greet(team.volunteer, "Hello!", :everyday).int_at("id"))
        .status()
      == 200
    expect blocker(greet(tasi, "Hello!", :everyday)) == 1
  })
}
