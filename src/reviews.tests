import json
import keys
import tasks
import server/scenarios { kill, start }
import ./testing/scene { admin, approve, column, join, revise, send_back, with_server }

with scenarios
with Keys, keys.KeyChecks = scene.test_keys()

test "only a reviewer approves or returns a sentence" {
  with_server(() => {
    team = scene.team()
    id = team.pending("Ioe.", [team.entry("ioe", "yes")])
    for other in [team.volunteer, join("lea", "learner"), admin()] {
      expect approve(other, id).status() == 403 and send_back(other, id).status() == 403
    }

    expect column(team.reviewer.get("/sentences?status=pending"), "text") == ["Ioe."]
    expect approve(team.reviewer, id, revision: 2).text_at("code") == "stale_revision"
    expect approve(team.reviewer, id).text_at("status") == "approved"
    expect team.reviewer.get("/sentences?status=pending").int_at("items.size") == 0
  })
}

test "a returned sentence has the reviewer's note, and can't be approved as it stands" {
  with_server(() => {
    team = scene.team()
    id = team.approved("Ioe.", [team.entry("ioe", "yes")])
    expect send_back(team.reviewer, id).text_at("status") == "returned"
    expect team.volunteer.get("/sentences/{id}").text_at("note") == "Nobody says this."
    expect approve(team.reviewer, id).text_at("code") == "returned"
  })
}

test "if one reviewer approves as another objects, the objection stands" {
  with_server(() => {
    (team, other) = (scene.team(), join("tasi", "reviewer"))
    id = team.pending("Ioe.", [team.entry("ioe", "yes")])
    _ = tasks.map_index(2, i => if i == 0 {
      send_back(other, id)
    } else {
      approve(team.reviewer, id)
    })

    expect team.volunteer.get("/sentences/{id}").text_at("status") == "returned"
  })
}

test "a revised sentence needs a new approval, of the new revision" {
  with_server(() => {
    team = scene.team()
    (yes, no) = (team.entry("ioe", "yes"), team.entry("leai", "no"))
    id = team.approved("Ioe.", [yes])
    revised = revise(team.volunteer, id, "Leai.", [no])
    expect revised.text_at("status") == "pending" and revised.int_at("links.0.entry_id") == no
    expect approve(team.reviewer, id, revision: 1).status() == 409

    expect send_back(team.reviewer, id, revision: 2).status() == 200
    again = revise(team.volunteer, id, "Leai!", [no], revision: 2)
    expect not again.body.replace(again.json_at("objections"), "").contains("Nobody says")
    expect approve(team.reviewer, id, revision: 3).text_at("status") == "approved"
  })
}

test "an approval that races a revision doesn't cover the new words" {
  with_server(() => {
    team = scene.team()
    (yes, no) = (team.entry("ioe", "yes"), team.entry("leai", "no"))
    id = team.pending("Ioe.", [yes])
    _ = tasks.map_index(2, i => {
      if i == 0 { revise(team.volunteer, id, "Leai.", [no]) } else { approve(team.reviewer, id) }
    })

    found = team.volunteer.get("/sentences/{id}")
    expect found.text_at("text") == "Leai." and found.text_at("status") == "pending"
  })
}

// One to the first revision, as a reply has it.
fn objection(reviewer: Str, note: Str) -> Text {
  id = scene.account_id(reviewer)
  json.object().put("revision", 1).put("reviewer_id", id).put("note", note).finish()
}

test "objections outlast revision, approval and a restart, and learners see none" {
  with_server(() => {
    (team, other, lea) = (scene.team(), join("tasi", "reviewer"), join("lea", "learner"))
    sau = team.entry("sau", "come")
    sent = scene.post_sentence(team.volunteer, "Sau, sau!", [sau, sau])
    id = sent.int_at("id")
    expect sent.json_at("objections") == "[]"

    for _ in 0..2 {
      expect send_back(team.reviewer, id, note: "Rude to a chief").int_at("objections.size") == 1
    }

    both = "[{objection("rosa", "Rude to a chief")},{objection("tasi", "Drop the comma")}]"
    returned = send_back(other, id, note: "Drop the comma")
    expect returned.json_at("objections") == both and returned.text_at("note") == "Drop the comma"
    expect revise(team.volunteer, id, "Sau, sau!", [sau, sau]).json_at("objections") == both

    approved = approve(other, id, revision: 2)
    expect approved.text_at("status") == "approved" and approved.json_at("objections") == both
    expect not approved.body.replace(both, "").contains("note")

    kill()
    start([])
    expect team.volunteer.get("/sentences/{id}").body == approved.body
    expect team.volunteer.get("/sentences").json_at("items.0") == approved.body

    lesson = lea.get("/lesson")
    scene.learn(lea, sau)
    for shown in [lesson, lea.get("/reading")] {
      expect shown.contains("Sau, sau!")
      expect not ["objections", "Rude", "Drop"].any(part => shown.contains(part))
    }

    expect team.volunteer.delete("/sentences/{id}").status() == 204
  })
}

test "objections that are sent at once are each kept once" {
  with_server(() => {
    (team, other) = (scene.team(), join("tasi", "reviewer"))
    id = team.pending("Ioe.", [team.entry("ioe", "yes")])
    statuses = tasks.map_index(4, i => match i {
      0 => send_back(other, id, note: "Rude").status()
      1 => send_back(team.reviewer, id, note: "Odd").status()
      else => send_back(team.reviewer, id, note: "Rude").status()
    })

    expect statuses == [200, 200, 200, 200]
    expect column(other.get("/sentences/{id}"), "note", "objections").sorted()
      == ["Odd", "Rude", "Rude"]
  })
}
