import keys
import tasks
import server/scenarios
import ./scene { admin, approve, column, join, revise, send_back, with_server }

with scenarios
with Keys, keys.KeyChecks = scene.test_keys()

test "only a reviewer approves or returns a sentence" {
  with_server(() => {
    team = scene.team()
    id = team.pending("Ioe.", [team.entry("ioe", "yes")])
    for other in [team.volunteer, join("lea", "learner"), admin()] {
      expect approve(other, id).status() == 403 and send_back(other, id).status() == 403
    }

    expect column(team.reviewer.get("/sentences?status=pending"), "text") == ["Ioe."]
    expect approve(team.reviewer, id, revision: 2).text_at("code") == "stale_revision"
    expect approve(team.reviewer, id).text_at("status") == "approved"
    expect team.reviewer.get("/sentences?status=pending").int_at("items.size") == 0
  })
}

test "a returned sentence has the reviewer's note, and can't be approved as it stands" {
  with_server(() => {
    team = scene.team()
    id = team.approved("Ioe.", [team.entry("ioe", "yes")])
    expect send_back(team.reviewer, id).text_at("status") == "returned"
    expect team.volunteer.get("/sentences/{id}").text_at("note") == "Nobody says this."
    expect approve(team.reviewer, id).text_at("code") == "returned"
  })
}

test "if one reviewer approves as another objects, the objection stands" {
  with_server(() => {
    (team, other) = (scene.team(), join("tasi", "reviewer"))
    id = team.pending("Ioe.", [team.entry("ioe", "yes")])
    _ = tasks.map_index(2, i => if i == 0 {
      send_back(other, id)
    } else {
      approve(team.reviewer, id)
    })

    expect team.volunteer.get("/sentences/{id}").text_at("status") == "returned"
  })
}

test "a revised sentence needs a new approval, of the new revision" {
  with_server(() => {
    team = scene.team()
    (yes, no) = (team.entry("ioe", "yes"), team.entry("leai", "no"))
    id = team.approved("Ioe.", [yes])
    revised = revise(team.volunteer, id, "Leai.", [no])
    expect revised.text_at("status") == "pending" and revised.int_at("links.0.entry_id") == no
    expect approve(team.reviewer, id, revision: 1).status() == 409

    expect send_back(team.reviewer, id, revision: 2).status() == 200
    expect not revise(team.volunteer, id, "Leai!", [no], revision: 2).contains("Nobody says")
    expect approve(team.reviewer, id, revision: 3).text_at("status") == "approved"
  })
}

test "an approval that races a revision doesn't cover the new words" {
  with_server(() => {
    team = scene.team()
    (yes, no) = (team.entry("ioe", "yes"), team.entry("leai", "no"))
    id = team.pending("Ioe.", [yes])
    _ = tasks.map_index(2, i => {
      if i == 0 { revise(team.volunteer, id, "Leai.", [no]) } else { approve(team.reviewer, id) }
    })

    found = team.volunteer.get("/sentences/{id}")
    expect found.text_at("text") == "Leai." and found.text_at("status") == "pending"
  })
}
