import keys
import tasks
import server/scenarios
import ./scene { approve, column, post_entry, post_sentence, revise, with_server }

with scenarios
with Keys, keys.KeyChecks = scene.test_keys()

test "a new phrase returns the pending sentences that split it, and no others" {
  with_server(() => {
    team = scene.team()
    (house, meal) = (team.entry("fale", "house"), team.entry("ʻaiga", "meal"))
    id = team.pending("Fale ʻaiga.", [house, meal])
    _ = team.pending("Fale, ʻaiga.", [house, meal])
    _ = team.approved("Fale ʻaiga tele.", [house, team.entry("ʻaiga tele", "feast")])

    phrase = team.entry("fale ʻaiga", "restaurant")
    statuses = column(team.volunteer.get("/sentences"), "status")
    expect statuses == ["returned", "pending", "approved"]
    expect approve(team.reviewer, id).status() == 409
    expect revise(team.volunteer, id, "Fale ʻaiga.", [house, meal]).status() == 400
    expect revise(team.volunteer, id, "Fale ʻaiga.", [phrase]).text_at("status") == "pending"
  })
}

test "only a reviewer records a phrase that an approved sentence splits" {
  with_server(() => {
    team = scene.team()
    id = team.approved("Fale ʻaiga.", [team.entry("fale", "house"), team.entry("ʻaiga", "meal")])
    expect post_entry(team.volunteer, "fale ʻaiga", "restaurant").text_at("code")
      == "needs_reviewer"
    expect team.volunteer.get("/sentences/{id}").text_at("status") == "approved"

    phrase = post_entry(team.reviewer, "fale ʻaiga", "restaurant").int_at("id")
    expect team.volunteer.get("/sentences/{id}").text_at("status") == "returned"
    expect team.volunteer.get("/sentences/{id}").text_at("note").starts_with("Entry {phrase} ")
  })
}

test "a sentence that races a new phrase isn't left splitting it" {
  with_server(() => {
    team = scene.team()
    words = [team.entry("fale", "house"), team.entry("ʻaiga", "meal")]
    statuses = tasks.map_index(2, i => match i {
      0 => post_entry(team.reviewer, "fale ʻaiga", "restaurant").status()
      else => post_sentence(team.volunteer, "Fale ʻaiga.", words).status()
    })

    expect statuses[0] == 201
    expected: List<Text> = if statuses[1] == 201 { ["returned"] } else { [] }
    expect column(team.reviewer.get("/sentences"), "status") == expected
  })
}
