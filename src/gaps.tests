import keys
import server/scenarios
import ./testing/courses { with_small_course }
import ./testing/scene { approve, column, join, learn, send_back, with_server }

with scenarios
with Keys, keys.KeyChecks = scene.test_keys()

test "volunteers see what a beginner can't reach, and close the gap" {
  with_server(() => {
    team = scene.team()
    (come, _) = (team.entry("sau", "come"), team.entry("moana", "ocean"))
    (le, girl) = (team.entry("le", "the"), team.entry("teine", "girl"))
    _ = team.approved("Sau!", [come])
    stuck = team.approved("Sau le teine.", [come, le, girl])

    before = team.volunteer.get("/gaps")
    expect column(before, "entry.headword") == ["le", "teine", "moana"]
    expect column(before, "need") == ["sentence", "sentence", "sentence"]
    expect before.int_at("items.0.opens") == 1 and before.int_at("items.0.nearest.id") == stuck
    expect before.int_at("items.0.nearest.blockers.size") == 1
    expect before.text_at("items.0.nearest.blockers.0.headword") == "teine"
    expect not before.json_at("items.2").contains("nearest")
    expect column(team.volunteer.get("/reachable"), "headword") == ["sau"]

    bridge = team.pending("Teine, sau!", [girl, come])
    waiting = team.volunteer.get("/gaps")
    expect column(waiting, "need") == ["other_reviews", "review", "sentence"]
    expect waiting.int_at("items.1.nearest.id") == bridge

    _ = approve(team.reviewer, bridge)
    expect column(team.volunteer.get("/gaps"), "entry.headword") == ["moana"]
    expect column(team.volunteer.get("/reachable"), "headword") == ["sau", "le", "teine"]

    _ = send_back(team.reviewer, bridge)
    expect team.volunteer.get("/gaps").body == before.body
  })
}

test "an entry that a learner knew already is still a gap for the next" {
  with_server(() => {
    (team, lea) = (scene.team(), join("lea", "learner"))
    learn(lea, team.entry("ioe", "yes"))
    expect team.volunteer.get("/gaps").int_at("total") == 1
    expect lea.get("/gaps").status() == 403 and lea.get("/reachable").status() == 403
  })
}

test "the list comes a page at a time" {
  with_server(() => {
    team = scene.team()
    expect team.volunteer.get("/gaps").body == `{"total":0,"items":[]}`
    for word in ["tasi", "lua", "tolu"] { _ = team.entry(word, "a number") }

    page = team.volunteer.get("/gaps?offset=1&limit=1")
    expect column(page, "entry.headword") == ["lua"] and page.int_at("total") == 3
    expect team.volunteer.get("/gaps?offset=9").int_at("items.size") == 0
    expect team.volunteer.get("/gaps?offset=-1").status() == 400
  })
}

test "the reachable entries come a page at a time, of 1 to 100 as in the dictionary" {
  with_small_course(team => {
    for (query, ids) in [("", "1 4"), ("?offset=1&limit=1", "4"), ("?offset=2", "")] {
      page = team.volunteer.get("/reachable{query}")
      expect page.int_at("total") == 2 and column(page, "id").join(" ") == ids
    }

    path = "{each("/reachable", "/entries")}?limit={each(0, 101)}"
    scene.expect_bad_field(team.volunteer.get(path), "limit")
  })
}

test "nobody is asked for a sentence when approving those that wait would do" {
  with_server(() => {
    team = scene.team()
    (come, here) = (team.entry("sau", "come"), team.entry("iinei", "here"))
    _ = team.entry("moana", "ocean")
    waiting = [team.pending("Sau!", [come]), team.pending("Sau iinei.", [come, here])]
    before = team.volunteer.get("/gaps")
    expect column(before, "entry.headword") == ["sau", "iinei", "moana"]
    expect column(before, "need") == ["review", "other_reviews", "sentence"]

    for id in waiting { _ = approve(team.reviewer, id) }
    expect column(team.volunteer.get("/gaps"), "entry.headword") == ["moana"]
  })
}
