import keys
import server/scenarios { TestClient }
import ./testing/scene {
  answer, approve, ask, column, join, learn, revise, send_back, taught, with_server,
}

with scenarios
with Keys, keys.KeyChecks = scene.test_keys()

test "a beginner is led through a course, one entry at a time" {
  with_server(() => {
    (team, lea) = (scene.team(), join("lea", "learner"))
    (yes, come) = (team.entry("ioe", "yes"), team.entry("sau", "come"))
    (please, here) = (team.entry("faʻamolemole", "please"), team.entry("iinei", "here"))
    _ = team.approved("Ioe.", [yes])
    _ = team.approved("Sau, sau!", [come, come])
    _ = team.approved("Sau!", [come])
    _ = team.approved("Sau iinei.", [come, here])
    _ = team.approved("Sau iinei, faʻamolemole.", [come, here, please])

    first = lea.get("/lesson")
    expect first.text_at("lesson.entry.headword") == "sau" and first.int_at("lesson.opens") == 3
    expect first.text_at("lesson.sentences.0.links.0.usage") == "everyday"
    expect taught(lea) == ["Sau!", "Sau, sau!"]
    expect lea.get("/reading").int_at("items.size") == 0

    learn(lea, come)
    expect column(lea.get("/reading"), "text") == ["Sau, sau!", "Sau!"]
    for (text, entry) in [
      ("Sau iinei.", here),
      ("Ioe.", yes),
      ("Sau iinei, faʻamolemole.", please),
    ] {
      expect taught(lea) == [text]
      learn(lea, entry)
    }

    expect taught(lea).is_empty() and lea.get("/reading").int_at("items.size") == 5
    expect taught(join("manu", "learner")) == ["Sau!", "Sau, sau!"]

    _ = answer(lea, ask(lea, here), "yes")
    expect taught(lea) == ["Sau iinei.", "Sau iinei, faʻamolemole."]
  })
}

test "a learner only sees a sentence while it's approved" {
  with_server(() => {
    (team, lea, manu) = (scene.team(), join("lea", "learner"), join("manu", "learner"))
    yes = team.entry("ioe", "yes")
    learn(manu, yes)
    id = team.pending("Ioe.", [yes])
    expect lea.get("/sentences").status() == 403 and lea.get("/sentences/{id}").status() == 403
    expect_shown(lea, manu, [])
    _ = approve(team.reviewer, id)
    expect_shown(lea, manu, ["Ioe."])
    _ = revise(team.volunteer, id, "Ioe!", [yes])
    expect_shown(lea, manu, [])
    _ = approve(team.reviewer, id, revision: 2)
    expect_shown(lea, manu, ["Ioe!"])
    _ = send_back(team.reviewer, id, revision: 2)
    expect_shown(lea, manu, [])
  })
}

fn expect_shown(beginner: TestClient, reader: TestClient, texts: List<Text>) {
  expect taught(beginner) == texts and column(reader.get("/reading"), "text") == texts
}

test "a phrase is one new entry, whether or not its words are known" {
  with_server(() => {
    (team, lea) = (scene.team(), join("lea", "learner"))
    words = [team.entry("fale", "house"), team.entry("ʻaiga", "meal")]
    _ = team.approved("Fale ʻaiga.", [team.entry("fale ʻaiga", "restaurant")])
    expect taught(lea) == ["Fale ʻaiga."]
    for word in words { learn(lea, word) }
    expect taught(lea) == ["Fale ʻaiga."]
  })
}

test "knowing a word isn't knowing one that differs by a mark" {
  with_server(() => {
    (team, lea) = (scene.team(), join("lea", "learner"))
    (le, child, father) =
      (team.entry("le", "the"), team.entry("tama", "child"), team.entry("tamā", "father"))
    _ = team.approved("Le tama.", [le, child])
    _ = team.approved("Le tamā.", [le, father])
    learn(lea, child)
    expect taught(lea) == ["Le tama."]
    learn(lea, le)
    expect taught(lea) == ["Le tamā."]
  })
}
