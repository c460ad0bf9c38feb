import keys
import server/scenarios
import ./testing/courses { with_small_course }
import ./testing/scene {
  column, expect_bad_field, join, post_sentence, revise, sentence_body, with_server,
}

with scenarios
with Keys, keys.KeyChecks = scene.test_keys()

test "a sentence comes back as it was typed, with each link's words and usage" {
  with_server(() => {
    team = scene.team()
    (le, maota) = (team.entry("le", "the"), team.entry("maota", "house"))
    phrase = team.entry("tālofa lava", "hello")
    text = "Ta\u{304}lofa  lava, le MAOTA!"
    body = """
      \{"text": "{text}", "translation": "Greetings to the house!", "links": [
        \{"entry_id": {phrase}, "usage": "everyday"},
        \{"entry_id": {le}, "usage": "everyday"},
        \{"entry_id": {maota}, "usage": "respectful"}]}
      """
    expect join("lea", "learner").post("/sentences", body).status() == 403

    id = team.volunteer.post("/sentences", body).int_at("id")
    found = team.reviewer.get("/sentences/{id}")
    expect found.text_at("text") == text and found.int_at("links.size") == 3
    expect found.text_at("links.0.text") == "Ta\u{304}lofa  lava"
    expect found.text_at("links.0.usage") == "everyday"
    expect found.text_at("links.2.usage") == "respectful"
    expect found.text_at("links.2.meaning") == "house"
    expect team.volunteer.post("/sentences", body).text_at("code") == "duplicate"
  })
}

test "a sentence is refused unless its links spell all of it" {
  with_server(() => {
    team = scene.team()
    (le, child) = (team.entry("le", "the"), team.entry("tama", "child"))
    wrong_mark = post_sentence(team.volunteer, "Le, tamā", [le, child])
    expect wrong_mark.status() == 400 and wrong_mark.contains("link 2 isn't spelled like word 2")
    expect post_sentence(team.volunteer, "le tama", [le]).text_at("code") == "unlinked_word"
    expect post_sentence(team.volunteer, "le tama", []).text_at("code") == "unlinked_word"
    expect post_sentence(team.volunteer, "le", [le, child]).text_at("code") == "extra_link"
    expect post_sentence(team.volunteer, "le", [999]).text_at("code") == "no_such_entry"
    expect post_sentence(team.volunteer, "?", []).text_at("field") == "text"
    expect team.volunteer.get("/sentences").int_at("items.size") == 0
  })
}

test "a recorded phrase can't be linked word by word" {
  with_server(() => {
    team = scene.team()
    words = [team.entry("fale", "house"), team.entry("ʻaiga", "meal")]
    phrase = team.entry("fale ʻaiga", "restaurant")
    expect post_sentence(team.volunteer, "Fale 'aiga", words).text_at("code") == "split_phrase"
    expect post_sentence(team.volunteer, "Fale 'aiga", [phrase]).status() == 201
    expect post_sentence(team.volunteer, "Fale, 'aiga", words).status() == 201
  })
}

test "an entry's sentences can be listed, and keep it from being removed" {
  with_server(() => {
    team = scene.team()
    (yes, no) = (team.entry("ioe", "yes"), team.entry("leai", "no"))
    _ = post_sentence(team.volunteer, "Ioe.", [yes])
    _ = post_sentence(team.volunteer, "Leai, leai.", [no, no])
    expect column(team.volunteer.get("/sentences?entry_id={no}"), "text") == ["Leai, leai."]
    expect team.reviewer.delete("/entries/{no}").text_at("code") == "in_use"
  })
}

test "sentences are listed by status and by entry at once" {
  with_small_course(team => {
    expect column(team.volunteer.get("/sentences?status=approved&entry_id=1"), "id") == ["2"]
    for query in ["status=pending&entry_id=4", "entry_id=3", "entry_id=999"] {
      listed = team.volunteer.get("/sentences?{query}")
      expect listed.status() == 200 and listed.int_at("items.size") == 0
    }

    expect_bad_field(team.volunteer.get("/sentences?status=waiting"), "status")
  })
}

test "only its author or a reviewer changes a sentence" {
  with_server(() => {
    (team, other) = (scene.team(), join("tasi", "volunteer"))
    yes = team.entry("ioe", "yes")
    id = team.pending("Ioe.", [yes])
    expect revise(other, id, "Ioe!", [yes]).status() == 404
    expect other.delete("/sentences/{id}").status() == 404
    expect revise(team.reviewer, id, "Ioe!", [yes]).int_at("revision") == 2
    expect revise(team.volunteer, id, "Ioe?", [yes]).text_at("code") == "stale_revision"
    expect team.volunteer.delete("/sentences/{id}").status() == 204
    expect team.reviewer.delete("/entries/{yes}").status() == 204
  })
}

test "a revision that's refused changes nothing" {
  with_server(() => {
    team = scene.team()
    (yes, no) = (team.entry("ioe", "yes"), team.entry("leai", "no"))
    (id, _) = (team.approved("Ioe.", [yes]), team.pending("Leai.", [no]))
    before = team.volunteer.get("/sentences/{id}").body
    expect revise(team.volunteer, id, "Ioe, leai.", [yes]).status() == 400
    expect revise(team.volunteer, id, "Leai.", [no]).status() == 409
    expect team.volunteer.get("/sentences/{id}").body == before
  })
}

test "a revision is refused for its text, then its number, then as a duplicate, then for its links" {
  with_small_course(team => {
    (vai, tama) = (team.volunteer, [3])
    before = vai.get("/sentences/2")
    expect_bad_field(revise(vai, 2, "Sau!", tama, 7, " "), "translation")

    stale = revise(vai, 2, "Sau!", tama, 7, "come!")
    expect stale.status() == 409 and stale.text_at("code") == "stale_revision"

    repeated = revise(vai, 2, "Sau!", tama, 1, "come!")
    expect repeated.status() == 409 and repeated.text_at("code") == "duplicate"
    expect repeated.text_at("error") == "that's already recorded, as sentence 1"

    mislinked = revise(vai, 2, "Sau!", tama, 1, "Come here!")
    expect_bad_field(mislinked, "links")
    expect mislinked.text_at("code") == "other_word"

    expect vai.get("/sentences/2").body == before.body
    expect before.text_at("status") == "approved" and before.int_at("revision") == 1
    expect before.text_at("text") == "Sau le tama."
  })
}

test "a revision with two faults is refused for the one that comes first" {
  with_small_course(team => {
    expect_bad_field(team.volunteer.put("/sentences/3", `{"text":"?","revision":"one"}`), "text")
    expect_bad_field(
      team.volunteer.put("/sentences/3", `{"revision":"one","text":"?"}`),
      "revision",
    )
  })
}

test "a revision needs its number, and a new sentence can't have one" {
  with_small_course(team => {
    before = team.volunteer.get("/sentences").body
    numbered = sentence_body("Tama!", [3]).put("revision", 1).finish()
    refused = team.volunteer.post("/sentences", numbered)
    expect_bad_field(refused, "revision")
    expect refused.text_at("code") == "unknown_name"

    unnumbered = sentence_body("Tama!", [3]).finish()
    expect_bad_field(team.volunteer.put("/sentences/3", unnumbered), "revision")
    expect team.volunteer.get("/sentences").body == before
  })
}
