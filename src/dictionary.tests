import json
import keys
import tasks
import server/scenarios
import ./testing/courses { with_small_course }
import ./testing/scene { admin, column, join, post_entry, with_server }
import ./testing/typings { Sense, Typing }

with scenarios
with Keys, keys.KeyChecks = scene.test_keys()

test "words that differ by a mark are different entries, even with one meaning" {
  with_server(() => {
    team = scene.team()
    words = ["tama", "tamā", "ai", "ʻai", "aʻi"]
    for word in words { _ = team.entry(word, "something") }
    for word in words {
      found = team.volunteer.get("/entries?spelled={word.percent_encode()}")
      expect column(found, "headword") == [word]
    }
  })
}

test "a headword is kept as it was typed, and found however it's typed" {
  with_server(() => {
    team = scene.team()
    id = team.entry("'A\u{304}iga", "family")
    expect team.volunteer.get("/entries/{id}").text_at("headword") == "'A\u{304}iga"
    expect team.volunteer.get("/entries?spelled={"ʻāiga".percent_encode()}").int_at("items.0.id")
      == id
    expect post_entry(team.volunteer, "ʻāiga", " family").text_at("code") == "duplicate"
    expect post_entry(team.volunteer, "ʻāiga", "relative").status() == 201
  })
}

test "volunteers add entries, and only reviewers correct or remove them" {
  with_server(() => {
    (team, learner) = (scene.team(), join("lea", "learner"))
    for outsider in [learner, admin()] { expect post_entry(outsider, "fale", "x").status() == 403 }

    (id, _) = (team.entry("fale", "horse"), team.entry("fale", "building"))
    for other in [learner, admin(), team.volunteer] {
      expect other.put("/entries/{id}/meaning", `{"meaning":"house"}`).status() == 403
      expect other.delete("/entries/{id}").status() == 403
    }

    expect team.reviewer.put("/entries/{id}/meaning", `{"meaning":"building"}`).status() == 409
    expect team.reviewer.put("/entries/{id}/meaning", `{"meaning":"house"}`).status() == 200
    expect learner.get("/entries/{id}").text_at("meaning") == "house"
    expect team.reviewer.delete("/entries/{id}").status() == 204
    expect learner.get("/entries/{id}").status() == 404
  })
}

test "a volunteer can look up the entries that a sentence might be linked to" {
  with_server(() => {
    team = scene.team()
    for word in ["le", "lē", "fale", "fale ʻaiga", "fale ʻai", "fale oloa", "ʻāiga", "ale"] {
      _ = team.entry(word, "something")
    }

    found = team.volunteer.get("/entries?in_text={"Le fale 'aiga.".percent_encode()}")
    expect column(found, "headword") == ["le", "fale", "fale ʻaiga"]
  })
}

test "both filters apply at once, and a phrase isn't found across a pause" {
  with_small_course(team => {
    for (query, ids) in [
      ("spelled=SAU&in_text=Sau%20le%20tama.", "1 5"),
      ("spelled=sau&in_text=Le%20tama.", ""),
      ("in_text=Le,%20tama.", "2 3"),
    ] {
      expect column(team.volunteer.get("/entries?{query}"), "id").join(" ") == ids
    }
  })
}

test "a meaning isn't recorded twice for one spelling, with its long vowel typed another way" {
  with_server(() => {
    team = scene.team()
    (country, other) = (team.entry("Sāmoa", "Sāmoa"), team.entry("Sāmoa", "Samoa"))
    expect post_entry(team.volunteer, "Sāmoa", "Sa\u{304}moa").status() == 409

    body = json.object().put("meaning", "Sa\u{304}moa").finish()
    expect team.reviewer.put("/entries/{other}/meaning", body).status() == 409
    expect team.reviewer.put("/entries/{country}/meaning", body).status() == 200
    expect column(team.volunteer.get("/entries"), "meaning") == ["Sa\u{304}moa", "Samoa"]
  })
}

test "a spelling has just one entry for each sense" {
  with_server(() => {
    (volunteer, first) = (join("vai", "volunteer"), each(Typing.all))
    for sense in Sense.all {
      expect post_entry(volunteer, "upu", sense.typed(first)).status() == 201
      for again in Typing.all {
        expect post_entry(volunteer, "upu", sense.typed(again)).text_at("code") == "duplicate"
      }
    }
  })
}

test "of two ways to type a sense that are sent at once, one is recorded" {
  with_server(() => {
    volunteer = join("vai", "volunteer")
    meanings = [Sense.long.typed(:as_is), Sense.long.typed(:decomposed)]
    statuses = tasks.map_index(2, i => post_entry(volunteer, "upu", meanings[i]).status())
    expect statuses.sorted() == [201, 409]
  })
}
