import json
import keys
import server/scenarios
import ./testing/courses { with_small_course }
import ./testing/scene { admin, column, join, post_entry, post_sentence, with_server }

with scenarios
with Keys, keys.KeyChecks = scene.test_keys()

test "words that differ by a mark are different entries, even with one meaning" {
  with_server(() => {
    team = scene.team()
    words = ["tama", "tamā", "ai", "ʻai", "aʻi"]
    for word in words { _ = team.entry(word, "something") }
    for word in words {
      found = team.volunteer.get("/entries?spelled={word.percent_encode()}")
      expect column(found, "headword") == [word]
    }
  })
}

test "a headword is kept as it was typed, and found however it's typed" {
  with_server(() => {
    team = scene.team()
    id = team.entry("'A\u{304}iga", "family")
    expect team.volunteer.get("/entries/{id}").text_at("headword") == "'A\u{304}iga"
    expect team.volunteer.get("/entries?spelled={"ʻāiga".percent_encode()}").int_at("items.0.id")
      == id
    expect post_entry(team.volunteer, "ʻāiga", " family").text_at("code") == "duplicate"
    expect post_entry(team.volunteer, "ʻāiga", "relative").status() == 201
  })
}

test "an entry needs a word and a meaning" {
  with_server(() => {
    volunteer = join("vai", "volunteer")
    for headword in ["", " ?", "ta\u{200b}ma", "a".repeat(101)] {
      expect post_entry(volunteer, headword, "child").text_at("field") == "headword"
    }

    for blank in [" ", "\u{200b}"] {
      expect post_entry(volunteer, "tama", blank).text_at("field") == "meaning"
    }

    expect post_entry(volunteer, "tama", "a\u{0}").status() == 400
  })
}

test "volunteers add entries, and only reviewers correct or remove them" {
  with_server(() => {
    (team, learner) = (scene.team(), join("lea", "learner"))
    for outsider in [learner, admin()] { expect post_entry(outsider, "fale", "x").status() == 403 }

    (id, _) = (team.entry("fale", "horse"), team.entry("fale", "building"))
    for other in [learner, admin(), team.volunteer] {
      expect other.put("/entries/{id}/meaning", `{"meaning":"house"}`).status() == 403
      expect other.delete("/entries/{id}").status() == 403
    }

    expect team.reviewer.put("/entries/{id}/meaning", `{"meaning":"building"}`).status() == 409
    expect team.reviewer.put("/entries/{id}/meaning", `{"meaning":"house"}`).status() == 200
    expect learner.get("/entries/{id}").text_at("meaning") == "house"
    expect team.reviewer.delete("/entries/{id}").status() == 204
    expect learner.get("/entries/{id}").status() == 404
  })
}

test "a volunteer can look up the entries that a sentence might be linked to" {
  with_server(() => {
    team = scene.team()
    for word in ["le", "lē", "fale", "fale ʻaiga", "fale ʻai", "fale oloa", "ʻāiga", "ale"] {
      _ = team.entry(word, "something")
    }

    found = team.volunteer.get("/entries?in_text={"Le fale 'aiga.".percent_encode()}")
    expect column(found, "headword") == ["le", "fale", "fale ʻaiga"]
  })
}

test "both filters apply at once, and a phrase isn't found across a pause" {
  with_small_course(team => {
    for (query, ids) in [
      ("spelled=SAU&in_text=Sau%20le%20tama.", "1 5"),
      ("spelled=sau&in_text=Le%20tama.", ""),
      ("in_text=Le,%20tama.", "2 3"),
    ] {
      expect column(team.volunteer.get("/entries?{query}"), "id").join(" ") == ids
    }
  })
}

test "a meaning isn't recorded twice for one spelling, with its long vowel typed another way" {
  with_server(() => {
    team = scene.team()
    (country, other) = (team.entry("Sāmoa", "Sāmoa"), team.entry("Sāmoa", "Samoa"))
    expect post_entry(team.volunteer, "Sāmoa", "Sa\u{304}moa").status() == 409

    body = json.object().put("meaning", "Sa\u{304}moa").finish()
    expect team.reviewer.put("/entries/{other}/meaning", body).status() == 409
    expect team.reviewer.put("/entries/{country}/meaning", body).status() == 200
    expect column(team.volunteer.get("/entries"), "meaning") == ["Sa\u{304}moa", "Samoa"]
  })
}

test "a headword or a sentence can't have a pasted hyphen or a braille blank" {
  with_server(() => {
    team = scene.team()
    (custom, _) = (team.entry("faʻa-Sāmoa", "the Samoan way"), team.entry("fale", "house"))
    for (headword, meaning, advice) in [
      ("faʻa\u{2010}Sāmoa", "the Samoan way", "type a keyboard's hyphen"),
      ("faʻa\u{2011}Sāmoa", "the Samoan way", "type a keyboard's hyphen"),
      ("fale\u{2800}", "house", "remove"),
    ] {
      refused = post_entry(team.volunteer, headword, meaning)
      expect refused.status() == 400 and refused.text_at("field") == "headword"
      expect refused.text_at("error").contains(advice)
    }

    refused = post_sentence(team.volunteer, "Faʻa\u{2011}Sāmoa.", [custom])
    expect refused.status() == 400 and refused.text_at("field") == "text"
    expect post_sentence(team.volunteer, "Faʻa-Sāmoa.", [custom]).status() == 201
  })
}

test "other dashes count as letters, as the owner settled" {
  with_server(() => {
    volunteer = join("vai", "volunteer")
    for dash in ["-", "\u{2012}", "\u{2212}", "\u{ff0d}"] {
      expect post_entry(volunteer, "faʻa{dash}Sāmoa", "the Samoan way").status() == 201
    }
  })
}

// What a pasted text may have in place of a keyboard's hyphen, or where nothing seems to be.
const hyphens: List<Text> = ["-", "\u{2010}", "\u{2011}", "–", "-\u{ad}"]
const blanks: List<Text> = ["", " ", "\u{a0}", "\u{200b}", "\u{2800}", "\u{3164}", "\u{feff}"]

test "a text that looks like a recorded one is that one, or is refused, wherever it's sent" {
  with_server(() => {
    (team, hyphen) = (scene.team(), each(hyphens))
    custom = [team.entry("faʻa-Sāmoa", "the Samoan way")]
    _ = post_sentence(team.volunteer, "faʻa-Sāmoa", custom, "One.")
    other = team.pending("faʻa-Sāmoa", custom)
    for blank in blanks {
      for text in [
        "{blank}faʻa{hyphen}Sāmoa",
        "faʻa{blank}{hyphen}Sāmoa",
        "faʻa{hyphen}Sāmoa{blank}",
      ] {
        is_allowed = ["-", "–"].has(hyphen) and ["", " ", "\u{a0}"].has(blank)
        for (field, reply) in [
          ("headword", post_entry(team.volunteer, text, "the Samoan way")),
          ("text", post_sentence(team.volunteer, text, custom, "One.")),
          ("text", scene.revise(team.volunteer, other, text, custom, translation: "One.")),
        ] {
          if is_allowed {
            expect reply.text_at("code") == "duplicate"
          } else {
            expect reply.status() == 400 and reply.text_at("field") == field
          }
        }
      }
    }
  })
}
