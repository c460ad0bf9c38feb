import keys
import tasks
import server/scenarios
import ./testing/scene { answer, ask, choices, column, correct, join, learn, with_server }

with scenarios
with Keys, keys.KeyChecks = scene.test_keys()

test "the latest answer says whether an entry is known" {
  with_server(() => {
    (team, lea) = (scene.team(), join("lea", "learner"))
    (father, _) = (team.entry("tamā", "father"), team.entry("tama", "child"))
    learn(lea, father)
    expect column(lea.get("/known"), "headword") == ["tamā"]

    question = ask(lea, father)
    expect column(lea.get("/known"), "headword") == ["tamā"]
    marked = answer(lea, question, "child")
    expect marked.json_at("is_right") == "false"
    expect choices(question)[marked.int_at("right_choice")] == "father"
    expect lea.get("/known").int_at("items.size") == 0

    learn(lea, father)
    path = "/questions/{ask(lea, father).int_at("id")}/answer"
    for body in [`{}`, `{"choice":2}`, `{"choice":-1}`] {
      expect lea.post(path, body).status() == 400
    }

    expect lea.post(path, `{"choice":null}`).json_at("is_right") == "false"
    expect lea.get("/known").int_at("items.size") == 0
  })
}

test "a question counts once, and only until it's replaced" {
  with_server(() => {
    (team, lea) = (scene.team(), join("lea", "learner"))
    (yes, _) = (team.entry("ioe", "yes"), team.entry("leai", "no"))
    (first, second) = (ask(lea, yes), ask(lea, yes))
    expect answer(lea, first, "yes").status() == 404
    expect answer(lea, second, "no").status() == 200 and answer(lea, second, "no").status() == 200
    expect answer(lea, second, "yes").text_at("code") == "answered"
    expect lea.get("/known").int_at("items.size") == 0
  })
}

test "nobody answers for another learner" {
  with_server(() => {
    (team, lea, manu) = (scene.team(), join("lea", "learner"), join("manu", "learner"))
    (yes, _) = (team.entry("ioe", "yes"), team.entry("leai", "no"))
    learn(lea, yes)
    expect answer(manu, ask(lea, yes), "no").status() == 404
    expect manu.get("/known").int_at("items.size") == 0
    expect answer(manu, ask(manu, yes), "no").status() == 200
    expect lea.get("/known").int_at("items.size") == 1
  })
}

test "just one choice is right, and it's not always in one place" {
  with_server(() => {
    (team, lea) = (scene.team(), join("lea", "learner"))
    price = team.entry("tau", "price")
    others = [("tau", "weather"), ("tau o le aso", "Weather"), ("totogi", "Price")]
    wrong = [("fale", "house"), ("maota", "house"), ("taʻu", "tell"), ("ioe", "yes")]
    for (headword, meaning) in others { _ = team.entry(headword, meaning) }
    for (headword, meaning) in wrong { _ = team.entry(headword, meaning) }

    asked = List.filled_by(16, _ => choices(ask(lea, price)))
    expect asked.all(offered => offered.sorted() == ["house", "price", "tell", "yes"])
    expect asked.any(offered => offered.find("price") != asked[0].find("price"))
  })
}

test "of two answers that are sent at once, one counts" {
  with_server(() => {
    (team, lea) = (scene.team(), join("lea", "learner"))
    (yes, _) = (team.entry("ioe", "yes"), team.entry("leai", "no"))
    expect tasks.map_index(2, _ => ask(lea, yes).status()) == [201, 201]

    question = ask(lea, yes)
    statuses = tasks.map_index(2, i => answer(lea, question, ["yes", "no"][i]).status())
    expect statuses.sorted() == [200, 409]
    expect (lea.get("/known").int_at("items.size") == 1) == (statuses[0] == 200)
  })
}

test "an answer can be sent again when its reply is lost" {
  with_server(() => {
    (team, lea) = (scene.team(), join("lea", "learner"))
    question = ask(lea, team.entry("ioe", "yes"))
    _ = simulate(only: [:lost_reply], () => answer(lea, question, "yes"))
    expect answer(lea, question, "yes").json_at("is_right") == "true"
    expect lea.get("/known").int_at("items.size") == 1
  })
}

test "the right meaning isn't offered as a wrong one too, with its long vowel typed another way" {
  with_server(() => {
    (team, lea) = (scene.team(), join("lea", "learner"))
    country = team.entry("Sāmoa", "Sāmoa")
    (_, _) = (team.entry("atunuʻu", "Sa\u{304}moa"), team.entry("ioe", "yes"))
    expect choices(ask(lea, country)).sorted() == ["Sāmoa", "yes"]
  })
}

test "correcting a meaning ends the unanswered questions about it, and leaves the answered ones" {
  with_server(() => {
    (team, lea, manu) = (scene.team(), join("lea", "learner"), join("manu", "learner"))
    (tama, _) = (team.entry("tama", "father"), team.entry("tamā", "boy"))
    (answered, open) = (ask(lea, tama), ask(manu, tama))
    marked = answer(lea, answered, "father")
    expect correct(team.reviewer, tama, "boy").status() == 200

    for choice in ["0", "1", "null", "2"] {
      refused = manu.post("/questions/{open.int_at("id")}/answer", "\{\"choice\":{choice}}")
      expect refused.status() == 409 and refused.text_at("code") == "outdated"
    }

    expect manu.get("/known").int_at("items.size") == 0
    expect answer(lea, answered, "father").body == marked.body
    expect column(lea.get("/known"), "headword") == ["tama"]

    fresh = ask(manu, tama)
    expect choices(fresh) == ["boy"] and answer(manu, fresh, "boy").json_at("is_right") == "true"
    expect column(manu.get("/known"), "headword") == ["tama"]
  })
}

test "a correction ends no question about another entry, and none if the meaning is the same" {
  with_server(() => {
    (team, lea) = (scene.team(), join("lea", "learner"))
    (fale, sau) = (team.entry("fale", "house"), team.entry("sau", "come"))
    before = (ask(lea, fale), ask(lea, sau))
    expect correct(team.reviewer, fale, "House").status() == 200
    expect answer(lea, before.0, "house").status() == 200
    expect answer(lea, before.1, "come").status() == 200

    again = (ask(lea, fale), ask(lea, sau))
    expect correct(team.reviewer, fale, "building").status() == 200
    expect answer(lea, again.0, "come").status() == 409
    expect answer(lea, again.1, "come").status() == 200
    expect column(lea.get("/known"), "headword") == ["fale", "sau"]
  })
}

test "a question stays open when a wrong choice becomes right" {
  with_server(() => {
    (team, lea) = (scene.team(), join("lea", "learner"))
    (tama, sense) = (team.entry("tama", "child"), team.entry("tama", "lad"))
    _ = team.entry("tamaitiiti", "boy")
    question = ask(lea, tama)
    if each(true, false) {
      expect correct(team.reviewer, sense, "boy").status() == 200
    } else {
      _ = team.entry("tama", "boy")
    }

    expect answer(lea, question, "boy").json_at("is_right") == "false"
  })
}

test "an answer that races a correction counts in full, or not at all" {
  with_server(() => {
    (team, lea) = (scene.team(), join("lea", "learner"))
    tama = team.entry("tama", "father")
    question = ask(lea, tama)
    replies = tasks.map_index(2, i => {
      if i == 0 { correct(team.reviewer, tama, "boy") } else { answer(lea, question, "father") }
    })

    expect replies[0].status() == 200
    is_known = lea.get("/known").int_at("items.size") == 1
    expect replies[1].status() == if is_known { 200 } else { 409 }
    expect answer(lea, question, "father").body == replies[1].body
  })
}

test "no wrong choice is near the right one" {
  with_server(() => {
    (team, lea) = (scene.team(), join("lea", "learner"))
    (fale, maota) = (team.entry("fale", "house"), team.entry("maota", "house (of a chief)"))
    laoa = team.entry("laoa", "a house")
    (alu, _) = (team.entry("alu", "to go"), team.entry("ʻai", "to eat"))
    for _ in 0..8 {
      expect choices(ask(lea, fale)).sorted() == ["house", "to eat", "to go"]
      expect choices(ask(lea, laoa)).sorted() == ["a house", "to eat", "to go"]
    }

    for id in [maota, laoa] { expect team.reviewer.delete("/entries/{id}").status() == 204 }
    for _ in 0..8 {
      expect choices(ask(lea, alu)).sorted() == ["house", "to eat", "to go"]
    }
  })
}
