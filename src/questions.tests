import keys
import tasks
import server/scenarios
import ./testing/scene { answer, ask, choices, column, correct, join, learn, with_server }
import ./testing/typings { Typed }

with scenarios
with Keys, keys.KeyChecks = scene.test_keys()

test "the latest answer says whether an entry is known" {
  with_server(() => {
    (team, lea) = (scene.team(), join("lea", "learner"))
    (father, _) = (team.entry("tamā", "father"), team.entry("tama", "child"))
    learn(lea, father)
    expect column(lea.get("/known"), "headword") == ["tamā"]

    question = ask(lea, father)
    expect column(lea.get("/known"), "headword") == ["tamā"]
    marked = answer(lea, question, "child")
    expect marked.json_at("is_right") == "false"
    expect choices(question)[marked.int_at("right_choice")] == "father"
    expect lea.get("/known").int_at("items.size") == 0

    learn(lea, father)
    path = "/questions/{ask(lea, father).int_at("id")}/answer"
    for body in [`{}`, `{"choice":2}`, `{"choice":-1}`] {
      expect lea.post(path, body).status() == 400
    }

    expect lea.post(path, `{"choice":null}`).json_at("is_right") == "false"
    expect lea.get("/known").int_at("items.size") == 0
  })
}

test "a question counts once, and only until it's replaced" {
  with_server(() => {
    (team, lea) = (scene.team(), join("lea", "learner"))
    (yes, _) = (team.entry("ioe", "yes"), team.entry("leai", "no"))
    (first, second) = (ask(lea, yes), ask(lea, yes))
    expect answer(lea, first, "yes").status() == 404
    expect answer(lea, second, "no").status() == 200 and answer(lea, second, "no").status() == 200
    expect answer(lea, second, "yes").text_at("code") == "answered"
    expect lea.get("/known").int_at("items.size") == 0
  })
}

test "nobody answers for another learner" {
  with_server(() => {
    (team, lea, manu) = (scene.team(), join("lea", "learner"), join("manu", "learner"))
    (yes, _) = (team.entry("ioe", "yes"), team.entry("leai", "no"))
    learn(lea, yes)
    expect answer(manu, ask(lea, yes), "no").status() == 404
    expect manu.get("/known").int_at("items.size") == 0
    expect answer(manu, ask(manu, yes), "no").status() == 200
    expect lea.get("/known").int_at("items.size") == 1
  })
}

test "of two answers that are sent at once, one counts" {
  with_server(() => {
    (team, lea) = (scene.team(), join("lea", "learner"))
    (yes, _) = (team.entry("ioe", "yes"), team.entry("leai", "no"))
    expect tasks.map_index(2, _ => ask(lea, yes).status()) == [201, 201]

    question = ask(lea, yes)
    statuses = tasks.map_index(2, i => answer(lea, question, ["yes", "no"][i]).status())
    expect statuses.sorted() == [200, 409]
    expect (lea.get("/known").int_at("items.size") == 1) == (statuses[0] == 200)
  })
}

test "an answer can be sent again when its reply is lost" {
  with_server(() => {
    (team, lea) = (scene.team(), join("lea", "learner"))
    question = ask(lea, team.entry("ioe", "yes"))
    _ = simulate(only: [:lost_reply], () => answer(lea, question, "yes"))
    expect answer(lea, question, "yes").json_at("is_right") == "true"
    expect lea.get("/known").int_at("items.size") == 1
  })
}

test "correcting a meaning ends the unanswered questions about it, and leaves the answered ones" {
  with_server(() => {
    (team, lea, manu) = (scene.team(), join("lea", "learner"), join("manu", "learner"))
    (tama, _) = (team.entry("tama", "father"), team.entry("tamā", "boy"))
    (answered, open) = (ask(lea, tama), ask(manu, tama))
    marked = answer(lea, answered, "father")
    expect correct(team.reviewer, tama, "boy").status() == 200

    for choice in ["0", "1", "null", "2"] {
      refused = manu.post("/questions/{open.int_at("id")}/answer", "\{\"choice\":{choice}}")
      expect refused.status() == 409 and refused.text_at("code") == "outdated"
    }

    expect manu.get("/known").int_at("items.size") == 0
    expect answer(lea, answered, "father").body == marked.body
    expect column(lea.get("/known"), "headword") == ["tama"]

    fresh = ask(manu, tama)
    expect choices(fresh) == ["boy"] and answer(manu, fresh, "boy").json_at("is_right") == "true"
    expect column(manu.get("/known"), "headword") == ["tama"]
  })
}

test "a correction ends no question about another entry, and none if the meaning is the same" {
  with_server(() => {
    (team, lea) = (scene.team(), join("lea", "learner"))
    (fale, sau) = (team.entry("fale", "house"), team.entry("sau", "come"))
    before = (ask(lea, fale), ask(lea, sau))
    expect correct(team.reviewer, fale, "House").status() == 200
    expect answer(lea, before.0, "house").status() == 200
    expect answer(lea, before.1, "come").status() == 200

    again = (ask(lea, fale), ask(lea, sau))
    expect correct(team.reviewer, fale, "building").status() == 200
    expect answer(lea, again.0, "come").status() == 409
    expect answer(lea, again.1, "come").status() == 200
    expect column(lea.get("/known"), "headword") == ["fale", "sau"]
  })
}

test "an answer counts just when its entry has kept one sense since the question" (
  drawn: Typed,
  asked_at: u8,
) {
  with_server(() => {
    (team, lea) = (scene.team(), join("lea", "learner"))
    meanings = drawn.map(((sense, typing)) => sense.typed(typing))
    (id, _) = (team.entry("upu", meanings[0]), team.entry("ioe", "yes"))
    at = Int(asked_at) % drawn.size
    for meaning in meanings[1..at + 1] {
      expect correct(team.reviewer, id, meaning).status() == 200
    }

    // Each would change what its learner knows.
    manu = join("manu", "learner")
    learn(manu, id)
    questions = (ask(lea, id), ask(manu, id))
    for meaning in meanings[at + 1..] { expect correct(team.reviewer, id, meaning).status() == 200 }

    counts = drawn[at..].all(each => each.0 == drawn[at].0)
    for reply in [answer(lea, questions.0, meanings[at]), answer(manu, questions.1, "yes")] {
      expect if counts { reply.status() == 200 } else { reply.text_at("code") == "outdated" }
    }

    expect lea.get("/known").int_at("items.size") == if counts { 1 } else { 0 }
    expect manu.get("/known").int_at("items.size") == if counts { 0 } else { 1 }
  })
}

test "a question stays open when a wrong choice becomes right" {
  with_server(() => {
    (team, lea) = (scene.team(), join("lea", "learner"))
    (tama, sense) = (team.entry("tama", "child"), team.entry("tama", "lad"))
    _ = team.entry("tamaitiiti", "boy")
    question = ask(lea, tama)
    if each(true, false) {
      expect correct(team.reviewer, sense, "boy").status() == 200
    } else {
      _ = team.entry("tama", "boy")
    }

    expect answer(lea, question, "boy").json_at("is_right") == "false"
  })
}

test "an answer that races a correction counts in full, or not at all" {
  with_server(() => {
    (team, lea) = (scene.team(), join("lea", "learner"))
    tama = team.entry("tama", "father")
    question = ask(lea, tama)
    replies = tasks.map_index(2, i => {
      if i == 0 { correct(team.reviewer, tama, "boy") } else { answer(lea, question, "father") }
    })

    expect replies[0].status() == 200
    is_known = lea.get("/known").int_at("items.size") == 1
    expect replies[1].status() == if is_known { 200 } else { 409 }
    expect answer(lea, question, "father").body == replies[1].body
  })
}
