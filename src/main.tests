import json
import keys
import server/access_test { Customer }
import server/scenarios { kill, start }
import server/two_worlds
import ./testing/scene { admin, answer, ask, join, learn, with_server }

with scenarios
with Keys, keys.KeyChecks = scene.test_keys()

test "the course and a learner's progress outlast a restart" {
  with_server(() => {
    (team, lea) = (scene.team(), join("lea", "learner"))
    yes = team.entry("ioe", "yes")
    _ = team.approved("Ioe.", [yes])
    learn(lea, yes)
    kill()
    start([])
    expect lea.get("/reading").text_at("items.0.text") == "Ioe."
  })
}

// Each customer is one learner. They share the course, and nothing else.
fn set_up_learner(name: Str) -> Customer {
  learner = join(name, "learner")
  team = scene.Team {
    volunteer: join("{name}'s volunteer", "volunteer"),
    reviewer: join("{name}'s reviewer", "reviewer"),
  }

  number = team.volunteer.get("/entries").int_at("items.size")
  entries = List.filled_by(3, i => {
    word = "upu{number + i}"
    new = json.object().put("headword", word).put("meaning", "word {number + i}")
    entry =
      team.volunteer.post("/entries", new.put("return_approved", i == 0).finish()).int_at("id")
    _ = team.approved(word, [entry])
    entry
  })

  // The test copies these requests, since it can't make up links that spell a sentence.
  for usage in ["everyday", "respectful"] {
    (text, turned, usages) =
      ("upu{number} upu{number + 1}", "upu{number + 1} upu{number}", [usage, usage])
    draft = scene.post_sentence(team.volunteer, text, entries[..2], usages: usages).int_at("id")
    revised = scene.revise(team.reviewer, draft, turned, entries[..2].reversed(), usages: usages)
    expect revised.status() == 200
    expect team.reviewer.delete("/sentences/{draft}").status() == 204
  }

  expect scene.choose(team.reviewer, entries[2], "A little word.").status() == 200
  for entry in entries[..2] { learn(learner, entry) }
  _ = ask(learner, entries[2])
  Customer {
    people: [learner],
    staff: [team.reviewer, team.volunteer, admin()],
    staff_only: [
      "/accounts/*",
      "/sentences/*",
      "/gaps",
      "/reachable",
      "/starters/suggested",
      "POST /entries",
      "PUT /entries/:id/meaning",
      "DELETE /entries/:id",
      "/entries/:id/starter",
    ],
  }
}

// This finds each route by itself, including any that's added later.
test "each route keeps learners apart, and out of the volunteers' work" {
  set_time_limit(5m)
  access_test.run(with_server, set_up_learner, [
    :shared("GET /entries"),
    :shared("GET /entries/:id"),
    :shared("GET /starters"),
    :shared_input("POST /questions", "entry_id"),
  ])
}

test "nobody else can tell how a learner answered" {
  set_time_limit(5m)
  two_worlds.run(with_server, worlds => {
    (team, lea, manu) = (scene.team(), join("lea", "learner"), join("manu", "learner"))
    (yes, no) = (team.entry("ioe", "yes"), team.entry("leai", "no"))
    (_, _) = (team.approved("Ioe.", [yes]), team.approved("Ioe, leai.", [yes, no]))
    unused = team.entry("moana", "ocean")
    (question, other) = (ask(lea, yes), ask(lea, unused))
    _ = worlds.secretly_either(
      owner: lea,
      outsiders: [manu, team.reviewer, admin()],
      () => {
        _ = answer(lea, other, "ocean")
        answer(lea, question, "yes")
      },
      () => {
        _ = answer(lea, other, "no")
        answer(lea, question, "no")
      },
    )

    for outsider in [manu, admin(), team.reviewer] { _ = outsider.delete("/entries/{unused}") }
    for meaning in ["yes", "no"] { expect answer(manu, question, meaning).status() == 404 }
  })
}

test "a learner can't tell that a sentence is waiting for review" {
  set_time_limit(5m)
  two_worlds.run(with_server, worlds => {
    (team, beginner, reader) = (scene.team(), join("lea", "learner"), join("manu", "learner"))
    (yes, no) = (team.entry("ioe", "yes"), team.entry("leai", "no"))
    _ = team.approved("Ioe.", [yes])
    for entry in [yes, no] { learn(reader, entry) }
    _ = worlds.secretly(
      owner: team.volunteer,
      outsiders: [beginner, reader],
      () => scene.post_sentence(team.volunteer, "Ioe, leai.", [yes, no]),
    )
  })
}
