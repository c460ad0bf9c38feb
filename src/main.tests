import keys
import server/access_test { Customer }
import server/scenarios { kill, start }
import ./scene { admin, ask, join, learn, revise, with_server }

with scenarios
with Keys, keys.KeyChecks = scene.test_keys()

test "the course and a learner's progress outlast a restart" {
  with_server(() => {
    (team, lea) = (scene.team(), join("lea", "learner"))
    yes = team.entry("ioe", "yes")
    _ = team.approved("Ioe.", [yes])
    learn(lea, yes)
    kill()
    start([])
    expect lea.get("/reading").text_at("items.0.text") == "Ioe."
  })
}

// Each customer is one learner. They share the course, and nothing else.
fn set_up_learner(name: Str) -> Customer {
  learner = join(name, "learner")
  team = scene.Team {
    volunteer: join("{name}'s volunteer", "volunteer"),
    reviewer: join("{name}'s reviewer", "reviewer"),
  }

  number = team.volunteer.get("/entries").int_at("items.size")
  entries = List.filled_by(3, i => {
    word = "upu{number + i}"
    entry = team.entry(word, "word {number + i}")
    _ = team.approved(word, [entry])
    entry
  })

  draft = team.pending("upu{number}!?".repeat(3), [entries[0], entries[0], entries[0]])
  expect revise(team.reviewer, draft, "upu{number} upu{number + 1}", entries[..2]).status() == 200

  for entry in entries[..2] { learn(learner, entry) }
  _ = ask(learner, entries[2])
  Customer {
    people: [learner],
    staff: [team.reviewer, team.volunteer, admin()],
    staff_only: [
      "/accounts/*",
      "/sentences/*",
      "/gaps",
      "/reachable",
      "POST /entries",
      "PUT /entries/:id/meaning",
      "DELETE /entries/:id",
    ],
  }
}

// This finds each route by itself, including any that's added later.
test "each route keeps learners apart, and out of the volunteers' work" {
  set_time_limit(5m)
  access_test.run(with_server, set_up_learner, [
    :shared("GET /entries"),
    :shared("GET /entries/:id"),
    :shared_input("POST /questions", "entry_id"),
  ])
}
