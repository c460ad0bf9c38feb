// Text that shows nothing is refused, and any other comes back as typed.
import json
import keys
import server/scenarios { Reply }
import ./scene { Team, admin, with_server }

with scenarios
with Keys, keys.KeyChecks = scene.test_keys()

table Place    | field: Str {
  new_sentence | "translation"
  revision     | "translation"
  objection    | "note"
  new_entry    | "meaning"
  correction   | "meaning"
  starter      | "explanation"
  account      | "name"
}

// There's one entry and one sentence.
fn with_course(play: fn(Team)) {
  with_server(() => {
    team = scene.team()
    _ = team.pending("Tālofa!", [team.entry("tālofa", "hello")])
    play(team)
  })
}

fn Place.send(self, team: Team, text: Str) -> Reply {
  revision = team.volunteer.get("/sentences/1").int_at("revision")
  match self {
    :new_sentence => scene.post_sentence(team.volunteer, "Tālofa, tālofa!", [1, 1], text)
    :revision => scene.revise(team.volunteer, 1, "Tālofa!", [1], revision, text)
    :objection => scene.send_back(team.reviewer, 1, revision, text)
    :new_entry => scene.post_entry(team.volunteer, "fale", text)
    :correction => scene.correct(team.reviewer, 1, text)
    :starter => scene.choose(team.reviewer, 1, text)
    :account =>
      admin().post("/accounts", json.object().put("name", text).put("role", "learner").finish())
  }
}

fn stored(team: Team) -> List<Text> {
  ["/entries", "/sentences", "/starters"].map(path => team.volunteer.get(path).body)
    + [admin().get("/accounts").body]
}

fn expect_refused(team: Team, text: Str) {
  before = stored(team)
  for place in Place.all {
    reply = place.send(team, text)
    expect reply.status() == 400 and reply.text_at("field") == place.field
  }

  expect stored(team) == before
}

fn expect_kept(team: Team, text: Str) {
  for place in Place.all { expect place.send(team, text).text_at(place.field) == text }
}

test "text that shows nothing is refused" {
  with_course(team => {
    expect_refused(team, each(" ", "\u{200b}", "\u{2800}", "\u{3164}", "\u{2800} \u{200b}"))
  })
}

test "text that shows something comes back as typed" {
  with_course(team => expect_kept(team, each("Hel\u{200b}lo!", "No\u{2800}", "?")))
}
