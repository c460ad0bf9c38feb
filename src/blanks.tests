// Text that shows nothing is refused, and any other comes back as typed.
import json
import keys
import server/scenarios { Reply }
import ./testing/courses { with_small_course }
import ./testing/scene { Team, admin, expect_bad_field }

with scenarios
with Keys, keys.KeyChecks = scene.test_keys()

table Place    | field: Str    | most: Size {
  new_sentence | "translation" | 2000
  revision     | "translation" | 2000
  objection    | "note"        | 2000
  new_entry    | "meaning"     | 200
  correction   | "meaning"     | 200
  starter      | "explanation" | 2000
  account      | "name"        | 100
}

fn Place.send(self, team: Team, text: Str) -> Reply {
  revision = team.volunteer.get("/sentences/1").int_at("revision")
  match self {
    :new_sentence => scene.post_sentence(team.volunteer, "Sau, sau!", [1, 1], text)
    :revision => scene.revise(team.volunteer, 1, "Sau!", [1], revision, text)
    :objection => scene.send_back(team.reviewer, 1, revision, text)
    :new_entry => scene.post_entry(team.volunteer, "fale", text)
    :correction => scene.correct(team.reviewer, 1, text)
    :starter => scene.choose(team.reviewer, 1, text)
    :account =>
      admin().post("/accounts", json.object().put("name", text).put("role", "learner").finish())
  }
}

fn stored(team: Team) -> List<Text> {
  ["/entries", "/sentences", "/starters"].map(path => team.volunteer.get(path).body)
    + [admin().get("/accounts").body]
}

fn expect_refused(team: Team, text: Str) {
  before = stored(team)
  for place in Place.all { expect_bad_field(place.send(team, text), place.field) }
  expect stored(team) == before
}

fn expect_kept(team: Team, text: Str) {
  for place in Place.all { expect place.send(team, text).text_at(place.field) == text }
}

test "text that shows nothing is refused" {
  with_small_course(team => {
    expect_refused(team, each(" ", "\u{200b}", "\u{2800}", "\u{3164}", "\u{2800} \u{200b}"))
  })
}

test "text that shows something comes back as typed" {
  with_small_course(team => expect_kept(team, each("Hel\u{200b}lo!", "No\u{2800}", "?")))
}

// Some of each kind: spaces, control characters, those that Unicode calls ignorable, and U+2800.
const unseen: List<Char> = [
  ' ', '\t', '\n', '\u{85}', '\u{a0}', '\u{2028}', '\u{3000}', '\u{1}', '\u{7f}', '\u{9f}',
  '\u{ad}', '\u{34f}', '\u{115f}', '\u{200b}', '\u{202e}', '\u{3164}', '\u{fe0f}', '\u{feff}',
  '\u{e0020}', '\u{2800}',
]

table Shown   | text: Str {
  letter      | "a"
  mark        | "ʻ"
  punctuation | "."
  braille     | "\u{2801}"
}

type Padding = List<u8> where it.size <= 6

fn padding(drawn: Padding) -> Text {
  Text.from_chars(drawn.map(each => unseen[Int(each) % unseen.size]))
}

test "each place takes a text just when some of it shows, and keeps it as typed" (
  before: Padding,
  shown: Shown,
  after: Padding,
) {
  with_small_course(team => {
    expect_refused(team, padding(before) + padding(after))
    expect_kept(team, padding(before) + shown.text + padding(after))
  })
}

test "each character that shows nothing is refused by itself, and kept around a letter" {
  with_small_course(team => {
    c = each(unseen)
    expect_refused(team, "{c}")
    expect_kept(team, "{c}a{c}")
  })
}

test "each text may have as many characters as its limit, and no more" {
  with_small_course(team => {
    for place in Place.all {
      expect place.send(team, "ā".repeat(place.most)).status() < 300
      refused = place.send(team, "ā".repeat(place.most + 1))
      expect_bad_field(refused, place.field)
      expect refused.text_at("error")
        == "{place.field}: can't be blank, or over {place.most} characters"
    }

    expect scene.post_entry(team.volunteer, "ā".repeat(100), "long").status() == 201
    expect_bad_field(scene.post_entry(team.volunteer, "ā".repeat(101), "long"), "headword")

    expect scene.post_sentence(team.volunteer, "Sau" + "!".repeat(997), [1]).status() == 201
    too_long = scene.post_sentence(team.volunteer, "Sau" + "!".repeat(998), [1])
    expect_bad_field(too_long, "text")
    expect too_long.text_at("error")
      == "text: needs a word, at most 1000 characters, and none that are invisible"
  })
}
