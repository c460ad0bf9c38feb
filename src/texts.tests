// Which texts are accepted, wherever they're sent.
import json
import keys
import server/scenarios { Reply }
import ./testing/courses { with_small_course }
import ./testing/scene {
  Team, admin, column, expect_bad_field, join, post_entry, post_sentence, with_server,
}

with scenarios
with Keys, keys.KeyChecks = scene.test_keys()

// ## Free text

table Place    | field: Str    | most: Size {
  new_sentence | "translation" | 2000
  revision     | "translation" | 2000
  objection    | "note"        | 2000
  new_entry    | "meaning"     | 200
  correction   | "meaning"     | 200
  starter      | "explanation" | 2000
  account      | "name"        | 100
}

fn Place.send(self, team: Team, text: Str) -> Reply {
  revision = team.volunteer.get("/sentences/1").int_at("revision")
  match self {
    :new_sentence => post_sentence(team.volunteer, "Sau, sau!", [1, 1], text)
    :revision => scene.revise(team.volunteer, 1, "Sau!", [1], revision, text)
    :objection => scene.send_back(team.reviewer, 1, revision, text)
    :new_entry => post_entry(team.volunteer, "fale", text)
    :correction => scene.correct(team.reviewer, 1, text)
    :starter => scene.choose(team.reviewer, 1, text)
    :account =>
      admin().post("/accounts", json.object().put("name", text).put("role", "learner").finish())
  }
}

fn stored(team: Team) -> List<Text> {
  ["/entries", "/sentences", "/starters"].map(path => team.volunteer.get(path).body)
    + [admin().get("/accounts").body]
}

fn expect_refused(team: Team, text: Str) {
  expect scene.choose(team.reviewer, 1, "It's there already.").status() == 200
  before = stored(team)
  for place in Place.all { expect_bad_field(place.send(team, text), place.field) }
  expect stored(team) == before
}

fn expect_kept(team: Team, text: Str) {
  for place in Place.all { expect place.send(team, text).text_at(place.field) == text }
}

test "text that shows nothing is refused" {
  with_small_course(team => {
    blank = each("", " ", " \n\u{a0}", "\u{200b}", "\u{2800}", "\u{3164}", "\u{2800} \u{200b}")
    expect_refused(team, blank)
  })
}

test "text with a NUL is refused, since Postgres can't store one" {
  with_small_course(team => {
    before = stored(team)
    for place in Place.all { expect place.send(team, "a\u{0}").status() == 400 }
    expect stored(team) == before
  })
}

test "text that shows something comes back as typed" {
  with_small_course(team => {
    text = each("Hel\u{200b}lo!", "No\u{2800}", "?", "Tama\u{304}\r\n\t‘ai")
    expect_kept(team, text)
    expect column(team.volunteer.get("/starters"), "explanation") == [text]
  })
}

// Some of each kind: spaces, control characters, those that Unicode calls ignorable, and U+2800.
const unseen: List<Char> = [
  ' ', '\t', '\n', '\u{85}', '\u{a0}', '\u{2028}', '\u{3000}', '\u{1}', '\u{7f}', '\u{9f}',
  '\u{ad}', '\u{34f}', '\u{115f}', '\u{200b}', '\u{202e}', '\u{3164}', '\u{fe0f}', '\u{feff}',
  '\u{e0020}', '\u{2800}',
]

table Shown   | text: Str {
  letter      | "a"
  mark        | "ʻ"
  punctuation | "."
  braille     | "\u{2801}"
}

type Padding = List<u8> where it.size <= 6

fn padding(drawn: Padding) -> Text {
  Text.from_chars(drawn.map(each => unseen[Int(each) % unseen.size]))
}

test "each place takes a text just when some of it shows, and keeps it as typed" (
  before: Padding,
  shown: Shown,
  after: Padding,
) {
  with_small_course(team => {
    expect_refused(team, padding(before) + padding(after))
    expect_kept(team, padding(before) + shown.text + padding(after))
  })
}

test "each character that shows nothing is refused by itself, and kept around a letter" {
  with_small_course(team => {
    c = each(unseen)
    expect_refused(team, "{c}")
    expect_kept(team, "{c}a{c}")
  })
}

test "each text may have as many characters as its limit, and no more" {
  with_small_course(team => {
    for place in Place.all {
      longest = "ā".repeat(place.most)
      expect place.send(team, longest).text_at(place.field) == longest
      refused = place.send(team, "ā".repeat(place.most + 1))
      expect_bad_field(refused, place.field)
      expect refused.text_at("error")
        == "{place.field}: can't be blank, or over {place.most} characters"
    }

    expect column(team.volunteer.get("/starters"), "explanation") == ["ā".repeat(2000)]
  })
}

// ## Samoan

expect not is_wording("?!") and not is_wording("")
expect not is_wording("ta\u{200b}ma") and not is_wording("tama\u{0}") and is_wording("tamā")

test "a headword or a sentence needs a word, and no invisible character" {
  with_small_course(team => {
    for text in ["", " ?", "?!", "ta\u{200b}ma", "tama\u{0}"] {
      expect_bad_field(post_entry(team.volunteer, text, "child"), "headword")
      expect_bad_field(post_sentence(team.volunteer, text, [3]), "text")
    }
  })
}

test "a headword may have 100 characters, and a sentence 1,000" {
  with_small_course(team => {
    expect post_entry(team.volunteer, "ā".repeat(100), "long").status() == 201
    for letter in ["a", "ā"] {
      expect_bad_field(post_entry(team.volunteer, letter.repeat(101), "long"), "headword")
    }

    expect post_sentence(team.volunteer, "Sau" + "!".repeat(997), [1]).status() == 201
    too_long = post_sentence(team.volunteer, "Sau" + "!".repeat(998), [1])
    expect_bad_field(too_long, "text")
    expect too_long.text_at("error")
      == "text: needs a word, at most 1000 characters, and none that are invisible"
  })
}

test "a headword or a sentence can't have a pasted hyphen or a braille blank" {
  with_server(() => {
    team = scene.team()
    (custom, _) = (team.entry("faʻa-Sāmoa", "the Samoan way"), team.entry("fale", "house"))
    for (headword, meaning, advice) in [
      ("faʻa\u{2010}Sāmoa", "the Samoan way", "type a keyboard's hyphen"),
      ("faʻa\u{2011}Sāmoa", "the Samoan way", "type a keyboard's hyphen"),
      ("fale\u{2800}", "house", "remove"),
    ] {
      refused = post_entry(team.volunteer, headword, meaning)
      expect refused.status() == 400 and refused.text_at("field") == "headword"
      expect refused.text_at("error").contains(advice)
    }

    refused = post_sentence(team.volunteer, "Faʻa\u{2011}Sāmoa.", [custom])
    expect refused.status() == 400 and refused.text_at("field") == "text"
    expect post_sentence(team.volunteer, "Faʻa-Sāmoa.", [custom]).status() == 201
  })
}

test "a look-alike gets the same advice in a headword and a sentence, unless more is wrong" {
  with_small_course(team => {
    advice = "type a keyboard's hyphen (-) for U+2010 or U+2011, and remove any U+2800"
    (pasted, worse) = ("a\u{2010}e", "a\u{2010}e\u{200b}")
    expect post_entry(team.volunteer, pasted, "x").text_at("error") == "headword: {advice}"
    expect post_sentence(team.volunteer, pasted, [1]).text_at("error") == "text: {advice}"
    expect post_entry(team.volunteer, worse, "x").text_at("error").contains("invisible")
    expect post_sentence(team.volunteer, worse, [1]).text_at("error").contains("invisible")
  })
}

test "other dashes count as letters" {
  with_server(() => {
    volunteer = join("vai", "volunteer")
    for dash in ["-", "\u{2012}", "\u{2212}", "\u{ff0d}"] {
      expect post_entry(volunteer, "faʻa{dash}Sāmoa", "the Samoan way").status() == 201
    }
  })
}

// What a pasted text may have in place of a keyboard's hyphen, or where nothing seems to be.
const hyphens: List<Text> = ["-", "\u{2010}", "\u{2011}", "–", "-\u{ad}"]
const blanks: List<Text> = ["", " ", "\u{a0}", "\u{200b}", "\u{2800}", "\u{3164}", "\u{feff}"]

test "a text that looks like a recorded one is that one, or is refused, wherever it's sent" {
  with_server(() => {
    (team, hyphen) = (scene.team(), each(hyphens))
    custom = [team.entry("faʻa-Sāmoa", "the Samoan way")]
    _ = post_sentence(team.volunteer, "faʻa-Sāmoa", custom, "One.")
    other = team.pending("faʻa-Sāmoa", custom)
    for blank in blanks {
      for text in [
        "{blank}faʻa{hyphen}Sāmoa",
        "faʻa{blank}{hyphen}Sāmoa",
        "faʻa{hyphen}Sāmoa{blank}",
      ] {
        is_allowed = ["-", "–"].has(hyphen) and ["", " ", "\u{a0}"].has(blank)
        for (field, reply) in [
          ("headword", post_entry(team.volunteer, text, "the Samoan way")),
          ("text", post_sentence(team.volunteer, text, custom, "One.")),
          ("text", scene.revise(team.volunteer, other, text, custom, translation: "One.")),
        ] {
          if is_allowed {
            expect reply.text_at("code") == "duplicate"
          } else {
            expect reply.status() == 400 and reply.text_at("field") == field
          }
        }
      }
    }
  })
}
