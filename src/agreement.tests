// The database works out keys and split phrases for itself, in SQL. Where it disagreed with the
// server, an honest request would fail with 500.
import keys
import server/db
import server/scenarios
import server/test_db
import ./linking
import ./spelling
import ./testing/scene { with_server }
import ./testing/stored { with_stored }

with scenarios
with Keys, keys.KeyChecks = scene.test_keys()

fn database_agrees(text: Str) -> Bool {
  with db.Pool = db.new_pool(), db.Db = test_db.of_scene() {
    db.one<Bool>("select is_spelled({text}, {spelling.key(text)})") == some(true)
  }
}

test "the database and the server agree on the key of every character" {
  set_time_limit(120s)
  with_server(() => {
    // Between these two marks, a third is moved unless Unicode gives it no order.
    for first in 1..0x11_0000 by 0x1000 {
      var text = ""
      for code in first..first + 0x1000 {
        if Char.of(u32(code)) is some(c) { text.add("a\u{304}{c}\u{323}") }
      }

      expect database_agrees(text)
    }
  })
}

table Piece  | text: Str {
  letter     | "T"
  long_vowel | "Ā"
  long_mark  | "\u{304}"
  apostrophe | "’"
  space      | " "
  wide_space | "\u{2003}"
  comma      | ","
  dash       | "—"
  greek      | "ᾱ"
  newer      | "\u{105c9}"
}

test "the database and the server agree on where words and pauses are" (texts: List<List<Piece>>) {
  with_server(() => {
    for pieces in texts {
      expect database_agrees(pieces.map(piece => piece.text).join(""))
    }
  })
}

table Headword | text: Str {
  short        | "a"
  long         | "ā"
  pair         | "a a"
  mixed        | "ā a"
  hyphened     | "a-ā"
}

// Each link's headword, and whether a comma follows it.
type Parts = List<(Headword, Bool)> where 1 <= it.size <= 5

test "the database and the server agree on which phrases a sentence splits" (parts: Parts) {
  with_stored(:latest, [], () => {
    team = scene.team()
    ids = Headword.all.map(headword => team.entry(headword.text, "something"))
    text = parts.map(((word, has_comma)) => word.text + if has_comma { ", " } else { " " }).join("")
    sentence = spelling.keys(text)
    spans = linking.link(sentence, parts.map(part => spelling.keys(part.0.text)))

    // The route would refuse links that split one of the headwords.
    with db.Pool = db.new_pool(), db.Db = test_db.of_scene() {
      linked = parts.map(part => ids[Int(part.0)])
      _ = db.execute(
        "select store_sentence({text}, {spelling.key(text)}, 'Something.', {linked}::bigint[])"
      )

      // Every run of its words, and some that it may not have.
      var phrases = Headword.all.map(headword => spelling.key(headword.text))
      for from in 0..sentence.size {
        for to in from + 1..=sentence.size {
          phrases.push_unique(spelling.key(sentence[from..to].join(" ")))
        }
      }

      found = db.all<Text>("""
        select phrase from sentence, unnest({phrases}::text[]) as phrase
        where splits(id, spelling, phrase)
        """)
      expected = phrases.filter(key => linking.splits(sentence, spans, spelling.keys_in(key)))
      expect found.sorted() == expected.sorted()
    }
  })
}
