// Which choices a question offers.
import keys
import server/scenarios
import ./testing/scene { ask, choices, join, post_entry, with_server }
import ./testing/typings { Typed }

with scenarios
with Keys, keys.KeyChecks = scene.test_keys()

test "just one choice is right, and it's not always in one place" {
  with_server(() => {
    (team, lea) = (scene.team(), join("lea", "learner"))
    price = team.entry("tau", "price")
    others = [("tau", "weather"), ("tau o le aso", "Weather"), ("totogi", "Price")]
    wrong = [("fale", "house"), ("maota", "house"), ("taʻu", "tell"), ("ioe", "yes")]
    for (headword, meaning) in others { _ = team.entry(headword, meaning) }
    for (headword, meaning) in wrong { _ = team.entry(headword, meaning) }

    asked = List.filled_by(16, _ => choices(ask(lea, price)))
    expect asked.all(offered => offered.sorted() == ["house", "price", "tell", "yes"])
    expect asked.any(offered => offered.find("price") != asked[0].find("price"))
  })
}

test "the right meaning isn't offered as a wrong one too, with its long vowel typed another way" {
  with_server(() => {
    (team, lea) = (scene.team(), join("lea", "learner"))
    country = team.entry("Sāmoa", "Sāmoa")
    (_, _) = (team.entry("atunuʻu", "Sa\u{304}moa"), team.entry("ioe", "yes"))
    expect choices(ask(lea, country)).sorted() == ["Sāmoa", "yes"]
  })
}

test "a question offers as many senses as it can, and none twice" (drawn: Typed) {
  with_server(() => {
    team = scene.team()
    meanings = drawn.map(((sense, typing)) => sense.typed(typing))
    ids = List.filled_by(meanings.size, i => team.entry("upu{i}", meanings[i]))
    offered = choices(ask(join("lea", "learner"), ids[0])).map(choice => {
      drawn[meanings.find(choice) else panic("each choice is some entry's meaning")].0
    })

    expect offered.has(drawn[0].0) and Set.of(offered).size == offered.size
    expect offered.size == min(4, Set.of(drawn.map(each => each.0)).size)
  })
}

// ## Near meanings

test "no wrong choice is near the right one" {
  with_server(() => {
    (team, lea) = (scene.team(), join("lea", "learner"))
    (fale, maota) = (team.entry("fale", "house"), team.entry("maota", "house (of a chief)"))
    laoa = team.entry("laoa", "a house")
    (alu, _) = (team.entry("alu", "to go"), team.entry("ʻai", "to eat"))
    for _ in 0..8 {
      expect choices(ask(lea, fale)).sorted() == ["house", "to eat", "to go"]
      expect choices(ask(lea, laoa)).sorted() == ["a house", "to eat", "to go"]
    }

    for id in [maota, laoa] { expect team.reviewer.delete("/entries/{id}").status() == 204 }
    for _ in 0..8 {
      expect choices(ask(lea, alu)).sorted() == ["house", "to eat", "to go"]
    }
  })
}

// These are four words. The first two differ by a mark, and the first is a part of the third.
table Term | text: Str | retyped: Str {
  child    | "tama"    | "TAMA\u{200b}"
  father   | "tamā"    | "Tama\u{304}"
  girl     | "tamaʻi"  | "tama'i"
  of       | "of"      | "o\u{ad}f"
}

table Between | text: Str {
  space       | " "
  wide_space  | "\u{2003}"
  comma       | ", "
  hyphen      | "-"
  bracket     | " ("
  invisible   | " \u{200b} "
}

// Each term, whether it's retyped, and what follows it.
type Gloss = List<(Term, Bool, Between)> where it.size <= 3

fn written(gloss: Gloss) -> Text {
  if gloss.is_empty() { return "(?)" }
  gloss
    .map(
      ((
        term,
        is_retyped,
        after,
      )) => "{if is_retyped { term.retyped } else { term.text }}{after.text}"
    )
    .join("")
}

fn has_every_term(outer: Gloss, inner: Gloss) -> Bool {
  inner.all(part => outer.any(other => other.0 == part.0))
}

// Two meanings with no word are written alike, and so are the same.
fn could_be_right(choice: Gloss, sense: Gloss) -> Bool {
  if choice.is_empty() or sense.is_empty() { return choice.is_empty() and sense.is_empty() }
  has_every_term(choice, sense) or has_every_term(sense, choice)
}

type Glosses = List<Gloss> where it.size <= 7

test "the wrong choices are as many as can be, and none is near a sense of the spelling" (
  asked: Gloss,
  second_sense: Gloss?,
  others: Glosses,
) {
  with_server(() => {
    team = scene.team()
    entry = post_entry(team.volunteer, "upu", written(asked))
    var senses = [asked].map(gloss => copy gloss)
    if second_sense is some(gloss) {
      if post_entry(team.volunteer, "Upu", written(gloss)).status() == 201 { senses.push(gloss) }
    }

    var allowed = List<Text>()
    for i, gloss in others {
      stored = post_entry(team.volunteer, "upu{i}", written(gloss)).text_at("meaning")
      if not senses.any(sense => could_be_right(gloss, sense)) { allowed.push(stored) }
    }

    var wrong = choices(ask(join("lea", "learner"), entry.int_at("id")))
    _ = wrong.remove(wrong.find(entry.text_at("meaning")) else panic("the right one is offered"))
    expect wrong.all(choice => allowed.has(choice))
    expect wrong.size == min(3, Set.of(allowed.map(each => english.key(each))).size)
  })
}
