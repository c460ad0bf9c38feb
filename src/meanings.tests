// Meanings that read the same are one meaning, wherever two are compared.
import keys
import tasks
import server/scenarios
import ./spelling
import ./testing/scene { answer, ask, choices, correct, join, post_entry, with_server }
import ./testing/typings { Sense, Typing }

with scenarios
with Keys, keys.KeyChecks = scene.test_keys()

type Drawn = List<(Sense, Typing)> where 1 <= it.size <= 8

test "a question offers as many senses as it can, and none twice" (drawn: Drawn) {
  with_server(() => {
    team = scene.team()
    meanings = drawn.map(((sense, typing)) => sense.typed(typing))
    ids = List.filled_by(meanings.size, i => team.entry("upu{i}", meanings[i]))
    offered = choices(ask(join("lea", "learner"), ids[0])).map(choice => {
      drawn[meanings.find(choice) else panic("each choice is some entry's meaning")].0
    })

    expect offered.has(drawn[0].0) and Set.of(offered).size == offered.size
    expect offered.size == min(4, Set.of(drawn.map(each => each.0)).size)
  })
}

test "a spelling has just one entry for each sense" {
  with_server(() => {
    (volunteer, first) = (join("vai", "volunteer"), each(Typing.all))
    for sense in Sense.all {
      expect post_entry(volunteer, "upu", sense.typed(first)).status() == 201
      for again in Typing.all {
        expect post_entry(volunteer, "upu", sense.typed(again)).text_at("code") == "duplicate"
      }
    }
  })
}

test "of two ways to type a sense that are sent at once, one is recorded" {
  with_server(() => {
    volunteer = join("vai", "volunteer")
    meanings = [Sense.long.typed(:as_is), Sense.long.typed(:decomposed)]
    statuses = tasks.map_index(2, i => post_entry(volunteer, "upu", meanings[i]).status())
    expect statuses.sorted() == [201, 409]
  })
}

test "an answer counts just when its entry has kept one sense since the question" (
  drawn: Drawn,
  asked_at: u8,
) {
  with_server(() => {
    (team, lea) = (scene.team(), join("lea", "learner"))
    meanings = drawn.map(((sense, typing)) => sense.typed(typing))
    (id, _) = (team.entry("upu", meanings[0]), team.entry("ioe", "yes"))
    at = Int(asked_at) % drawn.size
    for meaning in meanings[1..at + 1] {
      expect correct(team.reviewer, id, meaning).status() == 200
    }

    // Each would change what its learner knows.
    manu = join("manu", "learner")
    scene.learn(manu, id)
    questions = (ask(lea, id), ask(manu, id))
    for meaning in meanings[at + 1..] { expect correct(team.reviewer, id, meaning).status() == 200 }

    counts = drawn[at..].all(each => each.0 == drawn[at].0)
    for reply in [answer(lea, questions.0, meanings[at]), answer(manu, questions.1, "yes")] {
      expect if counts { reply.status() == 200 } else { reply.text_at("code") == "outdated" }
    }

    expect lea.get("/known").int_at("items.size") == if counts { 1 } else { 0 }
    expect manu.get("/known").int_at("items.size") == if counts { 0 } else { 1 }
  })
}

// These are four words. The first two differ by a mark, and the first is a part of the third.
table Term | text: Str | retyped: Str {
  child    | "tama"    | "TAMA\u{200b}"
  father   | "tamā"    | "Tama\u{304}"
  girl     | "tamaʻi"  | "tama'i"
  of       | "of"      | "o\u{ad}f"
}

table Between | text: Str {
  space       | " "
  wide_space  | "\u{2003}"
  comma       | ", "
  hyphen      | "-"
  bracket     | " ("
  invisible   | " \u{200b} "
}

// Each term, whether it's retyped, and what follows it.
type Gloss = List<(Term, Bool, Between)> where it.size <= 3

fn written(gloss: Gloss) -> Text {
  if gloss.is_empty() { return "(?)" }
  gloss
    .map(
      ((
        term,
        is_retyped,
        after,
      )) => "{if is_retyped { term.retyped } else { term.text }}{after.text}"
    )
    .join("")
}

fn has_every_term(outer: Gloss, inner: Gloss) -> Bool {
  inner.all(part => outer.any(other => other.0 == part.0))
}

// Two meanings with no word are written alike, and so are the same.
fn could_be_right(choice: Gloss, sense: Gloss) -> Bool {
  if choice.is_empty() or sense.is_empty() { return choice.is_empty() and sense.is_empty() }
  has_every_term(choice, sense) or has_every_term(sense, choice)
}

type Glosses = List<Gloss> where it.size <= 7

test "the wrong choices are as many as can be, and none is near a sense of the spelling" (
  asked: Gloss,
  second_sense: Gloss?,
  others: Glosses,
) {
  with_server(() => {
    team = scene.team()
    entry = post_entry(team.volunteer, "upu", written(asked))
    var senses = [asked].map(gloss => copy gloss)
    if second_sense is some(gloss) {
      if post_entry(team.volunteer, "Upu", written(gloss)).status() == 201 { senses.push(gloss) }
    }

    var allowed = List<Text>()
    for i, gloss in others {
      stored = post_entry(team.volunteer, "upu{i}", written(gloss)).text_at("meaning")
      if not senses.any(sense => could_be_right(gloss, sense)) { allowed.push(stored) }
    }

    var wrong = choices(ask(join("lea", "learner"), entry.int_at("id")))
    _ = wrong.remove(wrong.find(entry.text_at("meaning")) else panic("the right one is offered"))
    expect wrong.all(choice => allowed.has(choice))
    expect wrong.size == min(3, Set.of(allowed.map(each => spelling.meaning_key(each))).size)
  })
}
