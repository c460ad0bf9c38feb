import keys
import tasks
import server/scenarios { TestClient, kill, start }
import ./testing/courses { Taught, Word, ids_of, lesson, with_beginners_course }
import ./testing/scene { Team, answer, approve, ask, choose, column, correct, learn, taught }

with scenarios
with Keys, keys.KeyChecks = scene.test_keys()

// ## Choosing

test "a reviewer explains a starter, and is told how many approved sentences use it" {
  with_beginners_course([], (team, lea) => {
    (le, typed) = (Word.le.id(), " Comes before a noun: le tamā. ")
    chosen = choose(team.reviewer, le, typed)
    expect chosen.status() == 200 and chosen.json_at("entry") == lea.get("/entries/{le}").body
    expect chosen.text_at("explanation") == typed and chosen.int_at("uses") == 4
    expect lea.get("/starters").json_at("items.0") == chosen.body

    sent = team.pending("Le tama, le fale.", ids_of([:le, :tama, :le, :fale]))
    expect column(lea.get("/starters"), "uses") == ["4"]
    _ = approve(team.reviewer, sent)
    expect column(lea.get("/starters"), "uses") == ["5"]

    expect choose(team.reviewer, le, "The.").int_at("uses") == 5
    expect column(lea.get("/starters"), "explanation") == ["The."]
  })
}

test "only a reviewer chooses or drops a starter, and anyone with an account lists them" {
  with_beginners_course([:le], (team, lea) => {
    le = Word.le.id()
    for other in [team.volunteer, lea, scene.admin()] {
      expect choose(other, le, "Mine.").status() == 403
      expect other.delete("/entries/{le}/starter").status() == 403
      expect column(other.get("/starters"), "explanation") == ["About le."]
    }

    expect scenarios.anonymous().get("/starters").status() == 401
    expect choose(team.reviewer, 999, "Nothing.").status() == 404
    expect team.reviewer.delete("/entries/999/starter").status() == 404
    expect team.reviewer.delete("/entries/{Word.fale.id()}/starter").status() == 204
    expect column(lea.get("/starters"), "entry.headword") == ["le"]
    for _ in 0..2 {
      expect team.reviewer.delete("/entries/{le}/starter").status() == 204
    }

    expect lea.get("/starters").int_at("items.size") == 0
  })
}

test "starters are listed by their entries' age, and last as long as those do" {
  with_beginners_course([:se, :le], (team, lea) => {
    _ = team.entry("le", "not")
    kill()
    start([])
    expect column(lea.get("/starters"), "entry.meaning") == ["the", "a"]
    expect column(lea.get("/starters"), "uses") == ["4", "0"]

    first = lea.get("/starters?limit=1")
    second = lea.get("/starters?limit=1&after={first.text_at("next")}")
    expect column(first, "entry.meaning") == ["the"] and column(second, "entry.meaning") == ["a"]

    expect correct(team.reviewer, Word.le.id(), "the one").status() == 200
    expect team.reviewer.delete("/entries/{Word.se.id()}").status() == 204
    expect column(lea.get("/starters"), "entry.meaning") == ["the one"]
    expect column(lea.get("/starters"), "explanation") == ["About le."]
  })
}

test "of explanations that are sent at once, one is kept" {
  with_beginners_course([], (team, lea) => {
    replies = tasks.map_index(3, i => choose(team.reviewer, Word.le.id(), "No. {i}"))
    for i, reply in replies { expect reply.text_at("explanation") == "No. {i}" }
    listed = lea.get("/starters")
    expect listed.int_at("items.size") == 1
    expect replies.any(reply => reply.body == listed.json_at("items.0"))
  })
}

test "a starter that races its entry's removal isn't left behind" {
  with_beginners_course([], (team, lea) => {
    (se, chooser) = (Word.se.id(), each(0, 1))
    replies = tasks.map_index(2, i => {
      if i == chooser {
        choose(team.reviewer, se, "A.")
      } else {
        team.reviewer.delete("/entries/{se}")
      }
    })

    expect replies[chooser].status() is 200 | 404 and replies[1 - chooser].status() == 204
    expect lea.get("/starters").int_at("items.size") == 0
  })
}

// ## Lessons

// Takes lessons and answers rightly, until there's none or it has taken `most`.
fn take_lessons(learner: TestClient, most: Int = 20) -> List<Taught> {
  var taken = List<Taught>()
  while taken.size < most {
    next = lesson(learner)
    (:introduced(word, _) | :by_sentence(word, _)) = next else break
    learn(learner, word.id())
    taken.push(next)
  }

  taken
}

test "a beginner is introduced to starters when the sentences run out" {
  with_beginners_course([:o, :le], (team, lea) => {
    expect take_lessons(lea) == [
      :by_sentence(:talofa, 1),
      :by_sentence(:sau, 1),
      :introduced(:le, 0),
      :introduced(:o, 2),
      :by_sentence(:tama, 2),
      :by_sentence(:ua, 2),
      :by_sentence(:fale, 1),
      :by_sentence(:alu, 1),
    ]

    expect team.reachable() == ["tālofa", "ʻo", "le", "fale", "tama", "ʻua", "sau", "alu"]
  })
}

test "a sentence teaches a starter if it can, and the lesson still has the explanation" {
  with_beginners_course([:o, :le, :tama], (_, lea) => {
    expect take_lessons(lea, 4)[2..] == [:introduced(:le, 0), :introduced(:tama, 2)]
    expect lesson(lea) == :by_sentence(:o, 2)
    expect taught(lea) == ["ʻO le tama."]
  })
}

test "a starter is asked about, learned and forgotten like any entry" {
  with_beginners_course([:le], (team, lea) => {
    le = Word.le.id()
    for word in [Word.talofa, :sau] { learn(lea, word.id()) }
    for _ in 0..2 { expect lesson(lea) == :introduced(:le, 0) }
    expect column(lea.get("/known"), "headword") == ["tālofa", "sau"]

    learn(lea, le)
    expect lesson(lea) == :nothing
    expect lea.post("/questions/{ask(lea, le).int_at("id")}/answer", `{"choice":null}`).status()
      == 200
    expect lesson(lea) == :introduced(:le, 0)

    question = ask(lea, le)
    expect team.reviewer.delete("/entries/{le}/starter").status() == 204
    expect lesson(lea) == :nothing
    expect answer(lea, question, "the").json_at("is_right") == "true"
    expect column(lea.get("/known"), "headword") == ["tālofa", "le", "sau"]
  })
}

// ## The volunteers' lists

fn Team.reachable(self) -> List<Text> { column(@volunteer.get("/reachable"), "headword") }

// Each gap's headword, with another of its fields.
fn Team.gaps(self, field: Str) -> List<Text> {
  page = @volunteer.get("/gaps")
  (words, values) = (column(page, "entry.headword"), column(page, field))
  List.filled_by(words.size, i => "{words[i]} {values[i]}")
}

fn Team.suggested(self) -> List<(Text, Int, Int)> {
  reply = @volunteer.get("/starters/suggested")
  List.filled_by(
    reply.int_at("items.size"),
    i => (
      reply.text_at("items.{i}.entry.headword"),
      reply.int_at("items.{i}.uses"),
      reply.int_at("items.{i}.reaches"),
    ),
  )
}

test "the suggested starters close gaps, and change what the rest open" {
  with_beginners_course([], (team, lea) => {
    expect take_lessons(lea) == [:by_sentence(:talofa, 1), :by_sentence(:sau, 1)]
    expect team.suggested() == [("le", 4, 1), ("tama", 3, 5)]

    Word.le.make_starter(team)
    expect team.suggested() == [("tama", 3, 5)]
    expect team.reachable() == ["tālofa", "le", "sau"]
    expect team.gaps("opens") == ["ʻo 2", "tama 2", "fale 1", "ʻua 1", "alu 0", "se 0", "iʻa 0"]

    Word.tama.make_starter(team)
    expect team.gaps("opens") == ["se 0", "iʻa 0"]
    expect team.volunteer.get("/starters/suggested").body == `{"items":[]}`
  })
}

test "only volunteers and reviewers see the suggestions, and looking takes none" {
  with_beginners_course([], (team, lea) => {
    for other in [lea, scene.admin()] { expect other.get("/starters/suggested").status() == 403 }
    expect column(team.reviewer.get("/starters/suggested"), "entry.headword") == ["le", "tama"]
    expect lea.get("/starters").int_at("items.size") == 0
  })
}

test "a starter is a gap until an approved sentence uses it" {
  with_beginners_course([:o, :le, :se], (team, lea) => {
    expect column(lea.get("/starters"), "uses") == ["2", "4", "0"]
    expect take_lessons(lea).size == 8 and lesson(lea) == :nothing
    expect team.gaps("need") == ["se sentence", "iʻa sentence"]

    sent = team.pending("ʻO se iʻa.", ids_of([:o, :se, :ia]))
    expect team.gaps("need") == ["se review", "iʻa other_reviews"]
    expect team.gaps("nearest.id") == ["se {sent}", "iʻa {sent}"]
    expect lesson(lea) == :nothing

    _ = approve(team.reviewer, sent)
    expect team.gaps("need").is_empty() and lesson(lea) == :introduced(:se, 1)
    if each(true, false) {
      learn(lea, Word.se.id())
      expect lesson(lea) == :by_sentence(:ia, 1)
      expect taught(lea) == ["ʻO se iʻa."]
    } else {
      _ = scene.send_back(team.reviewer, sent)
      expect lesson(lea) == :nothing and team.gaps("need") == ["se sentence", "iʻa sentence"]
    }
  })
}
