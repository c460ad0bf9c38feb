// Putting words off with `?skip=`.
import keys
import tasks
import server/scenarios { TestClient }
import ./testing/courses { Word, lesson, with_beginners_course }
import ./testing/scene { answer, ask, column, join, learn, taught }

with scenarios
with Keys, keys.KeyChecks = scene.test_keys()

fn learn_all(learner: TestClient, words: [Word]) {
  for word in words { learn(learner, word.id()) }
}

test "putting a word off only changes the lesson that's asked for" {
  with_beginners_course([], (team, lea) => {
    manu = join("manu", "learner")
    lists = ["/gaps", "/reachable"].map(path => team.volunteer.get(path).body)
    for learner in [lea, manu] { expect lesson(learner) == :by_sentence(:talofa, 1) }

    expect lesson(lea, "?skip=1") == :by_sentence(:sau, 1) and taught(lea, "?skip=1") == ["Sau!"]
    for learner in [manu, lea] { expect lesson(learner) == :by_sentence(:talofa, 1) }
    expect lea.get("/known").int_at("items.size") == 0
    expect ["/gaps", "/reachable"].map(path => team.volunteer.get(path).body) == lists
  })
}

test "a word that's put off may open more than the one that's taught" {
  with_beginners_course([], (_, lea) => {
    learn_all(lea, [:talofa, :sau, :o, :le])
    expect lesson(lea) == :by_sentence(:tama, 2)
    expect lesson(lea, "?skip=5") == :by_sentence(:fale, 1)
    expect taught(lea, "?skip=5") == ["ʻO le fale."]
    expect lea.get("/lesson?skip=4").body == lea.get("/lesson").body
  })
}

test "a tie goes to the oldest entry that's left, in whatever order the ids come" {
  with_beginners_course([], (_, lea) => {
    learn_all(lea, [:o, :le, :tama])
    expect lesson(lea) == :by_sentence(:sau, 2)
    expect lesson(lea, "?skip=7") == :by_sentence(:talofa, 1)
    for ids in ["7,1", "1,7", "7,1,7", "7%2C1", "000000000000000007,01"] {
      expect lesson(lea, "?skip={ids}") == :by_sentence(:fale, 1)
    }
  })
}

test "an introduction can be put off" {
  with_beginners_course([:o, :le], (_, lea) => {
    learn_all(lea, [:talofa, :sau])
    expect lesson(lea) == :introduced(:le, 0)
    expect lesson(lea, "?skip=3") == :introduced(:o, 0)
  })
}

test "a word that's put off can be learned, and ids that are known or unused are ignored" {
  with_beginners_course([], (_, lea) => {
    question = ask(lea, Word.talofa.id())
    expect lesson(lea, "?skip=1") == :by_sentence(:sau, 1)
    expect answer(lea, question, "hello").json_at("is_right") == "true"
    for query in ["?skip=1", "?skip=999", "?skip=", "", "?skip=0,999999999999999999"] {
      expect lesson(lea, query) == :by_sentence(:sau, 1)
    }

    expect column(lea.get("/known"), "headword") == ["tālofa"]
  })
}

fn ids_between(first: Int, last: Int) -> Text {
  List.filled_by(last - first + 1, i => "{first + i}").join(",")
}

test "anything but up to 100 ids of 1 to 18 digits is refused" {
  with_beginners_course([], (_, lea) => {
    malformed: List<Text> = [
      "fale", "1,,7", "1,", ",1", ",", "-1", "%2B1", "1,%207", "1.0", "%EF%BC%91", "%00", "%FF",
      "1&skip=7",
    ]
    too_long: List<Text> = [
      "1".repeat(19),
      "0".repeat(18) + "1",
      ids_between(900, 1000),
      "1,".repeat(100) + "1",
    ]
    for ids in malformed + too_long {
      refused = lea.get("/lesson?skip={ids}")
      expect refused.status() == 400 and refused.text_at("field") == "skip"
    }

    expect lesson(lea, "?skip={ids_between(901, 1000)}") == :by_sentence(:talofa, 1)
    expect lesson(lea, "?skip={ids_between(901, 999)},1") == :by_sentence(:sau, 1)
  })
}

test "putting off all that could be taught gives the usual lesson" {
  with_beginners_course(each(List<Word>(), [:o, :le]), (team, lea) => {
    expect lesson(lea, "?skip=1,7") == :by_sentence(:talofa, 1)

    learn(lea, Word.talofa.id())
    expect lesson(lea, "?skip=7") == :by_sentence(:sau, 1)

    learn(lea, Word.sau.id())
    expect lea.get("/lesson?skip=2,3").body == lea.get("/lesson").body
  })
}

test "a starter waits for the last word that a sentence can teach" {
  scene.with_server(() => {
    (team, lea) = (scene.team(), join("lea", "learner"))
    (talofa, o) = (team.entry("tālofa", "hello"), team.entry("ʻo", "it is"))
    (le, fale) = (team.entry("le", "the"), team.entry("fale", "house"))
    (_, _) = (team.approved("Tālofa!", [talofa]), team.approved("ʻO le fale.", [o, le, fale]))
    expect scene.choose(team.reviewer, le, "About le.").status() == 200
    expect lesson(lea, "?skip={talofa}") == :by_sentence(:talofa, 1)
    expect taught(lea, "?skip={talofa}") == ["Tālofa!"]

    learn(lea, talofa)
    for query in ["", "?skip={le}", "?skip=&skip="] {
      expect lesson(lea, query) == :introduced(:le, 0)
    }
  })
}

test "lessons that are asked for at once each follow their own list" {
  with_beginners_course([], (_, lea) => {
    manu = join("manu", "learner")
    asked = [(lea, "?skip=1"), (lea, ""), (manu, "?skip=7"), (manu, "?skip=1")]
    ids = tasks.map(
      asked,
      ((learner, query)) => learner.get("/lesson{query}").int_at("lesson.entry.id"),
    )
    expect ids == [7, 1, 1, 7]
  })
}
