// Courses that several modules' tests start from.
import server/scenarios { TestClient }
import ./scene { Team, choose, column, join, with_server }

// ## The small course

// Its entries are 1 sau "come", 2 le, 3 tama, 4 le tama and 5 sau "dew". Sentence 1 is pending, and
// 2 and 3 are approved.
pub fn with_small_course(play: fn(Team)) {
  with_server(() => {
    team = scene.team()
    sau = team.entry("sau", "come")
    (_, _) = (team.entry("le", "the"), team.entry("tama", "boy"))
    (le_tama, _) = (team.entry("le tama", "the boy"), team.entry("sau", "dew"))
    expect scene.post_sentence(team.volunteer, "Sau!", [sau], "Come!").status() == 201
    _ = team.approved("Sau le tama.", [sau, le_tama])
    _ = team.approved("Le tama.", [le_tama])
    play(team)
  })
}

// ## The beginner's course

// Its entries, oldest first. Sentences teach tālofa and sau, and the rest need starters. No
// sentence uses se or iʻa.
pub table Word | headword: Str | meaning: Str {
  talofa       | "tālofa"      | "hello"
  o            | "ʻo"          | "it is"
  le           | "le"          | "the"
  fale         | "fale"        | "house"
  tama         | "tama"        | "boy"
  ua           | "ʻua"         | "has now"
  sau          | "sau"         | "come"
  alu          | "alu"         | "go"
  se           | "se"          | "a"
  ia           | "iʻa"         | "fish"
}

pub fn Word.id(self) -> Int { Int(self) + 1 }

pub fn ids_of(words: [Word]) -> List<Int> { words.map(word => word.id()) }

fn Word.explanation(self) -> Text { "About {@headword}." }

// Runs a scene on that course, with these starters and a beginner.
pub fn with_beginners_course(starters: [Word], play: fn(Team, TestClient)) {
  with_server(() => {
    team = scene.team()
    for word in Word.all { expect team.entry(word.headword, word.meaning) == word.id() }
    _ = team.approved("Tālofa!", ids_of([:talofa]))
    _ = team.approved("ʻO le fale.", ids_of([:o, :le, :fale]))
    _ = team.approved("ʻO le tama.", ids_of([:o, :le, :tama]))
    _ = team.approved("ʻUa sau le tama.", ids_of([:ua, :sau, :le, :tama]))
    _ = team.approved("ʻUa alu le tama.", ids_of([:ua, :alu, :le, :tama]))
    _ = team.approved("Sau!", ids_of([:sau]))
    for word in starters { word.make_starter(team) }
    play(team, join("lea", "learner"))
  })
}

pub fn Word.make_starter(self, team: Team) {
  expect choose(team.reviewer, @id(), @explanation()).status() == 200
}

pub type Taught = introduced(Word, opens: Int) | by_sentence(Word, opens: Int) | nothing

// Also checks that a lesson has an explanation just when it's about a starter.
pub fn lesson(learner: TestClient, query: Str = "") -> Taught {
  reply = learner.get("/lesson{query}")
  if reply.body == `{"lesson":null}` { return :nothing }

  (word, opens) = (Word.all[reply.int_at("lesson.entry.id") - 1], reply.int_at("lesson.opens"))
  if column(learner.get("/starters"), "entry.id").has("{word.id()}") {
    expect reply.text_at("lesson.explanation") == word.explanation()
  } else {
    expect not reply.body.contains("explanation")
  }

  if reply.json_at("lesson.sentences") == "[]" {
    :introduced(word, opens)
  } else {
    :by_sentence(word, opens)
  }
}
