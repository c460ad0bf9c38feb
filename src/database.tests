// No route should try these writes, so the tests send them to the database themselves.
import keys
import sql
import tasks
import server/scenarios
import server/test_db
import ./linking
import ./main
import ./spelling
import ./testing/scene { account_id, answer, ask, column, join, learn, with_server }

with scenarios
with Keys, keys.KeyChecks = scene.test_keys()

// Returns why the database refused the statement, or none if it was committed.
fn refusal(statement: sql.Statement) -> Text? {
  with db.Pool = db.new_pool(), db.Db = test_db.of_scene() {
    _ = db.execute(statement) catch e { return "{e.detail()}" }
    none
  }
}

// Names the rule, or a slip in the statement would pass for a refusal.
fn expect_breaks(rule: Str, statement: sql.Statement) {
  why = refusal(statement) else "it was committed"
  expect why.contains(rule)
}

test "the database keeps an approved sentence as the reviewer saw it" {
  with_server(() => {
    team = scene.team()
    _ = team.approved("Ioe, tamā.", [team.entry("ioe", "yes"), team.entry("tamā", "father")])
    expect_breaks("changed_sentence_is_pending", "update sentence set text = 'Ioe, tamā?'")
    expect_breaks(
      "changed_sentence_is_pending",
      "update sentence set translation = 'No.', revision = 2",
    )
    expect_breaks("approved_by_someone", "update sentence set reviewer_id = null")
    expect_breaks("link_is_final", "update link set usage = 'respectful'")
    expect_breaks(
      "new_link_is_pending",
      """
        with gone as (delete from link where position = 1 returning *)
        insert into link select sentence_id, 2, entry_id, text, 'respectful' from gone
        """,
    )
    expect_breaks(
      "headword_is_final",
      "update entry set headword = 'Tamā' where meaning = 'father'",
    )
    expect refusal("update sentence set translation = 'No.', revision = 2, status = 'pending'")
      is none
  })
}

test "only a reviewer approves, and an approval outlasts their role" {
  with_server(() => {
    team = scene.team()
    yes = team.entry("ioe", "yes")
    (_, waiting) = (team.approved("Ioe.", [yes]), team.pending("Ioe, ioe.", [yes, yes]))
    expect scene.set_role(scene.admin(), "rosa", "volunteer").status() == 204
    for account in ["admin", "vai", "rosa"].map(name => account_id(name)) {
      expect_breaks(
        "only a reviewer",
        "update sentence set status = 'approved', reviewer_id = {account} where id = {waiting}",
      )
    }

    expect_breaks("only a reviewer", "update sentence set reviewer_id = {account_id("vai")}")
    expect refusal("update sentence set note = null") is none
    expect column(team.volunteer.get("/sentences"), "status") == ["approved", "pending"]
  })
}

test "a returned sentence stays returned until it's revised" {
  with_server(() => {
    team = scene.team()
    id = team.pending("Ioe.", [team.entry("ioe", "yes")])
    expect scene.send_back(team.reviewer, id).status() == 200
    expect_breaks("objection_stands", "update sentence set status = 'approved'")
    expect_breaks("objection_stands", "update sentence set status = 'pending'")
    expect_breaks(
      "changed_sentence_is_pending",
      "update sentence set status = 'approved', revision = 2",
    )
    expect refusal("update sentence set status = 'pending', revision = 2") is none
  })
}

test "a returned sentence can't become pending beside one that's typed just the same" {
  with_server(() => {
    team = scene.team()
    id = team.pending("Ioe.", [team.entry("ioe", "yes")])
    expect scene.send_back(team.reviewer, id).status() == 200
    twin = team.pending("Ioe.", [team.entry("ioe", "indeed")])
    if each(true, false) { expect scene.approve(team.reviewer, twin).status() == 200 }
    expect_breaks(
      "sentence_is_new",
      "update sentence set status = 'pending', revision = 2 where id = {id}",
    )
  })
}

test "a reviewer's objection is recorded, and kept for as long as its sentence" {
  with_server(() => {
    team = scene.team()
    id = team.pending("Ioe.", [team.entry("ioe", "yes")])
    expect_breaks(
      "return_is_recorded",
      "update sentence set status = 'returned', reviewer_id = {account_id("rosa")}, note = 'Rude'",
    )

    expect scene.send_back(team.reviewer, id).status() == 200
    expect_breaks("return_is_recorded", "update sentence set note = 'Rude'")
    expect_breaks("return_is_recorded", "update sentence set reviewer_id = {account_id("admin")}")
    expect_breaks("objection_is_final", "update objection set note = 'Fine'")
    expect_breaks("objection_is_kept", "delete from objection")
    expect refusal("delete from sentence") is none
    expect test_db.rows("select * from objection").is_empty()
  })
}

test "no sentence is left without some or all of its links" {
  with_server(() => {
    team = scene.team()
    id = team.pending("Ioe, tamā.", [team.entry("ioe", "yes"), team.entry("tamā", "father")])
    if each(true, false) { expect scene.approve(team.reviewer, id).status() == 200 }

    expect_breaks("links_spell_sentence", "delete from link where position = 1")
    expect_breaks("links_spell_sentence", "delete from link")
    expect_breaks(
      "links_spell_sentence",
      """
        insert into sentence (author_id, text, spelling, translation, status, reviewer_id)
        select author_id, 'Ioe.', 'ioe', 'Yes.', status, reviewer_id from sentence
        """,
    )
    expect team.volunteer.get("/sentences/{id}").int_at("links.size") == 2
  })
}

test "a stored spelling is that of the words that a learner reads" {
  with_server(() => {
    team = scene.team()
    _ = team.pending("Ioe, tamā.", [team.entry("ioe", "yes"), team.entry("tamā", "father")])
    for text in [
      "Ioe, tama.", "Ioe, tāma.", "ʻIoe, tamā.", "Ioe tamā.", "Ioe, le tamā.", "Ioe.", "",
      "Ioe, tamá.", "Ioe, ꞌtamā.",
    ] {
      expect_breaks("text_is_spelled", "update sentence set text = {text}, revision = 2")
    }

    expect refusal("update sentence set text = 'IOE! Tamā?', revision = 2") is none
    for (headword, key) in [("tamā", "tama"), ("ʻai", "ai"), ("aʻi", "ʻai"), ("le fale", "le")] {
      expect_breaks(
        "headword_is_spelled",
        "insert into entry (headword, spelling, meaning) values ({headword}, {key}, 'something')",
      )
    }
  })
}

// Where the two disagreed, an honest request would fail with 500.
fn database_agrees(text: Str) -> Bool {
  with db.Pool = db.new_pool(), db.Db = test_db.of_scene() {
    db.one<Bool>("select is_spelled({text}, {spelling.key(text)})") == some(true)
  }
}

test "the database and the server agree on the key of every character" {
  set_time_limit(120s)
  with_server(() => {
    // Between these two marks, a third is moved unless Unicode gives it no order.
    for first in 1..0x11_0000 by 0x1000 {
      var text = ""
      for code in first..first + 0x1000 {
        if Char.of(u32(code)) is some(c) { text.add("a\u{304}{c}\u{323}") }
      }

      expect database_agrees(text)
    }
  })
}

table Piece  | text: Str {
  letter     | "T"
  long_vowel | "Ā"
  long_mark  | "\u{304}"
  apostrophe | "’"
  space      | " "
  wide_space | "\u{2003}"
  comma      | ","
  dash       | "—"
  greek      | "ᾱ"
  newer      | "\u{105c9}"
}

test "the database and the server agree on where words and pauses are" (texts: List<List<Piece>>) {
  with_server(() => {
    for pieces in texts {
      expect database_agrees(pieces.map(piece => piece.text).join(""))
    }
  })
}

fn record(phrase: Str) -> sql.Statement {
  "insert into entry (headword, spelling, meaning) values ({phrase}, key_of({phrase}), 'a phrase')"
}

fn approve_all() -> sql.Statement {
  "update sentence set status = 'approved', reviewer_id = {account_id("rosa")}"
}

test "no phrase is recorded while an approved sentence splits it" {
  with_server(() => {
    team = scene.team()
    entries = ["ioe", "le", "fale ʻaiga", "tele"].map(headword => team.entry(headword, "something"))
    id = team.approved("Ioe, le fale ʻaiga tele.", entries)
    for split in ["ioe, le", "le fale ʻaiga", "fale ʻaiga tele", "ioe, le fale ʻaiga tele"] {
      expect_breaks("phrase_is_whole", record(split))
    }

    for whole in [
      "fale ʻaiga", "le fale", "ʻaiga tele", "ioe le", "lē fale ʻaiga", "le, fale ʻaiga",
    ] {
      expect refusal(record(whole)) is none
    }

    expect scene.send_back(team.reviewer, id).status() == 200
    expect refusal(record("ioe, le")) is none
  })
}

test "no sentence is approved while it splits a recorded phrase" {
  with_server(() => {
    team = scene.team()
    entries = ["le", "fale", "ʻaiga", "ioe"].map(headword => team.entry(headword, "something"))
    id = team.pending("Le fale ʻaiga, ioe.", entries)
    expect refusal(record(each("le fale", "fale ʻaiga", "ʻaiga, ioe"))) is none
    expect_breaks("phrase_is_whole", approve_all())
    expect team.volunteer.get("/sentences/{id}").text_at("status") == "pending"

    expect refusal("delete from entry where meaning = 'a phrase'") is none
    expect refusal(approve_all()) is none
  })
}

test "of an approval and a phrase that it splits, just one is saved when they race" {
  with_server(() => {
    team = scene.team()
    _ = team.pending("Fale ʻaiga.", [team.entry("fale", "house"), team.entry("ʻaiga", "meal")])
    writes = [approve_all(), record("fale ʻaiga")]
    outcomes = tasks.map_index(2, i => {
      with db.Pool = db.new_pool(), db.Db = test_db.of_scene() {
        db.transaction(tx => {
          // Each takes its snapshot before the other commits.
          _ = tx.one<Int>("select count(*) from account")
          tx.execute(writes[i])
          "saved"
        }) catch e {
          "{e.detail()}"
        }
      }
    })

    expect outcomes.has("saved") and outcomes.any(outcome => outcome.contains("phrase_is_whole"))
  })
}

table Headword | text: Str {
  short        | "a"
  long         | "ā"
  pair         | "a a"
  mixed        | "ā a"
  hyphened     | "a-ā"
}

// Each link's headword, and whether a comma follows it.
type Parts = List<(Headword, Bool)> where 1 <= it.size <= 5

test "the database and the server agree on which phrases a sentence splits" (parts: Parts) {
  with_server(() => {
    team = scene.team()
    ids = Headword.all.map(headword => team.entry(headword.text, "something"))
    text = parts.map(((word, has_comma)) => word.text + if has_comma { ", " } else { " " }).join("")
    sentence = spelling.keys(text)
    spans = linking.link(sentence, parts.map(part => spelling.keys(part.0.text)))

    // The route would refuse links that split one of the headwords.
    with db.Pool = db.new_pool(), db.Db = test_db.of_scene() {
      _ = db.execute("""
        with added as (
          insert into sentence (author_id, text, spelling, translation)
          values ({account_id("vai")}, {text}, {spelling.key(text)}, 'Something.') returning id)
        insert into link
        select added.id, position, entry_id, '', 'everyday'
        from added, unnest({parts.map(part => ids[Int(part.0)])}::bigint[])
          with ordinality as chosen (entry_id, position)
        """)

      // Every run of its words, and some that it may not have.
      var phrases = Headword.all.map(headword => spelling.key(headword.text))
      for from in 0..sentence.size {
        for to in from + 1..=sentence.size {
          phrases.push_unique(spelling.key(sentence[from..to].join(" ")))
        }
      }

      found = db.all<Text>("""
        select phrase from sentence, unnest({phrases}::text[]) as phrase
        where splits(id, spelling, phrase)
        """)
      expected = phrases.filter(key => linking.splits(sentence, spans, spelling.keys_in(key)))
      expect found.sorted() == expected.sorted()
    }
  })
}

test "an entry only becomes known by that learner's right answer about it" {
  with_server(() => {
    (team, lea, manu) = (scene.team(), join("lea", "learner"), join("manu", "learner"))
    (yes, no) = (team.entry("ioe", "yes"), team.entry("leai", "no"))
    learn(lea, no)
    learn(manu, yes)
    grant: sql.Statement = "insert into known select id, {yes} from account where name = 'lea'"
    expect_breaks("learned_by_answer", grant)

    question = ask(lea, yes)
    expect_breaks("learned_by_answer", grant)
    expect answer(lea, question, "no").status() == 200
    expect_breaks("learned_by_answer", grant)
    expect_breaks("known_is_final", "update known set entry_id = {yes} where entry_id = {no}")
    expect column(lea.get("/known"), "headword") == ["leai"]
  })
}

test "an entry is only forgotten by that learner's wrong answer about it, or by its removal" {
  with_server(() => {
    (team, lea, manu) = (scene.team(), join("lea", "learner"), join("manu", "learner"))
    (yes, no) = (team.entry("ioe", "yes"), team.entry("leai", "no"))
    learn(lea, yes)
    expect answer(lea, ask(lea, no), "yes").status() == 200
    expect answer(manu, ask(manu, yes), "no").status() == 200
    expect_breaks("forgotten_by_answer", "delete from known")

    _ = ask(lea, yes)
    expect_breaks("forgotten_by_answer", "delete from known")
    expect_breaks("forgotten_by_answer", "with gone as (delete from question) delete from known")

    expect team.reviewer.delete("/entries/{yes}").status() == 204
    expect test_db.rows("select * from known").is_empty()
  })
}

test "an answer isn't saved without its effect" {
  with_server(() => {
    (team, lea) = (scene.team(), join("lea", "learner"))
    (yes, _) = (team.entry("ioe", "yes"), team.entry("leai", "no"))
    _ = ask(lea, yes)
    expect_breaks("answer_decides", "update question set is_answered = true, choice = right_choice")

    learn(lea, yes)
    _ = ask(lea, yes)
    expect_breaks("answer_decides", "update question set is_answered = true, choice = null")
    expect_breaks(
      "answer_decides",
      "update question set is_answered = true, choice = 1 - right_choice",
    )
    expect refusal("update question set is_answered = true, choice = right_choice") is none
  })
}

test "a question is answered once, as it was asked" {
  with_server(() => {
    (team, lea) = (scene.team(), join("lea", "learner"))
    (yes, no) = (team.entry("ioe", "yes"), team.entry("leai", "no"))
    question = ask(lea, yes)
    changes: List<sql.Fragment<sql.Statement>> = [
      "learner_id = {account_id("admin")}",
      "entry_id = {no}",
      "choices = array['no', 'no']",
      "right_choice = 1 - right_choice",
    ]
    for change in changes {
      expect_breaks("question_is_answered_once", "update question set is_answered = true, {change}")
    }

    expect answer(lea, question, "no").status() == 200
    expect_breaks("question_is_answered_once", "update question set is_answered = false")
    expect_breaks(
      "question_is_answered_once",
      """
        with learned as (insert into known select learner_id, entry_id from question)
        update question set choice = right_choice
        """,
    )
    expect_breaks(
      "new_question_is_open",
      """
        insert into question (learner_id, entry_id, choices, right_choice, is_answered, choice)
        select learner_id, {no}, choices, 0, true, 0 from question
        """,
    )
  })
}

test "no answer is saved once its entry's meaning has been corrected" {
  with_server(() => {
    (team, lea) = (scene.team(), join("lea", "learner"))
    tama = team.entry("tama", "father")
    _ = ask(lea, tama)
    expect scene.correct(team.reviewer, tama, "boy").status() == 200
    for revision in [1, 2] {
      expect_breaks(
        "question_is_current",
        "update question set is_answered = true, meaning_revision = {revision}",
      )
    }
  })
}

// A course as the first 11 steps stored it, before the rules about phrases, answers and approvals.
const older_course: Sql = """
  insert into account (name, role) values ('lea', 'learner');
  insert into entry (headword, spelling, meaning) values ('’Ai', 'ʻai', 'eat');
  with added as (
    insert into sentence (author_id, text, spelling, translation)
    values (1, '‘Ai!', 'ʻai', 'Eat!') returning id)
  insert into link select id, 0, 1, '‘Ai', 'everyday' from added;
  insert into question (learner_id, entry_id, choices, right_choice) values (2, 1, array['eat'], 0);
  insert into known values (2, 1)
  """

test "a course that was stored before the newer rules is still served" {
  test_db.run(main.main, Migrations.steps[..11], inserts: [older_course], () => {
    (lea, reviewer) = (scene.rejoin("lea"), join("rosa", "reviewer"))
    expect scene.approve(reviewer, 1).status() == 200
    expect column(lea.get("/reading"), "text") == ["‘Ai!"]
    expect lea.post("/questions/1/answer", `{"choice":null}`).status() == 200
    expect lea.get("/lesson").text_at("lesson.entry.headword") == "’Ai"
    expect lea.get("/starters").int_at("items.size") == 0
  })
}

test "a stored question is outdated by a correction that was made before revisions were counted" {
  corrected: Sql = "update entry set meaning = 'food'"
  test_db.run(main.main, Migrations.steps[..11], inserts: [older_course, corrected], () => {
    lea = scene.rejoin("lea")
    expect lea.post("/questions/1/answer", `{"choice":null}`).text_at("code") == "outdated"
    expect column(lea.get("/known"), "meaning") == ["food"]
  })
}

test "sentences that were stored with one translation, typed in two ways, both stay" {
  twin: Sql = """
    with added as (
      insert into sentence (author_id, text, spelling, translation)
      values (1, '‘Ai!', 'ʻai', 'eat! ') returning id)
    insert into link select id, 0, 1, '‘Ai', 'everyday' from added
    """
  test_db.run(main.main, Migrations.steps[..11], inserts: [older_course, twin], () => {
    reviewer = join("rosa", "reviewer")
    for id in [1, 2] { expect scene.approve(reviewer, id).status() == 200 }
    expect column(reviewer.get("/sentences"), "translation") == ["Eat!", "eat! "]
    expect scene.revise(reviewer, 2, "‘Ai!", [1], translation: "eat! ").status() == 409
    expect scene.revise(reviewer, 2, "‘Ai!", [1], translation: "Eat up!").status() == 200
  })
}

test "text that was stored with a pasted hyphen can still be found, approved and read" {
  pasted: Sql = """
    insert into entry (headword, spelling, meaning) values ('a\u{2011}e', 'a\u{2011}e', 'something');
    with added as (
      insert into sentence (author_id, text, spelling, translation)
      values (1, 'A\u{2011}e.', 'a\u{2011}e', 'Something.') returning id)
    insert into link select id, 0, 1, 'A\u{2011}e', 'everyday' from added
    """
  test_db.run(main.main, Migrations.steps[..11], inserts: [pasted], () => {
    (reviewer, word) = (join("rosa", "reviewer"), "a\u{2011}e")
    for filter in ["spelled", "in_text"] {
      expect column(reviewer.get("/entries?{filter}={word.percent_encode()}"), "headword") == [word]
    }

    expect scene.approve(reviewer, 1).status() == 200
    learn(reviewer, 1)
    expect column(reviewer.get("/reading"), "text") == ["A\u{2011}e."]
  })
}

test "text that was stored blank can still be read, approved, corrected and removed" {
  blank: Sql = """
    insert into account (name, role) values (' ', 'learner');
    insert into entry (headword, spelling, meaning) values ('ioe', 'ioe', '\u{2800}');
    insert into starter values (1, '\u{2800}');
    with added as (
      insert into sentence (author_id, text, spelling, translation)
      values (1, 'Ioe.', 'ioe', '\u{200b}') returning id)
    insert into link select id, 0, 1, 'Ioe', 'everyday' from added;
    insert into objection (sentence_id, revision, reviewer_id, note) values (1, 1, 1, '\u{200b}')
    """
  test_db.run(main.main, Migrations.steps, inserts: [blank], () => {
    reviewer = join("rosa", "reviewer")
    expect column(scene.admin().get("/accounts"), "name") == [" ", "rosa"]
    expect scene.set_role(scene.admin(), " ", "volunteer").status() == 204
    expect column(reviewer.get("/sentences?status=pending"), "translation") == ["\u{200b}"]
    expect column(scene.approve(reviewer, 1), "note", "objections") == ["\u{200b}"]
    expect reviewer.get("/lesson").text_at("lesson.explanation") == "\u{2800}"
    expect scene.choices(ask(reviewer, 1)) == ["\u{2800}"]

    if each(false, true) {
      expect scene.correct(reviewer, 1, "yes").status() == 200
      expect scene.choose(reviewer, 1, "It agrees.").status() == 200
      expect scene.revise(reviewer, 1, "Ioe.", [1]).status() == 200
    }

    for path in ["/sentences/1", "/entries/1"] { expect reviewer.delete(path).status() == 204 }
  })
}

test "a stored note becomes its sentence's first objection, if a reviewer wrote it" {
  reviewed: Sql = """
    with added as (
      insert into sentence (author_id, text, spelling, translation, revision)
      select 1, '‘Ai!', 'ʻai', unnest(array['Eat up!', 'Have some!', 'Tuck in!']), 3 returning id)
    insert into link select id, 0, 1, '‘Ai', 'everyday' from added;
    update sentence set status = 'returned', reviewer_id = 1, note = 'Rude' where id = 2;
    update sentence set status = 'returned', note = 'Entry 2 now records a phrase.' where id = 3;
    update sentence set status = 'approved', reviewer_id = 1 where id = 4
    """
  test_db.run(main.main, Migrations.steps[..11], inserts: [older_course, reviewed], () => {
    reviewer = join("rosa", "reviewer")
    listed = reviewer.get("/sentences")
    expect List.filled_by(4, i => listed.json_at("items.{i}.objections"))
      == ["[]", `[{"revision":3,"reviewer_id":1,"note":"Rude"}]`, "[]", "[]"]
    expect column(scene.send_back(reviewer, 2, 3, "Odd"), "note", "objections") == ["Rude", "Odd"]
  })
}
