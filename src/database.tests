// Each of the database's rules is broken on purpose. No route should try these writes, so the tests
// send them to the database themselves.
import keys
import sql
import tasks
import server/scenarios
import server/test_db
import ./testing/scene { account_id, answer, ask, column, join, learn, with_server }

with scenarios
with Keys, keys.KeyChecks = scene.test_keys()

// Returns why the database refused the statement, or none if it was committed.
fn refusal(statement: sql.Statement) -> Text? {
  with db.Pool = db.new_pool(), db.Db = test_db.of_scene() {
    _ = db.execute(statement) catch e { return "{e.detail()}" }
    none
  }
}

// Names the rule, or a slip in the statement would pass for a refusal.
fn expect_breaks(rule: Str, statement: sql.Statement) {
  why = refusal(statement) else "it was committed"
  expect why.contains(rule)
}

test "the database keeps an approved sentence as the reviewer saw it" {
  with_server(() => {
    team = scene.team()
    _ = team.approved("Ioe, tamā.", [team.entry("ioe", "yes"), team.entry("tamā", "father")])
    expect_breaks("changed_sentence_is_pending", "update sentence set text = 'Ioe, tamā?'")
    expect_breaks(
      "changed_sentence_is_pending",
      "update sentence set translation = 'No.', revision = 2",
    )
    expect_breaks("approved_by_someone", "update sentence set reviewer_id = null")
    expect_breaks("link_is_final", "update link set usage = 'respectful'")
    expect_breaks(
      "new_link_is_pending",
      """
        with gone as (delete from link where position = 1 returning *)
        insert into link select sentence_id, 2, entry_id, text, 'respectful' from gone
        """,
    )
    expect_breaks(
      "headword_is_final",
      "update entry set headword = 'Tamā' where meaning = 'father'",
    )
    expect refusal("update sentence set translation = 'No.', revision = 2, status = 'pending'")
      is none
  })
}

test "only a reviewer approves, and an approval outlasts their role" {
  with_server(() => {
    team = scene.team()
    yes = team.entry("ioe", "yes")
    (_, waiting) = (team.approved("Ioe.", [yes]), team.pending("Ioe, ioe.", [yes, yes]))
    expect scene.set_role(scene.admin(), "rosa", "volunteer").status() == 204
    for account in ["admin", "vai", "rosa"].map(name => account_id(name)) {
      expect_breaks(
        "only a reviewer",
        "update sentence set status = 'approved', reviewer_id = {account} where id = {waiting}",
      )
    }

    expect_breaks("only a reviewer", "update sentence set reviewer_id = {account_id("vai")}")
    expect refusal("update sentence set note = null") is none
    expect column(team.volunteer.get("/sentences"), "status") == ["approved", "pending"]
  })
}

test "a returned sentence stays returned until it's revised" {
  with_server(() => {
    team = scene.team()
    id = team.pending("Ioe.", [team.entry("ioe", "yes")])
    expect scene.send_back(team.reviewer, id).status() == 200
    expect_breaks("objection_stands", "update sentence set status = 'approved'")
    expect_breaks("objection_stands", "update sentence set status = 'pending'")
    expect_breaks(
      "changed_sentence_is_pending",
      "update sentence set status = 'approved', revision = 2",
    )
    expect refusal("update sentence set status = 'pending', revision = 2") is none
  })
}

test "a returned sentence can't become pending beside one that's typed just the same" {
  with_server(() => {
    team = scene.team()
    id = team.pending("Ioe.", [team.entry("ioe", "yes")])
    expect scene.send_back(team.reviewer, id).status() == 200
    twin = team.pending("Ioe.", [team.entry("ioe", "indeed")])
    if each(true, false) { expect scene.approve(team.reviewer, twin).status() == 200 }
    expect_breaks(
      "sentence_is_new",
      "update sentence set status = 'pending', revision = 2 where id = {id}",
    )
  })
}

test "a reviewer's objection is recorded, and kept for as long as its sentence" {
  with_server(() => {
    team = scene.team()
    id = team.pending("Ioe.", [team.entry("ioe", "yes")])
    expect_breaks(
      "return_is_recorded",
      "update sentence set status = 'returned', reviewer_id = {account_id("rosa")}, note = 'Rude'",
    )

    expect scene.send_back(team.reviewer, id).status() == 200
    expect_breaks("return_is_recorded", "update sentence set note = 'Rude'")
    expect_breaks("return_is_recorded", "update sentence set reviewer_id = {account_id("admin")}")
    expect_breaks("objection_is_final", "update objection set note = 'Fine'")
    expect_breaks("objection_is_kept", "delete from objection")
    expect refusal("delete from sentence") is none
    expect test_db.rows("select * from objection").is_empty()
  })
}

test "no sentence is left without some or all of its links" {
  with_server(() => {
    team = scene.team()
    id = team.pending("Ioe, tamā.", [team.entry("ioe", "yes"), team.entry("tamā", "father")])
    if each(true, false) { expect scene.approve(team.reviewer, id).status() == 200 }

    expect_breaks("links_spell_sentence", "delete from link where position = 1")
    expect_breaks("links_spell_sentence", "delete from link")
    expect_breaks(
      "links_spell_sentence",
      """
        insert into sentence (author_id, text, spelling, translation, status, reviewer_id)
        select author_id, 'Ioe.', 'ioe', 'Yes.', status, reviewer_id from sentence
        """,
    )
    expect team.volunteer.get("/sentences/{id}").int_at("links.size") == 2
  })
}

test "a stored spelling is that of the words that a learner reads" {
  with_server(() => {
    team = scene.team()
    _ = team.pending("Ioe, tamā.", [team.entry("ioe", "yes"), team.entry("tamā", "father")])
    for text in [
      "Ioe, tama.", "Ioe, tāma.", "ʻIoe, tamā.", "Ioe tamā.", "Ioe, le tamā.", "Ioe.", "",
      "Ioe, tamá.", "Ioe, ꞌtamā.",
    ] {
      expect_breaks("text_is_spelled", "update sentence set text = {text}, revision = 2")
    }

    expect refusal("update sentence set text = 'IOE! Tamā?', revision = 2") is none
    for (headword, key) in [("tamā", "tama"), ("ʻai", "ai"), ("aʻi", "ʻai"), ("le fale", "le")] {
      expect_breaks(
        "headword_is_spelled",
        "insert into entry (headword, spelling, meaning) values ({headword}, {key}, 'something')",
      )
    }
  })
}

fn record(phrase: Str) -> sql.Statement {
  "insert into entry (headword, spelling, meaning) values ({phrase}, key_of({phrase}), 'a phrase')"
}

fn approve_all() -> sql.Statement {
  "update sentence set status = 'approved', reviewer_id = {account_id("rosa")}"
}

test "no phrase is recorded while an approved sentence splits it" {
  with_server(() => {
    team = scene.team()
    entries = ["ioe", "le", "fale ʻaiga", "tele"].map(headword => team.entry(headword, "something"))
    id = team.approved("Ioe, le fale ʻaiga tele.", entries)
    for split in ["ioe, le", "le fale ʻaiga", "fale ʻaiga tele", "ioe, le fale ʻaiga tele"] {
      expect_breaks("phrase_is_whole", record(split))
    }

    for whole in [
      "fale ʻaiga", "le fale", "ʻaiga tele", "ioe le", "lē fale ʻaiga", "le, fale ʻaiga",
    ] {
      expect refusal(record(whole)) is none
    }

    expect scene.send_back(team.reviewer, id).status() == 200
    expect refusal(record("ioe, le")) is none
  })
}

test "no sentence is approved while it splits a recorded phrase" {
  with_server(() => {
    team = scene.team()
    entries = ["le", "fale", "ʻaiga", "ioe"].map(headword => team.entry(headword, "something"))
    id = team.pending("Le fale ʻaiga, ioe.", entries)
    expect refusal(record(each("le fale", "fale ʻaiga", "ʻaiga, ioe"))) is none
    expect_breaks("phrase_is_whole", approve_all())
    expect team.volunteer.get("/sentences/{id}").text_at("status") == "pending"

    expect refusal("delete from entry where meaning = 'a phrase'") is none
    expect refusal(approve_all()) is none
  })
}

// These are serializable and take no turns, as in the builds before turns.stet. The server's writes
// are read committed now, and turns.tests has their race.
test "of a serializable approval and a phrase that it splits, just one is saved when they race" {
  with_server(() => {
    team = scene.team()
    _ = team.pending("Fale ʻaiga.", [team.entry("fale", "house"), team.entry("ʻaiga", "meal")])
    writes = [approve_all(), record("fale ʻaiga")]
    outcomes = tasks.map_index(2, i => {
      with db.Pool = db.new_pool(), db.Db = test_db.of_scene() {
        db.transaction(tx => {
          // Each takes its snapshot before the other commits.
          _ = tx.one<Int>("select count(*) from account")
          expect tx.one<Text>("select current_setting('transaction_isolation')") == "serializable"
          tx.execute(writes[i])
          "saved"
        }) catch e {
          "{e.detail()}"
        }
      }
    })

    expect outcomes.has("saved") and outcomes.any(outcome => outcome.contains("phrase_is_whole"))
  })
}

test "an entry only becomes known by that learner's right answer about it" {
  with_server(() => {
    (team, lea, manu) = (scene.team(), join("lea", "learner"), join("manu", "learner"))
    (yes, no) = (team.entry("ioe", "yes"), team.entry("leai", "no"))
    learn(lea, no)
    learn(manu, yes)
    grant: sql.Statement = "insert into known select id, {yes} from account where name = 'lea'"
    expect_breaks("learned_by_answer", grant)

    question = ask(lea, yes)
    expect_breaks("learned_by_answer", grant)
    expect answer(lea, question, "no").status() == 200
    expect_breaks("learned_by_answer", grant)
    expect_breaks("known_is_final", "update known set entry_id = {yes} where entry_id = {no}")
    expect column(lea.get("/known"), "headword") == ["leai"]
  })
}

test "an entry is only forgotten by that learner's wrong answer about it, or by its removal" {
  with_server(() => {
    (team, lea, manu) = (scene.team(), join("lea", "learner"), join("manu", "learner"))
    (yes, no) = (team.entry("ioe", "yes"), team.entry("leai", "no"))
    learn(lea, yes)
    expect answer(lea, ask(lea, no), "yes").status() == 200
    expect answer(manu, ask(manu, yes), "no").status() == 200
    expect_breaks("forgotten_by_answer", "delete from known")

    _ = ask(lea, yes)
    expect_breaks("forgotten_by_answer", "delete from known")
    expect_breaks("forgotten_by_answer", "with gone as (delete from question) delete from known")

    expect team.reviewer.delete("/entries/{yes}").status() == 204
    expect test_db.rows("select * from known").is_empty()
  })
}

test "an answer isn't saved without its effect" {
  with_server(() => {
    (team, lea) = (scene.team(), join("lea", "learner"))
    (yes, _) = (team.entry("ioe", "yes"), team.entry("leai", "no"))
    _ = ask(lea, yes)
    expect_breaks("answer_decides", "update question set is_answered = true, choice = right_choice")

    learn(lea, yes)
    _ = ask(lea, yes)
    expect_breaks("answer_decides", "update question set is_answered = true, choice = null")
    expect_breaks(
      "answer_decides",
      "update question set is_answered = true, choice = 1 - right_choice",
    )
    expect refusal("update question set is_answered = true, choice = right_choice") is none
  })
}

test "a question is answered once, as it was asked" {
  with_server(() => {
    (team, lea) = (scene.team(), join("lea", "learner"))
    (yes, no) = (team.entry("ioe", "yes"), team.entry("leai", "no"))
    question = ask(lea, yes)
    changes: List<sql.Fragment<sql.Statement>> = [
      "learner_id = {account_id("admin")}",
      "entry_id = {no}",
      "choices = array['no', 'no']",
      "right_choice = 1 - right_choice",
    ]
    for change in changes {
      expect_breaks("question_is_answered_once", "update question set is_answered = true, {change}")
    }

    expect answer(lea, question, "no").status() == 200
    expect_breaks("question_is_answered_once", "update question set is_answered = false")
    expect_breaks(
      "question_is_answered_once",
      """
        with learned as (insert into known select learner_id, entry_id from question)
        update question set choice = right_choice
        """,
    )
    expect_breaks(
      "new_question_is_open",
      """
        insert into question (learner_id, entry_id, choices, right_choice, is_answered, choice)
        select learner_id, {no}, choices, 0, true, 0 from question
        """,
    )
  })
}

test "no answer is saved once its entry's meaning has been corrected" {
  with_server(() => {
    (team, lea) = (scene.team(), join("lea", "learner"))
    tama = team.entry("tama", "father")
    _ = ask(lea, tama)
    expect scene.correct(team.reviewer, tama, "boy").status() == 200
    for revision in [1, 2] {
      expect_breaks(
        "question_is_current",
        "update question set is_answered = true, meaning_revision = {revision}",
      )
    }
  })
}

const source: Str = embed "database.stet"

fn first_column(query: Sql) -> List<Text> { test_db.rows(query).map(row => copy (row[0] else "")) }

test "the comment at the top of database.stet has each table's columns, and names each rule" {
  summary = source.cut_text("\nimport ").0
  with_server(() => {
    tables = first_column("""
      select table_name || ': ' || string_agg(column_name, ', ' order by ordinal_position)
      from information_schema.columns
      where table_schema = 'public' and table_name !~ '^st_' group by table_name
      """)
    listed = summary.lines().filter(line => line.starts_with("//     "))
    expect listed.map(line => copy line.trim_chars(ascii_set("/ "))).sorted() == tables.sorted()

    // Postgres names the plain keys and checks itself, and the library's own begin with st_.
    rules = first_column("""
      select distinct name from (
        select regexp_replace(tgname, '^st_rule_(.*)_[0-9]+$', '\\1') as name
          from pg_trigger where not tgisinternal
        union select conname from pg_constraint
          where contype = 'c' and connamespace = 'public'::regnamespace
        union select indexname from pg_indexes where schemaname = 'public' and indexdef ~ 'UNIQUE') _
      where name !~ '^st_|_(pkey|key|check)$'
      """)
    var named = List<Text>()
    for line in summary.lines() {
      names = line.cut(':').0.strip_prefix("// - ") else continue
      for name in names.split_text(", ") { named.push(name) }
    }

    expect named.sorted() == rules.sorted()
  })
}
