// What older builds stored is still served, even where it would be refused today. Ids count from 1,
// and account 1 is the first admin.
import keys
import sql
import server/scenarios
import ./testing/scene { ask, column, join, learn }
import ./testing/stored { with_stored }

with scenarios
with Keys, keys.KeyChecks = scene.test_keys()

// A course as the first version stored it, before the rules about phrases, answers and approvals.
const older_course: Sql = """
  insert into account (name, role) values ('lea', 'learner');
  insert into entry (headword, spelling, meaning) values ('’Ai', 'ʻai', 'eat');
  select store_sentence('‘Ai!', 'ʻai', 'Eat!', array[1]);
  insert into question (learner_id, entry_id, choices, right_choice) values (2, 1, array['eat'], 0);
  insert into known values (2, 1)
  """

test "a course that was stored before the newer rules is still served" {
  with_stored(:first, [older_course], () => {
    (lea, reviewer) = (scene.rejoin("lea"), join("rosa", "reviewer"))
    expect scene.approve(reviewer, 1).status() == 200
    expect column(lea.get("/reading"), "text") == ["‘Ai!"]
    expect lea.post("/questions/1/answer", `{"choice":null}`).status() == 200
    expect lea.get("/lesson").text_at("lesson.entry.headword") == "’Ai"
    expect lea.get("/starters").int_at("items.size") == 0
  })
}

test "a stored question is outdated by a correction that was made before revisions were counted" {
  corrected: Sql = "update entry set meaning = 'food'"
  with_stored(:first, [older_course, corrected], () => {
    lea = scene.rejoin("lea")
    expect lea.post("/questions/1/answer", `{"choice":null}`).text_at("code") == "outdated"
    expect column(lea.get("/known"), "meaning") == ["food"]
  })
}

test "sentences that were stored with one translation, typed in two ways, both stay" {
  twin: Sql = "select store_sentence('‘Ai!', 'ʻai', 'eat! ', array[1])"
  with_stored(:first, [older_course, twin], () => {
    reviewer = join("rosa", "reviewer")
    for id in [1, 2] { expect scene.approve(reviewer, id).status() == 200 }
    expect column(reviewer.get("/sentences"), "translation") == ["Eat!", "eat! "]
    expect scene.revise(reviewer, 2, "‘Ai!", [1], translation: "eat! ").status() == 409
    expect scene.revise(reviewer, 2, "‘Ai!", [1], translation: "Eat up!").status() == 200
  })
}

test "text that was stored with a pasted hyphen can still be found, approved and read" {
  pasted: Sql = """
    insert into entry (headword, spelling, meaning) values ('a\u{2011}e', 'a\u{2011}e', 'something');
    select store_sentence('A\u{2011}e.', 'a\u{2011}e', 'Something.', array[1])
    """
  with_stored(:first, [pasted], () => {
    (reviewer, word) = (join("rosa", "reviewer"), "a\u{2011}e")
    for filter in ["spelled", "in_text"] {
      expect column(reviewer.get("/entries?{filter}={word.percent_encode()}"), "headword") == [word]
    }

    expect scene.approve(reviewer, 1).status() == 200
    learn(reviewer, 1)
    expect column(reviewer.get("/reading"), "text") == ["A\u{2011}e."]
  })
}

test "text that was stored blank can still be read, approved, corrected and removed" {
  blank: Sql = """
    insert into account (name, role) values (' ', 'learner');
    insert into entry (headword, spelling, meaning) values ('ioe', 'ioe', '\u{2800}');
    insert into starter values (1, '\u{2800}');
    select store_sentence('Ioe.', 'ioe', '\u{200b}', array[1]);
    insert into objection (sentence_id, revision, reviewer_id, note) values (1, 1, 1, '\u{200b}')
    """
  with_stored(:latest, [blank], () => {
    reviewer = join("rosa", "reviewer")
    expect column(scene.admin().get("/accounts"), "name") == [" ", "rosa"]
    expect scene.set_role(scene.admin(), " ", "volunteer").status() == 204
    expect column(reviewer.get("/sentences?status=pending"), "translation") == ["\u{200b}"]
    expect column(scene.approve(reviewer, 1), "note", "objections") == ["\u{200b}"]
    expect reviewer.get("/lesson").text_at("lesson.explanation") == "\u{2800}"
    expect scene.choices(ask(reviewer, 1)) == ["\u{2800}"]

    if each(false, true) {
      expect scene.correct(reviewer, 1, "yes").status() == 200
      expect scene.choose(reviewer, 1, "It agrees.").status() == 200
      expect scene.revise(reviewer, 1, "Ioe.", [1]).status() == 200
    }

    for path in ["/sentences/1", "/entries/1"] { expect reviewer.delete(path).status() == 204 }
  })
}

test "a stored note becomes its sentence's first objection, if a reviewer wrote it" {
  reviewed: Sql = """
    select store_sentence('‘Ai!', 'ʻai', english, array[1], at_revision => 3)
    from unnest(array['Eat up!', 'Have some!', 'Tuck in!']) as english;
    update sentence set status = 'returned', reviewer_id = 1, note = 'Rude' where id = 2;
    update sentence set status = 'returned', note = 'Entry 2 now records a phrase.' where id = 3;
    update sentence set status = 'approved', reviewer_id = 1 where id = 4
    """
  with_stored(:first, [older_course, reviewed], () => {
    reviewer = join("rosa", "reviewer")
    listed = reviewer.get("/sentences")
    expect List.filled_by(4, i => listed.json_at("items.{i}.objections"))
      == ["[]", `[{"revision":3,"reviewer_id":1,"note":"Rude"}]`, "[]", "[]"]
    expect column(scene.send_back(reviewer, 2, 3, "Odd"), "note", "objections") == ["Rude", "Odd"]
  })
}
