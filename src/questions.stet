// A learner is asked what an entry means, and their latest answer says whether they know it. They
// may be asked about any entry, so someone who has some Samoan needn't start from nothing.
import error
import json { Json }
import sql { Row }
import server/db { Page, Tx }
import server/http { Created }
import server/owned
import server/row
import server/verbs { Verbs }
import ./access { Learner }
import ./choices { pick_wrong }
import ./dictionary { Entry }
import ./english
import ./turns

pub fn add_routes(edit router: http.Router<access.Login>) {
  router.query("GET /known", list_known)
  router.with(turns.may_wait(), group => {
    group.change("POST /questions", ask_question)
    group.change("POST /questions/:id/answer", answer_question)
  })
}

data Subject is Row { id: Int, headword: Text, meaning: Text, meaning_revision: Int }

data NewQuestion is Json { entry_id: Int }
data Asked is Json { id: Int, entry_id: Int, headword: Text, choices: List<Text> }

// This replaces the learner's last question about the entry, so an old one can't undo a newer one.
fn ask_question(learner: Learner, edit tx: Tx, new: NewQuestion) -> Created<Asked> {
  entry = error.found(tx.find<Subject>(access.entries(), new.entry_id))
  var choices = wrong_meanings(edit tx, entry.headword)
  right_choice = Random.below(choices.size + 1)
  choices.insert(right_choice, entry.meaning)

  questions = access.own_questions(learner)
  tx.execute("delete from {questions} where entry_id = {entry.id}")
  id = row.required(tx.execute_one<Int>("""
    insert into {questions} (entry_id, meaning_revision, choices, right_choice)
    values ({entry.id}, {entry.meaning_revision}, {choices}::text[], {right_choice}) returning id
    """))
  Created(Asked { id, entry_id: entry.id, headword: entry.headword, choices })
}

// Another sense of the same spelling would be a right answer too, so nothing that reads like one of
// those is offered.
fn wrong_meanings(edit tx: Tx, headword: Str) -> List<Text> {
  // An entry may be added between these reads. In this order, a new sense can't be offered.
  meanings = tx.all<Text>("select meaning from {access.entries()} order by random()")
  pick_wrong(dictionary.senses(edit tx, headword).map(sense => sense.meaning), meanings)
}

data Question is Row {
  id: Int,
  entry_id: Int,
  meaning_revision: Int,
  choices: List<Text>,
  right_choice: Int,
  is_answered: Bool,
  choice: Int?,
}

// The revision tells of a correction even if it has been undone. The meanings tell of one that was
// made before revisions were counted.
fn Question.is_outdated(self, edit tx: Tx) -> Bool {
  entry = row.required(tx.find<Subject>(access.entries(), @entry_id))
  entry.meaning_revision != @meaning_revision
    or not english.is_same(entry.meaning, @choices[@right_choice])
}

// `choice` has to be sent, and null means "I don't know".
data Answer is Json { choice: Int?? }
data Marked is Json { is_right: Bool, right_choice: Int }

fn answer_question(learner: Learner, edit tx: Tx, id: Int, answer: Answer) -> Marked {
  choice = error.check_field("choice", answer.choice, "is needed")
  questions = access.own_questions(learner)
  question = error.found(tx.find<Question>(questions, id))
  if not question.is_answered and question.is_outdated(edit tx) {
    fail error.conflict("the entry's meaning was corrected, so ask again", code: "outdated")
  }

  if choice is some(index) and not (0 <= index < question.choices.size) {
    fail error.with_field(error.bad_request("isn't one of the choices"), "choice")
  }

  is_right = choice == some(question.right_choice)
  if not question.is_answered {
    tx.save(questions, question, Question { ..copy question, is_answered: true, choice })
    set_known(edit tx, learner, question.entry_id, is_right)
  } else if choice != question.choice {
    // The first reply gave the right choice away.
    fail error.conflict("that question already has an answer", code: "answered")
  }

  Marked { is_right, right_choice: question.right_choice }
}

fn set_known(edit tx: Tx, learner: Learner, entry_id: Int, is_known: Bool) {
  known = access.known_to_change(learner)
  if is_known {
    tx.execute(
      "insert into {known} (entry_id) values ({entry_id}) on conflict (entry_id) do nothing"
    )
  } else {
    tx.execute("delete from {known} where entry_id = {entry_id}")
  }
}

fn list_known(learner: Learner, edit tx: Tx, paging: owned.Wanted<100>) -> Page<Entry> {
  rows = access.entries().where("id in (select known.entry_id from {access.known(learner)})")
  tx.page<Entry>(rows, "id", paging.page())
}
