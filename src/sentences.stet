// Volunteers contribute sentences.
import error
import format
import json { Json }
import sql { Row }
import server/db { Page, Tx }
import server/http { Created }
import server/owned
import server/row
import server/verbs { Verbs }
import ./access { Volunteer }
import ./english
import ./links { Link, NewLink }
import ./objections { Objection }
import ./spelling
import ./texts { NewSamoan, Prose }
import ./turns

pub fn add_routes(edit router: http.Router<access.Login>) {
  router.query("GET /sentences", list_sentences)
  router.query("GET /sentences/:id", show_sentence)
  router.with(turns.may_wait(), group => {
    group.change("POST /sentences", add_sentence)
    group.change("PUT /sentences/:id", revise_sentence)
    group.change("DELETE /sentences/:id", remove_sentence)
  })
}

pub type Status = pending | approved | returned
pub Status is Json
pub Status is Row

pub data Sentence is Json, Row {
  id: Int,
  text: Text,
  translation: Text,
  author_id: Int,
  status: Status,
  revision: Int,
  reviewer_id: Int?,
  note: Text?,  // Why it was last returned, until it's revised.
}

// A request names the revision that its sender saw, so nobody acts on words that they haven't read.
pub fn Sentence.check_revision(self, seen: Int) {
  if seen != @revision {
    fail error.conflict("the sentence is now at revision {@revision}", code: "stale_revision")
  }
}

// A sentence as volunteers and reviewers are shown it.
pub data Linked is Json {
  sentence: format.Flat<Sentence>,
  links: List<Link>,
  objections: List<Objection>,
}

fn describe_all(edit tx: Tx, volunteer: Volunteer, sentences: [Sentence]) -> List<Linked> {
  ids = sentences.map(sentence => sentence.id)
  (linked, objected) = (links.load(edit tx, ids), objections.load(edit tx, volunteer, ids))
  sentences.map(sentence => Linked {
    sentence: format.Flat(sentence),
    links: linked.of(sentence.id),
    objections: objected.of(sentence.id),
  })
}

pub fn describe(edit tx: Tx, volunteer: Volunteer, sentence: Sentence) -> Linked {
  describe_all(edit tx, volunteer, [sentence])[0]
}

data Filter is http.Query { status: Status? = none, entry_id: Int? = none }

fn list_sentences(
  volunteer: Volunteer,
  edit tx: Tx,
  filter: Filter,
  paging: owned.Wanted<100>,
) -> Page<Linked> {
  var rows = access.all_sentences(volunteer)
  if filter.status is some(status) { rows = rows.where("status = {status}") }
  if filter.entry_id is some(entry_id) {
    rows = rows.where(
      "id in (select link.sentence_id from {access.links()} where link.entry_id = {entry_id})"
    )
  }

  page = tx.page<Sentence>(rows, "id", paging.page())
  Page { items: describe_all(edit tx, volunteer, page.items), next: page.next }
}

fn show_sentence(volunteer: Volunteer, edit tx: Tx, id: Int) -> Linked {
  sentence = error.found(tx.find<Sentence>(access.all_sentences(volunteer), id))
  describe(edit tx, volunteer, sentence)
}

data NewSentence is Json { text: NewSamoan, translation: Prose, links: List<NewLink> }

fn add_sentence(volunteer: Volunteer, edit tx: Tx, new: NewSentence) -> Created<Linked> {
  check_is_new(edit tx, access.all_sentences(volunteer), new)
  sentence = row.required(tx.execute_one<Sentence>("""
    insert into {access.sentences_to_write(volunteer)} (author_id, text, spelling, translation)
    values ({volunteer.id}, {new.text}, {spelling.key(new.text)}, {new.translation})
    returning *
    """))
  links.save(edit tx, volunteer, sentence.id, new.text, new.links)
  Created(describe(edit tx, volunteer, sentence))
}

data Other is Row { id: Int, status: Status, translation: Text }

// A returned sentence only blocks one that's linked just the same, so that anyone may mend its
// links. The unique index only refuses a translation that's typed just as another is.
fn check_is_new(edit tx: Tx, others: sql.Rows<access.Sentences>, new: NewSentence) {
  key = english.key(new.translation)
  found = tx.all<Other>("""
    select id, status, translation from {others}
    where md5(spelling) = md5({spelling.key(new.text)}) order by id
    """)

  for other in found {
    if english.key(other.translation) != key { continue }
    if other.status != :returned or links.as_sent(edit tx, other.id) == new.links {
      fail error.conflict("that's already recorded, as sentence {other.id}", code: "duplicate")
    }
  }
}

// It lists a sentence's fields again. With `format.Flat<NewSentence>` in their place, a body that
// has two faults could be refused for the other one.
data Revision is Json { revision: Int, text: NewSamoan, translation: Prose, links: List<NewLink> }

fn Revision.sentence(self) -> NewSentence {
  NewSentence { text: @text, translation: @translation, links: @links }
}

// Any change sends the sentence back for review.
fn revise_sentence(volunteer: Volunteer, edit tx: Tx, id: Int, sent: Revision) -> Linked {
  rows = access.sentences_to_write(volunteer)
  error.found(tx.find<Sentence>(rows, id)).check_revision(sent.revision)

  new = sent.sentence()
  others = access.all_sentences(volunteer).where("id <> {id}")
  check_is_new(edit tx, others, new)

  sentence = row.required(tx.execute_one<Sentence>("""
    update {rows}
    set text = {new.text}, spelling = {spelling.key(new.text)}, translation = {new.translation},
      status = 'pending', revision = revision + 1, reviewer_id = null, note = null
    where id = {id} returning *
    """))
  links.save(edit tx, volunteer, id, new.text, new.links)
  describe(edit tx, volunteer, sentence)
}

fn remove_sentence(volunteer: Volunteer, edit tx: Tx, id: Int) {
  tx.must_change("delete from {access.sentences_to_write(volunteer)} where id = {id}")
}
