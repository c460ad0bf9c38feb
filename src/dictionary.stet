// The dictionary. An entry is one sense of a word or a phrase, and is the unit that's learned.
import error
import json { Json }
import sql { Row }
import server/db { Page, Tx }
import server/http { Created }
import server/owned
import server/row
import server/verbs { Verbs }
import ./access { Learner, Reviewer, Volunteer }
import ./english
import ./links
import ./phrases
import ./spelling
import ./texts { Headword, Meaning, NewHeadword, Samoan }
import ./turns

pub fn add_routes(edit router: http.Router<access.Login>) {
  router.query("GET /entries", list_entries)
  router.query("GET /entries/:id", show_entry)
  router.with(turns.may_wait(), group => {
    group.change("POST /entries", add_entry)
    group.change("PUT /entries/:id/meaning", correct_meaning)
    group.change("DELETE /entries/:id", remove_entry)
  })
}

pub data Entry is Json, Row { id: Int, headword: Text, meaning: Text }

pub type ById { entries: Map<Int, Entry> }

pub fn load(edit tx: Tx, ids: [Int]) -> ById {
  found = tx.all<Entry>("select * from {access.entries()} where id = any({ids})")
  ById { entries: Map.of(found, entry => (entry.id, entry)) }
}

pub fn ById.of(self, id: Int) -> Entry {
  @entries.get(id) else panic("the id is from the snapshot that these were loaded in")
}

// The entries that are spelled as `headword` is.
pub fn senses(edit tx: Tx, headword: Str) -> List<Entry> {
  tx.all<Entry>("select * from {access.entries()} where spelling = {spelling.key(headword)}")
}

data Filter is http.Query { spelled: Headword? = none, in_text: Samoan? = none }

fn list_entries(_: Learner, edit tx: Tx, filter: Filter, paging: owned.Wanted<100>) -> Page<Entry> {
  var rows = match filter.in_text {
    some(text) => links.entries_in(spelling.keys(text))
    none => access.entries()
  }

  if filter.spelled is some(word) { rows = rows.where("spelling = {spelling.key(word)}") }
  tx.page<Entry>(rows, "id", paging.page())
}

fn show_entry(_: Learner, edit tx: Tx, id: Int) -> Entry {
  error.found(tx.find<Entry>(access.entries(), id))
}

data NewEntry is Json { headword: NewHeadword, meaning: Meaning, return_approved: Bool = false }

fn add_entry(volunteer: Volunteer, edit tx: Tx, new: NewEntry) -> Created<Entry> {
  entry = tx.execute_one<Entry>("""
    insert into {access.entries_to_add(volunteer)} (headword, spelling, meaning)
    values ({new.headword}, {spelling.key(new.headword)}, {new.meaning})
    on conflict (spelling, meaning) do nothing returning *
    """)
    else fail duplicate()
  check_is_new_sense(edit tx, entry)
  phrases.return_split_sentences(edit tx, volunteer, entry.id, entry.headword, new.return_approved)
  Created(entry)
}

// The unique key only refuses a meaning that's typed just as another sense's is.
fn check_is_new_sense(edit tx: Tx, entry: Entry) {
  key = english.key(entry.meaning)
  for other in senses(edit tx, entry.headword) {
    if other.id != entry.id and english.key(other.meaning) == key { fail duplicate() }
  }
}

fn duplicate() -> error.Error {
  error.conflict("that entry is already recorded", code: "duplicate")
}

data NewMeaning is Json { meaning: Meaning }

// A new `meaning_revision` ends the entry's unanswered questions.
fn correct_meaning(reviewer: Reviewer, edit tx: Tx, id: Int, new: NewMeaning) -> Entry {
  paused = turns.pause_learners(edit tx)
  rows = access.entries_to_change(reviewer, paused)
  before = error.found(tx.find<Entry>(rows, id))
  step = if english.is_same(before.meaning, new.meaning) { 0 } else { 1 }
  entry = row.required(tx.execute_one<Entry>("""
    update {rows}
    set meaning = {new.meaning}, meaning_revision = meaning_revision + {step}
    where id = {id} returning *
    """))
  check_is_new_sense(edit tx, entry)
  entry
}

fn remove_entry(reviewer: Reviewer, edit tx: Tx, id: Int) {
  if tx.one<Int>("select entry_id from {access.links()} where entry_id = {id} limit 1")
      is not none {
    fail error.conflict("a sentence is linked to this entry", code: "in_use")
  }

  paused = turns.pause_learners(edit tx)
  rows = access.entries_to_change(reviewer, paused)
  tx.must_change("delete from {rows} where id = {id}")
}
