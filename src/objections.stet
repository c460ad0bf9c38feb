// What reviewers have said against a sentence. Each objection is kept for as long as its sentence.
import json { Json }
import sql { Row }
import server/db { Tx }
import ./access { Reviewer, Volunteer }

pub data Objection is Json, Row { revision: Int, reviewer_id: Int, note: Text }

// Adds nothing if this reviewer has already given this note on this revision.
pub fn add(edit tx: Tx, reviewer: Reviewer, sentence_id: Int, revision: Int, note: Str) {
  tx.execute("""
    insert into {access.objections_to_add(reviewer)} (sentence_id, revision, reviewer_id, note)
    values ({sentence_id}, {revision}, {reviewer.id}, {note}) on conflict do nothing
    """)
}

data ObjectionTo is Row { sentence_id: Int, objection: Objection }

// Each sentence's objections, oldest first.
pub type BySentence { objections: Map<Int, List<Objection>> }

pub fn load(edit tx: Tx, volunteer: Volunteer, sentence_ids: [Int]) -> BySentence {
  rows = tx.all<ObjectionTo>("""
    select * from {access.objections(volunteer)} where sentence_id = any({sentence_ids}) order by id
    """)

  var objections = Map<Int, List<Objection>>()
  for row in rows {
    objections.get_or_insert(row.sentence_id, []).push(row.objection)
  }

  BySentence { objections }
}

pub fn BySentence.of(self, sentence_id: Int) -> List<Objection> {
  @objections.get(sentence_id) else []
}
