// Reviewers approve sentences, or return them to their authors.
import error
import json { Json }
import server/db { Tx }
import server/http
import server/verbs { Verbs }
import ./access { Reviewer }
import ./objections
import ./sentences { Linked, Sentence }
import ./texts { Prose }
import ./turns

pub fn add_routes(edit router: http.Router<access.Login>) {
  router.with(turns.may_wait(), group => {
    group.change("POST /sentences/:id/approve", approve_sentence)
    group.change("POST /sentences/:id/return", return_sentence)
  })
}

data Approval is Json { revision: Int }

fn approve_sentence(reviewer: Reviewer, edit tx: Tx, id: Int, approval: Approval) -> Linked {
  rows = access.sentences_to_review(reviewer)
  sentence = error.found(tx.find<Sentence>(rows, id))
  sentence.check_revision(approval.revision)

  // Otherwise one reviewer could overrule another's objection without having seen it.
  if sentence.status == :returned {
    fail error.conflict("the sentence was returned, and has to be sent again", code: "returned")
  }

  approved = Sentence { ..copy sentence, status: :approved, reviewer_id: reviewer.id }
  tx.save(rows, sentence, approved)
  sentences.describe(edit tx, reviewer.as_volunteer(), approved)
}

data NewObjection is Json { revision: Int, note: Prose }

// This also takes back an approval.
fn return_sentence(reviewer: Reviewer, edit tx: Tx, id: Int, objection: NewObjection) -> Linked {
  rows = access.sentences_to_review(reviewer)
  sentence = error.found(tx.find<Sentence>(rows, id))
  sentence.check_revision(objection.revision)

  returned = Sentence {
    ..copy sentence,
    status: :returned,
    reviewer_id: reviewer.id,
    note: objection.note,
  }

  tx.save(rows, sentence, returned)
  objections.add(edit tx, reviewer, id, sentence.revision, objection.note)
  sentences.describe(edit tx, reviewer.as_volunteer(), returned)
}
