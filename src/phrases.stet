// A phrase may be recorded after sentences have linked its words one by one. Those would count it
// as several entries, so they go back to their authors to be linked again.
import error
import sql { Row }
import server/db { Tx }
import ./access { Volunteer }
import ./linking
import ./links
import ./sentences { Status }
import ./spelling

// Sends back each sentence that splits the new entry. An approved one is only taken from learners
// if a reviewer agrees, since recording "ʻo le" by mistake could otherwise empty the course.
pub fn return_split_sentences(
  edit tx: Tx,
  volunteer: Volunteer,
  entry_id: Int,
  headword: Str,
  return_approved: Bool,
) {
  phrase = spelling.keys(headword)
  if phrase.size == 1 { return }

  split = find_split(edit tx, volunteer, phrase)
  approved = split.count(sentence => sentence.status == :approved)
  if approved > 0 and not volunteer.is_reviewer {
    fail error.forbidden(
      "a reviewer has to record this phrase, as it's split in {approved} of the approved sentences",
      code: "needs_reviewer",
    )
  }

  if approved > 0 and not return_approved {
    fail error.conflict(
      "this would return {approved} of the approved sentences. To agree, set return_approved to true",
      code: "splits_approved",
    )
  }

  note = "Entry {entry_id} now records a phrase in this sentence. Link its words to it as one."
  tx.execute("""
    update {access.sentences_to_return(volunteer, return_approved)}
    set status = 'returned', reviewer_id = null, note = {note}
    where id = any({split.map(sentence => sentence.id)})
    """)
}

data Split { id: Int, status: Status }
data Candidate is Row { id: Int, status: Status, spelling: Text, entry_ids: List<Int> }

// The words of this many sentences are within a request's memory and CPU time, however long they
// are. Those of a whole course needn't be.
const batch_size = 200

fn find_split(edit tx: Tx, volunteer: Volunteer, phrase: [Text]) -> List<Split> {
  padded = " {phrase.join(" ")} "
  ids = tx.all<Int>("""
    select id from {access.all_sentences(volunteer)}
    where status <> 'returned' and strpos(' ' || spelling || ' ', {padded}) > 0 order by id
    """)

  var split = List<Split>(), headwords = Map<Int, List<Text>>()
  for batch in ids.chunks(batch_size) {
    candidates = tx.all<Candidate>("""
      select id, status, spelling, array(
        select link.entry_id from {access.links()}
        where link.sentence_id = sentence.id order by link.position) as entry_ids
      from {access.all_sentences(volunteer)} where id = any({batch})
      """)

    unseen = candidates.flat_map(each => each.entry_ids).filter(id => not headwords.has(id))
    for entry in links.spellings(edit tx, Set.of(unseen).keys()) {
      headwords[entry.id] = spelling.keys_in(entry.spelling)
    }

    for each in candidates {
      if each.splits(phrase, headwords) { split.push(Split { id: each.id, status: each.status }) }
    }
  }

  split
}

fn Candidate.splits(self, phrase: [Text], headwords: Map<Int, List<Text>>) -> Bool {
  sentence = spelling.keys_in(@spelling)
  spans = linking.link(sentence, @entry_ids.map(id => headwords[id])) catch _ {
    panic("a stored sentence's links spell it")
  }

  linking.splits(sentence, spans, phrase)
}
