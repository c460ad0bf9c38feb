// A phrase may be recorded after sentences have linked its words one by one. Those would count it
// as several entries, so they go back to their authors to be linked again.
import error
import sql { Row }
import server/db { Tx }
import ./access { Volunteer }
import ./linking
import ./sentences { Status }
import ./spelling

data Candidate is Row { id: Int, status: Status, spelling: Text, headwords: List<Text> }

// Sends back each sentence that splits the new entry. An approved one is only taken from learners
// if a reviewer agrees, since recording "ʻo le" by mistake could otherwise empty the course.
pub fn return_split_sentences(
  edit tx: Tx,
  volunteer: Volunteer,
  entry_id: Int,
  headword: Str,
  return_approved: Bool,
) {
  phrase = spelling.keys(headword)
  if phrase.size == 1 { return }

  padded = " {phrase.join(" ")} "
  candidates = tx.all<Candidate>("""
    select sentence.id, status, sentence.spelling,
      array_agg(entry.spelling order by position) as headwords
    from {access.all_sentences(volunteer)}
      join {access.links()} on link.sentence_id = sentence.id
      join {access.entries()} on entry.id = link.entry_id
    where status <> 'returned'
      and strpos(' ' || sentence.spelling || ' ', {padded}) > 0
    group by sentence.id, status, sentence.spelling
    """)
  split = candidates.filter(candidate => candidate.splits(phrase))

  approved = split.count(sentence => sentence.status == :approved)
  if approved > 0 and not volunteer.is_reviewer {
    fail error.forbidden(
      "a reviewer has to record this phrase, as it's split in {approved} of the approved sentences",
      code: "needs_reviewer",
    )
  }

  if approved > 0 and not return_approved {
    fail error.conflict(
      "this would return {approved} of the approved sentences. To agree, set return_approved to true",
      code: "splits_approved",
    )
  }

  note = "Entry {entry_id} now records a phrase in this sentence. Link its words to it as one."
  tx.execute("""
    update {access.sentences_to_return(volunteer, return_approved)}
    set status = 'returned', reviewer_id = null, note = {note}
    where id = any({split.map(sentence => sentence.id)})
    """)
}

fn Candidate.splits(self, phrase: [Text]) -> Bool {
  sentence = spelling.keys_in(@spelling)
  spans = linking.link(sentence, @headwords.map(joined => spelling.keys_in(joined))) catch _ {
    panic("a stored sentence's links spell it")
  }

  linking.splits(sentence, spans, phrase)
}
