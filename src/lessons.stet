// What a learner is shown: a lesson with one new entry, and the sentences that they can now read.
import error
import json { Json }
import sql { Row }
import server/db { Page, Tx }
import server/http
import server/owned
import server/row
import server/verbs { Verbs }
import ./access { Learner }
import ./dictionary { Entry }
import ./links { Link }
import ./starters
import ./teaching { Outline }

pub fn add_routes(edit router: http.Router<access.Login>) {
  router.query("GET /lesson", next_lesson)
  router.query("GET /reading", list_reading)
}

data Wording is Row { id: Int, text: Text, translation: Text }
data Reading is Json { id: Int, text: Text, translation: Text, links: List<Link> }

fn with_links(edit tx: Tx, sentences: [Wording]) -> List<Reading> {
  found = links.load(edit tx, sentences.map(sentence => sentence.id))
  sentences.map(sentence => Reading {
    id: sentence.id,
    text: sentence.text,
    translation: sentence.translation,
    links: found.of(sentence.id),
  })
}

data Lesson is Json { entry: Entry, opens: Int, sentences: List<Reading>, explanation: Text? }
data Next { lesson: Lesson? }
Next is Json { writes_null = true }

// `skip` has the ids of the entries to put off, as in "1,7".
data LessonQuery is http.Query { skip: Text? = none }

// It's none unless there are up to 100 ids, each of 1 to 18 digits.
fn LessonQuery.put_off(self) -> Set<Int>? {
  listed = @skip else return Set<Int>()
  parts = listed.split(',').list()
  if parts.size > 100 { return none }

  var ids = Set<Int>()
  for part in parts {
    if part.size > 18 { return none }
    ids.add(try part.parse_digits(10))
  }

  ids
}

// Nothing is stored ahead, so a lesson always follows the latest answers and reviews.
fn next_lesson(learner: Learner, edit tx: Tx, query: LessonQuery) -> Next {
  put_off = error.check_field(
    "skip",
    query.put_off(),
    "must be up to 100 ids of 1 to 18 digits, separated by commas",
  )
  known = Set.of(tx.all<Int>("select entry_id from {access.known(learner)}"))
  outlines = tx.all<Outline>("""
    select id, status = 'approved' as is_approved, array_agg(entry_id) as entries
    from {access.approved_sentences()} join {access.links()} on link.sentence_id = sentence.id
    group by id, status
    """)
  plan = teaching.plan_lesson(outlines, starters.load_ids(edit tx), known, put_off)
    else return Next { lesson: none }

  ids = plan.sentences.map(sentence => sentence.id)
  chosen = tx.all<Wording>("""
    select * from {access.approved_sentences()} where id = any({ids})
    order by array_position({ids}::bigint[], id)
    """)
  entry = row.required(tx.find<Entry>(access.entries(), plan.entry))
  sentences = with_links(edit tx, chosen)
  explanation = starters.explanation_of(edit tx, entry.id)
  Next { lesson: Lesson { entry, opens: plan.opens, sentences, explanation } }
}

fn list_reading(learner: Learner, edit tx: Tx, paging: owned.Wanted<100>) -> Page<Reading> {
  // Postgres hashes a `not in` once. With `not exists`, it can go over all that's known for each
  // link.
  readable = access.approved_sentences().where("""
    not exists (
      select 1 from {access.links()} where link.sentence_id = sentence.id
        and link.entry_id not in (select known.entry_id from {access.known(learner)}))
    """)
  page = tx.page<Wording>(readable, "id", paging.page())
  Page { items: with_links(edit tx, page.items), next: page.next }
}
