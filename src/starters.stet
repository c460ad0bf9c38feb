// A starter is an entry that a reviewer has explained, so that it can be taught without a sentence.
import error
import json { Json }
import sql { Row }
import server/db { Page, Tx }
import server/http
import server/owned
import server/verbs { Verbs }
import ./access { Learner, Reviewer }
import ./dictionary { Entry }
import ./texts { Prose }
import ./turns

pub fn add_routes(edit router: http.Router<access.Login>) {
  router.query("GET /starters", list_starters)
  router.with(turns.may_wait(), group => {
    group.change("PUT /entries/:id/starter", choose_starter)
    group.change("DELETE /entries/:id/starter", drop_starter)
  })
}

pub fn load_ids(edit tx: Tx) -> List<Int> {
  tx.all<Int>("select entry_id from {access.starters()}")
}

// It's none for an ordinary entry.
pub fn explanation_of(edit tx: Tx, entry_id: Int) -> Text? {
  tx.one<Text>("select explanation from {access.starters()} where entry_id = {entry_id}")
}

data Explained is Row { entry_id: Int, explanation: Text }
data Used is Row { entry_id: Int, uses: Int }
data Starter is Json { entry: Entry, explanation: Text, uses: Int }

fn describe_all(edit tx: Tx, starters: [Explained]) -> List<Starter> {
  ids = starters.map(starter => starter.entry_id)
  entries = dictionary.load(edit tx, ids)
  used = tx.all<Used>("""
    select entry_id, count(distinct sentence_id) as uses
    from {access.approved_sentences()} join {access.links()} on link.sentence_id = sentence.id
    where entry_id = any({ids}) group by entry_id
    """)

  uses = Map.of(used, each => (each.entry_id, each.uses))
  starters.map(starter => Starter {
    entry: entries.of(starter.entry_id),
    explanation: starter.explanation,
    uses: uses.get(starter.entry_id) else 0,
  })
}

fn list_starters(_: Learner, edit tx: Tx, paging: owned.Wanted<100>) -> Page<Starter> {
  page = tx.page<Explained>(access.starters(), "entry_id", paging.page())
  Page { items: describe_all(edit tx, page.items), next: page.next }
}

data NewStarter is Json { explanation: Prose }

fn choose_starter(reviewer: Reviewer, edit tx: Tx, id: Int, new: NewStarter) -> Starter {
  _ = error.found(tx.find<Entry>(access.entries(), id))
  tx.execute("""
    insert into {access.starters_to_choose(reviewer)} (entry_id, explanation)
    values ({id}, {new.explanation})
    on conflict (entry_id) do update set explanation = excluded.explanation
    """)
  describe_all(edit tx, [Explained { entry_id: id, explanation: new.explanation }])[0]
}

fn drop_starter(reviewer: Reviewer, edit tx: Tx, id: Int) {
  _ = error.found(tx.find<Entry>(access.entries(), id))
  tx.execute("delete from {access.starters_to_choose(reviewer)} where entry_id = {id}")
}
