// Tells volunteers which sentences still need to be written, which entries to build them from, and
// which would make good starters.
import json { Json }
import server/db { Tx }
import server/http
import server/verbs { Verbs }
import ./access { Volunteer }
import ./advice { Advice, Need }
import ./dictionary { Entry }
import ./reach
import ./starters
import ./suggestions
import ./teaching { Outline }

pub fn add_routes(edit router: http.Router<access.Login>) {
  router.query("GET /gaps", list_gaps)
  router.query("GET /reachable", list_reachable)
  router.query("GET /starters/suggested", suggest_starters)
}

type Limit = Int where 1 <= it <= 100

// These lists are worked out afresh for each request, so they're paged by position.
data Window is http.Query { offset: Size = 0, limit: Limit = 100 }

fn Window.of<T>(self, items: [T]) -> [T] { items[min(@offset, items.size)..].first_items(@limit) }

data ShownNearest { id: Int, is_approved: Bool, blockers: List<Entry> }
data ShownGap { entry: Entry, opens: Int, need: Need, nearest: ShownNearest? }
data Gaps is Json { total: Int, items: List<ShownGap> }

fn list_gaps(volunteer: Volunteer, edit tx: Tx, window: Window) -> Gaps {
  sentences = outlines(edit tx, volunteer)
  starter_ids = starters.load_ids(edit tx)
  reached = reach.reachable(sentences, starter_ids)
  gaps = advice.gaps(tx.all<Int>("select id from {access.entries()}"), sentences, reached)

  shown = advice.advise(window.of(gaps), sentences, starter_ids, reached)
  blockers = shown.filter_map(each => each.nearest).flat_map(near => near.blockers)
  entries = dictionary.load(edit tx, shown.map(each => each.gap.entry) + blockers)
  Gaps { total: gaps.size, items: shown.map(each => describe(each, entries)) }
}

fn describe(advised: Advice, entries: dictionary.ById) -> ShownGap {
  ShownGap {
    entry: entries.of(advised.gap.entry),
    opens: advised.gap.opens,
    need: advised.need,
    nearest: advised.nearest.map(found => ShownNearest {
      id: found.sentence,
      is_approved: found.is_approved,
      blockers: found.blockers.map(id => entries.of(id)),
    }),
  }
}

data Reachable is Json { total: Int, items: List<Entry> }

fn list_reachable(volunteer: Volunteer, edit tx: Tx, window: Window) -> Reachable {
  sentences = outlines(edit tx, volunteer)
  reached = reach.reachable(sentences, starters.load_ids(edit tx)).keys().sorted()
  ids = window.of(reached)
  entries = dictionary.load(edit tx, ids)
  Reachable { total: reached.size, items: ids.map(id => entries.of(id)) }
}

data ShownSuggestion { entry: Entry, uses: Int, reaches: Int }
data Suggested is Json { items: List<ShownSuggestion> }

fn suggest_starters(volunteer: Volunteer, edit tx: Tx) -> Suggested {
  sentences = outlines(edit tx, volunteer)
  found = suggestions.suggest(sentences, starters.load_ids(edit tx))
  entries = dictionary.load(edit tx, found.map(each => each.entry))
  Suggested {
    items: found.map(each => ShownSuggestion {
      entry: entries.of(each.entry),
      uses: each.uses,
      reaches: each.reaches,
    }),
  }
}

// The approved sentences, and those that are waiting for review.
fn outlines(edit tx: Tx, volunteer: Volunteer) -> List<Outline> {
  tx.all<Outline>("""
    select id, status = 'approved' as is_approved, array_agg(entry_id order by position) as entries
    from {access.all_sentences(volunteer)} join {access.links()} on link.sentence_id = sentence.id
    where status <> 'returned' group by id, status order by id
    """)
}
