// No route should try these writes, so the tests send them to the database themselves.
import keys
import sql
import server/scenarios
import server/test_db
import ./scene { with_server }

with scenarios
with Keys, keys.KeyChecks = scene.test_keys()

// Returns why the database refused the statement, or none if it was committed.
fn refusal(statement: sql.Statement) -> Text? {
  with db.Pool = db.new_pool(), db.Db = test_db.of_scene() {
    _ = db.execute(statement) catch e { return "{e.detail()}" }
    none
  }
}

// Names the rule, or a slip in the statement would pass for a refusal.
fn expect_breaks(rule: Str, statement: sql.Statement) {
  why = refusal(statement) else "it was committed"
  expect why.contains(rule)
}

test "the database keeps an approved sentence as the reviewer saw it" {
  with_server(() => {
    team = scene.team()
    _ = team.approved("Ioe, tamā.", [team.entry("ioe", "yes"), team.entry("tamā", "father")])
    expect_breaks("changed_sentence_is_pending", "update sentence set text = 'Ioe, tamā?'")
    expect_breaks(
      "changed_sentence_is_pending",
      "update sentence set translation = 'No.', revision = 2",
    )
    expect_breaks("approved_by_someone", "update sentence set reviewer_id = null")
    expect_breaks("link_is_final", "update link set usage = 'respectful'")
    expect_breaks(
      "new_link_is_pending",
      """
        with gone as (delete from link where position = 1 returning *)
        insert into link select sentence_id, 2, entry_id, text, 'respectful' from gone
        """,
    )
    expect_breaks(
      "headword_is_final",
      "update entry set headword = 'Tamā' where meaning = 'father'",
    )
    expect refusal("update sentence set translation = 'No.', revision = 2, status = 'pending'")
      is none
  })
}

test "no sentence is left without some or all of its links" {
  with_server(() => {
    team = scene.team()
    id = team.pending("Ioe, tamā.", [team.entry("ioe", "yes"), team.entry("tamā", "father")])
    if each(true, false) { expect scene.approve(team.reviewer, id).status() == 200 }

    expect_breaks("links_spell_sentence", "delete from link where position = 1")
    expect_breaks("links_spell_sentence", "delete from link")
    expect_breaks(
      "links_spell_sentence",
      """
        insert into sentence (author_id, text, spelling, translation, status, reviewer_id)
        select author_id, 'Ioe.', 'ioe', 'Yes.', status, reviewer_id from sentence
        """,
    )
    expect team.volunteer.get("/sentences/{id}").int_at("links.size") == 2
  })
}
