// No route should try these writes, so the tests send them to the database themselves.
import keys
import sql
import server/scenarios
import server/test_db
import ./scene { with_server }

with scenarios
with Keys, keys.KeyChecks = scene.test_keys()

fn is_refused(statement: sql.Statement) -> Bool {
  with db.Pool = db.new_pool(), db.Db = test_db.of_scene() {
    _ = db.execute(statement) catch _ { return true }
    false
  }
}

test "the database keeps an approved sentence as the reviewer saw it" {
  with_server(() => {
    team = scene.team()
    _ = team.approved("Ioe, tamā.", [team.entry("ioe", "yes"), team.entry("tamā", "father")])
    expect is_refused("update sentence set text = 'Leai.'")
    expect is_refused("update sentence set translation = 'No.', revision = 2")
    expect is_refused("update sentence set reviewer_id = null")
    expect is_refused("update link set usage = 'respectful'")
    expect is_refused("delete from link where position = 1")
    expect is_refused("""
      with gone as (delete from link where position = 1 returning *)
      insert into link select sentence_id, 2, entry_id, text, 'respectful' from gone
      """)
    expect is_refused("update entry set headword = 'tama' where meaning = 'father'")
    expect not is_refused(
      "update sentence set translation = 'No.', revision = 2, status = 'pending'"
    )
  })
}
