import keys
import tasks
import server/scenarios
import server/test_db
import ./testing/scene {
  approve, column, insist_on_entry, post_entry, post_sentence, revise, with_server,
}

with scenarios
with Keys, keys.KeyChecks = scene.test_keys()

test "a new phrase returns the pending sentences that split it, and no others" {
  with_server(() => {
    team = scene.team()
    (house, meal) = (team.entry("fale", "house"), team.entry("ʻaiga", "meal"))
    id = team.pending("Fale ʻaiga.", [house, meal])
    _ = team.pending("Fale, ʻaiga.", [house, meal])
    _ = team.approved("Fale ʻaiga tele.", [house, team.entry("ʻaiga tele", "feast")])

    phrase = team.entry("fale ʻaiga", "restaurant")
    statuses = column(team.volunteer.get("/sentences"), "status")
    expect statuses == ["returned", "pending", "approved"]
    expect approve(team.reviewer, id).status() == 409
    expect revise(team.volunteer, id, "Fale ʻaiga.", [house, meal]).status() == 400
    expect revise(team.volunteer, id, "Fale ʻaiga.", [phrase]).text_at("status") == "pending"
  })
}

test "only a reviewer records a phrase that an approved sentence splits" {
  with_server(() => {
    team = scene.team()
    id = team.approved("Fale ʻaiga.", [team.entry("fale", "house"), team.entry("ʻaiga", "meal")])
    expect post_entry(team.volunteer, "fale ʻaiga", "restaurant").text_at("code")
      == "needs_reviewer"
    expect team.volunteer.get("/sentences/{id}").text_at("status") == "approved"

    phrase = insist_on_entry(team.reviewer, "fale ʻaiga", "restaurant").int_at("id")
    expect team.volunteer.get("/sentences/{id}").text_at("status") == "returned"
    expect team.volunteer.get("/sentences/{id}").text_at("note").starts_with("Entry {phrase} ")
  })
}

test "a sentence that races a new phrase isn't left splitting it" {
  with_server(() => {
    team = scene.team()
    words = [team.entry("fale", "house"), team.entry("ʻaiga", "meal")]
    statuses = tasks.map_index(2, i => match i {
      0 => post_entry(team.reviewer, "fale ʻaiga", "restaurant").status()
      else => post_sentence(team.volunteer, "Fale ʻaiga.", words).status()
    })

    expect statuses[0] == 201
    expected: List<Text> = if statuses[1] == 201 { ["returned"] } else { [] }
    expect column(team.reviewer.get("/sentences"), "status") == expected
  })
}

// Two approved sentences and a pending one, each linked word by word.
fn write_three(team: scene.Team) {
  (o, le) = (team.entry("ʻo", "it is"), team.entry("le", "the"))
  _ = team.approved("ʻO le fale.", [o, le, team.entry("fale", "house")])
  _ = team.approved("ʻO le tama.", [o, le, team.entry("tama", "boy")])
  _ = team.pending("ʻO le maota.", [o, le, team.entry("maota", "house (of a chief)")])
}

test "a phrase only returns approved sentences once a reviewer has agreed" {
  with_server(() => {
    team = scene.team()
    write_three(team)
    before = ["/entries", "/sentences"].map(path => team.volunteer.get(path).body)
    for warned in [
      post_entry(team.reviewer, "ʻo le", "the"),
      team.reviewer.post(
        "/entries",
        `{"headword":"ʻo le","meaning":"the","return_approved":false}`,
      ),
    ] {
      expect warned.status() == 409 and warned.text_at("code") == "splits_approved"
      expect warned.text_at("error").contains(" 2 ")
    }

    expect post_entry(team.volunteer, "ʻo le", "the").status() == 403
    expect insist_on_entry(team.volunteer, "ʻo le", "the").status() == 403
    expect ["/entries", "/sentences"].map(path => team.volunteer.get(path).body) == before

    expect insist_on_entry(team.reviewer, "ʻo le", "the").status() == 201
    listed = team.volunteer.get("/sentences")
    expect column(listed, "status") == ["returned", "returned", "returned"]
    for i in 0..3 { expect listed.json_at("items.{i}.objections") == "[]" }
    expect post_entry(team.reviewer, "ʻo le", "The").text_at("code") == "duplicate"
  })
}

test "a phrase that only pending sentences split needs nobody's agreement" {
  with_server(() => {
    team = scene.team()
    write_three(team)
    by = each(team.volunteer, team.reviewer)
    recorded = if each(false, true) {
      insist_on_entry(by, "le maota", "the house")
    } else {
      post_entry(by, "le maota", "the house")
    }

    expect recorded.status() == 201
    expect column(team.volunteer.get("/sentences"), "status")
      == ["approved", "approved", "returned"]
  })
}

test "an approval that races a phrase isn't taken back unless the reviewer agreed" {
  with_server(() => {
    team = scene.team()
    id = team.pending("Fale ʻaiga.", [team.entry("fale", "house"), team.entry("ʻaiga", "meal")])
    later = each(0, 1, 2)  // With 2, neither is held back.
    replies = tasks.map_index(2, i => {
      if i == later { scenarios.wait(1ms) }
      if i == 0 {
        post_entry(team.reviewer, "fale ʻaiga", "restaurant")
      } else {
        approve(team.reviewer, id)
      }
    })

    status = team.volunteer.get("/sentences/{id}").text_at("status")
    if replies[1].status() == 200 {
      expect replies[0].text_at("code") == "splits_approved" and status == "approved"
    } else {
      expect replies[0].status() == 201 and status == "returned"
    }
  })
}

// Every third sentence links a phrase that overlaps the new one, and each has a word that no other
// does.
test "a phrase returns just the sentences that split it, when they fill several batches" {
  set_time_limit(120s)
  with_server(() => {
    team = scene.team()
    (le, house, meal) =
      (team.entry("le", "the"), team.entry("fale", "house"), team.entry("ʻaiga", "meal"))
    overlapping = team.entry("le fale", "the house")
    count = 2 * batch_size + 1
    for i in 0..count {
      own = team.entry("upu{i}", "word {i}")
      _ = if i % 3 == 0 {
        team.pending("Le fale ʻaiga upu{i}.", [overlapping, meal, own])
      } else {
        team.pending("Le, fale ʻaiga upu{i}.", [le, house, meal, own])
      }
    }

    _ = team.entry("fale ʻaiga", "restaurant")
    stored = test_db.rows("select status from sentence order by id").map(row => row[0] else "")
    expect stored == List.filled_by(count, i => if i % 3 == 0 { "pending" } else { "returned" })
  })
}
