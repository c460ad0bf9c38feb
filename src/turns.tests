// Writes take turns. access.tests has those that race the loss of their own access.
import keys
import tasks
import server/scenarios
import ./testing/gates { Gate, with_gates }
import ./testing/scene { admin, column, insist_on_entry, join }
import ./testing/writes { Write }

with scenarios
with Keys, keys.KeyChecks = scene.test_keys()

test "each route that writes is among the writes that these tests try" {
  with_gates(() => {
    routes = scenarios.served_routes().filter(route => route.0 != "GET")
    expect routes.map(((method, pattern)) => "{method} {pattern}").sorted()
      == Write.all.map(write => copy write.route).sorted()
  })
}

// With each statement slowed, the two overlap at every point.
test "a question that races a change to the dictionary is asked wholly before it or after" {
  set_time_limit(5m)
  with_gates(() => {
    (team, lea, is_removed) = (scene.team(), join("lea", "learner"), each(false, true))
    scenarios.set_peer("sql", :slow(10ms))
    for lead in -10..10 {
      (word, sense) = ("upu{lead + 10}", "sense{lead + 10}")
      id = team.entry(word, "first{lead + 10}")
      (asked, changed) = tasks.all(
        () => {
          scenarios.wait(200ms)
          scene.ask(lea, id)
        },
        () => {
          scenarios.wait(200ms + 10ms * lead)
          if is_removed {
            team.reviewer.delete("/entries/{id}")
          } else {
            scene.post_entry(team.volunteer, word, sense)
          }
        },
      )

      if is_removed {
        expect changed.status() == 204 and asked.status() is 201 | 404
      } else {
        expect not scene.choices(asked).has(sense)
        for each in [id, changed.int_at("id")] { _ = team.reviewer.delete("/entries/{each}") }
      }
    }
  })
}

// The first is held up once it has written the sentence's row, and the second is sent meanwhile.
// It's the turns that get the second its answer, so this fails if `lock_course` does nothing.
test "of an approval and a phrase that it splits, the second waits and is refused for the first" {
  with_gates(() => {
    (team, first) = (scene.team(), each(Gate.approval, :phrase))
    id = team.pending("Fale ʻaiga.", [team.entry("fale", "house"), team.entry("ʻaiga", "meal")])
    (_, approval, phrase) = tasks.all(
      () => first.close_for(2s),
      () => {
        scenarios.wait(if first == :approval { 100ms } else { 400ms })
        scene.approve(team.reviewer, id)
      },
      () => {
        scenarios.wait(250ms)
        scene.post_entry(team.reviewer, "fale ʻaiga", "restaurant")
      },
    )

    status = team.volunteer.get("/sentences/{id}").text_at("status")
    is_recorded = column(team.volunteer.get("/entries"), "headword").has("fale ʻaiga")
    if first == :approval {
      expect approval.status() == 200 and status == "approved" and not is_recorded
      expect phrase.status() == 409 and phrase.text_at("code") == "splits_approved"
    } else {
      expect phrase.status() == 201 and status == "returned" and is_recorded
      expect approval.status() == 409 and approval.text_at("code") == "returned"
    }
  })
}

// ## Beside a slow phrase

// Records "ʻo le", which one sentence splits. It has found that sentence when it's held up for five
// minutes, and `meanwhile` is then given the ids of its words.
fn during_phrase(team: scene.Team, meanwhile: concurrent fn([Int])) {
  words = [team.entry("ʻo", "it is"), team.entry("le", "the")]
  split = team.approved("ʻO le.", words)
  _ = tasks.all(
    () => Gate.phrase.close_for(5m),
    () => {
      scenarios.wait(100ms)
      expect insist_on_entry(team.reviewer, "ʻo le", "it is the").status() == 201
    },
    () => {
      scenarios.wait(200ms)
      meanwhile(words)
    },
  )

  expect team.volunteer.get("/sentences/{split}").text_at("status") == "returned"
}

test "a slow phrase and any other write are both saved" {
  set_time_limit(5m)
  with_gates(() => {
    write = each(Write.all)
    (tasi, team) = write.prepare()
    during_phrase(team, _ => { expect write.send(tasi) is 200..=204 })
  })
}

test "no write is refused when more wait for a phrase than there are connections" {
  set_time_limit(120s)
  with_gates(() => {
    (tasi, team) = Write.answer.prepare()
    during_phrase(team, _ => {
      statuses = tasks.map_index(32, i => if i < 30 {
        scene.post_sentence(team.volunteer, "Ioe.", [1], "No. {i}").status()
      } else {
        scenarios.wait(1s)
        if i == 30 { Write.answer.send(tasi) } else { scene.ask(tasi, 2).status() }
      })

      expect statuses == List.filled(30, 201) + [200, 201]
    })
  })
}

test "no sentence is left splitting a phrase that was being recorded as it was sent" {
  with_gates(() => {
    ((tasi, team), is_new) = (Write.revise.prepare(), each(true, false))
    during_phrase(team, words => {
      reply = if is_new {
        scene.post_sentence(tasi, "ʻO le!", words)
      } else {
        scene.revise(tasi, 1, "ʻO le!", words)
      }

      expect reply.status() < 300 or reply.text_at("code") == "split_phrase"
    })

    expect not column(tasi.get("/sentences?status=pending"), "text").has("ʻO le!")
  })
}

test "a write whose body is slow to arrive keeps nobody waiting" {
  with_gates(() => {
    write = each(Write.add_account, :add_sentence, :correct, :ask)
    (tasi, team) = write.prepare()
    _ = tasks.all(
      () => { expect write.send(tasi.with_slow_body(20s)) is 200..=204 },
      () => {
        scenarios.wait(1s)
        began = Clock.monotonic()
        expect scene.correct(team.reviewer, 2, "none").status() == 200
        expect Clock.monotonic() - began < 1s
      },
    )
  })
}

test "learners and readers don't wait for a phrase" {
  with_gates(() => {
    (tasi, team) = Write.answer.prepare()
    during_phrase(team, _ => {
      began = Clock.monotonic()
      scene.learn(tasi, 1)
      expect tasi.get("/lesson").status() == 200 and team.volunteer.get("/gaps").status() == 200
      expect admin().get("/accounts").status() == 200
      expect Clock.monotonic() - began < 1s
    })
  })
}
