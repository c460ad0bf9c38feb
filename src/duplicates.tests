// Which sentences block a new one, or a revision.
import json { Json }
import keys
import tasks
import server/scenarios { Reply, TestClient }
import ./links { NewLink, Usage }
import ./testing/scene { approve, join, send_back, with_server }

with scenarios
with Keys, keys.KeyChecks = scene.test_keys()

fn body(text: Str, translation: Str, linked: [NewLink]) -> json.Writer {
  json.object().put("text", text).put("translation", translation).put("links", linked)
}

// The id that a refusal names, which has to be its only number.
fn blocker(reply: Reply) -> Int {
  expect reply.status() == 409 and reply.text_at("code") == "duplicate"
  numbers = reply.text_at("error").words().filter_map(word => word.to_int())
  expect numbers.size == 1
  numbers[0]
}

fn greeting(translation: Str, usage: Usage) -> json.Writer {
  body("Tālofa!", translation, [NewLink { entry_id: 1, usage }])
}

fn greet(by: TestClient, translation: Str, usage: Usage) -> Reply {
  by.post("/sentences", greeting(translation, usage).finish())
}

fn revise_first(by: TestClient, translation: Str, usage: Usage) -> Reply {
  by.put("/sentences/1", greeting(translation, usage).put("revision", 1).finish())
}

test "another volunteer may send a returned sentence with its usage mended" {
  with_server(() => {
    (team, tasi) = (scene.team(), join("tasi", "volunteer"))
    _ = team.entry("tālofa", "hello")
    expect greet(team.volunteer, "Hello!", :everyday).int_at("id") == 1
    returned = send_back(team.reviewer, 1, note: "It's respectful.")
    expect tasi.get("/gaps").text_at("items.0.need") == "sentence"

    mended = greet(tasi, "Hello!", :respectful)
    expect mended.status() == 201 and mended.text_at("status") == "pending"
    expect mended.json_at("objections") == "[]"
    (id, gaps) = (mended.int_at("id"), tasi.get("/gaps"))
    expect gaps.text_at("items.0.need") == "review" and gaps.int_at("items.0.nearest.id") == id

    for usage in Usage.all {
      expect blocker(revise_first(team.volunteer, "Hello!", usage)) == id
    }

    expect tasi.get("/sentences/1").body == returned.body
    expect revise_first(team.volunteer, "Greetings!", :everyday).text_at("status") == "pending"

    expect blocker(greet(tasi, "hello!", :everyday)) == id
    expect approve(team.reviewer, id).status() == 200
    expect blocker(greet(tasi, "hello!", :everyday)) == id
  })
}

test "a returned sentence that's sent again unchanged is refused, and named" {
  with_server(() => {
    (team, tasi) = (scene.team(), join("tasi", "volunteer"))
    _ = team.entry("tālofa", "hello")
    expect send_back(team.reviewer, greet(team.volunteer, "Hello!", :everyday).int_at("id"))
        .status()
      == 200
    expect blocker(greet(tasi, "Hello!", :everyday)) == 1
  })
}

// ## Any sentences

// Each differs from the first in one way. Those with one `reading` have the same words, pauses and
// translation. Entries 1 and 2 are both spelled "sau".
table Draft   | text: Str   | translation: Str | reading: Int {
  usual       | "Sau sau!"  | "Come!"          | 1
  retyped     | "SAU SAU."  | "come! "         | 1
  polite_head | "Sau sau!"  | "Come!"          | 1
  polite_tail | "Sau sau!"  | "Come!"          | 1
  other_head  | "Sau sau!"  | "Come!"          | 1
  other_tail  | "Sau sau!"  | "Come!"          | 1
  paused      | "Sau, sau!" | "Come!"          | 2
  translated  | "Sau sau!"  | "Come here!"     | 3
}

fn Draft.links(self) -> List<NewLink> {
  usual = NewLink { entry_id: 1, usage: :everyday }
  (polite, other) = (NewLink { ..usual, usage: :respectful }, NewLink { ..usual, entry_id: 2 })
  match self {
    :polite_head => [polite, usual]
    :polite_tail => [usual, polite]
    :other_head => [other, usual]
    :other_tail => [usual, other]
    else => [usual, usual]
  }
}

type Slot = first | second | third
type Step = write(Slot, Draft) | approve(Slot) | send_back(Slot) | remove(Slot)
type Steps = List<Step> where it.size <= 16
data Held { id: Int, revision: Int, draft: Draft, is_returned: Bool = false }

fn Held.blocks(self, draft: Draft) -> Bool {
  @draft.reading == draft.reading and (not @is_returned or @draft.links() == draft.links())
}

// A write sends the slot's sentence, or revises it if there is one.
fn play(steps: [Step]) {
  with_server(() => {
    team = scene.team()
    for meaning in ["come", "dew"] { _ = team.entry("sau", meaning) }
    var held = Map<Slot, Held>()
    for step in steps {
      match step {
        :write(slot, draft) => {
          sent = body(draft.text, draft.translation, draft.links())
          reply = match held.get(slot) {
            some(own) =>
              team.volunteer.put("/sentences/{own.id}", sent.put("revision", own.revision).finish())
            none => team.volunteer.post("/sentences", sent.finish())
          }

          others = held.filter((other, sentence) => other != slot and sentence.blocks(draft))
          if others.values().min_by(sentence => sentence.id) is some(oldest) {
            expect blocker(reply) == oldest.id
          } else {
            held[slot] = Held { id: reply.int_at("id"), revision: reply.int_at("revision"), draft }
          }
        }
        :approve(slot) => if held.get(slot) is some(own) and not own.is_returned {
          expect approve(team.reviewer, own.id, own.revision).status() == 200
        }
        :send_back(slot) => if edit held.get(slot) is some(own) {
          expect send_back(team.reviewer, own.id, own.revision).status() == 200
          own.is_returned = true
        }
        :remove(slot) => if held.swap_remove(slot) is some(own) {
          expect team.volunteer.delete("/sentences/{own.id}").status() == 204
        }
      }

      // Whatever the rule, no two that could reach learners read the same.
      live = held.values().filter(sentence => not sentence.is_returned)
      expect Set.of(live.map(sentence => sentence.draft.reading)).size == live.size
    }

    expect scene.column(team.volunteer.get("/sentences"), "revision")
      == held.values().sorted_by(own => own.id).map(own => "{own.revision}")
  })
}

test "a sentence is refused just when another blocks it, and the oldest is named" (steps: Steps) {
  play(steps)
}

// Generated steps seldom meet.
test "each draft meets returned, pending and approved ones, on sending and on revising" {
  set_time_limit(120s)
  (older, newer) = (each(Draft.usual, :polite_tail, :other_head), each(Draft.all))
  all_drafts = Draft.all.map(draft => Step.write(:third, draft))
  begin: List<Step> = [:write(:first, older), :send_back(:first), :write(:second, newer)]
  play(
    begin
      + all_drafts
      + [Step.approve(:second)]
      + all_drafts
      + [Step.send_back(:second)]
      + all_drafts
      + [Step.write(:first, newer), :remove(:third), :write(:first, :usual), :write(:second, newer)]
  )
}

test "of sentences that a returned one lets through at once, one becomes pending" {
  with_server(() => {
    (team, tasi) = (scene.team(), join("tasi", "volunteer"))
    _ = team.entry("tālofa", "hello")
    _ = send_back(team.reviewer, greet(team.volunteer, "Hello!", :everyday).int_at("id"))
    later = each(0..4)  // With 3, none is held back.
    replies = tasks.map_index(3, i => {
      if i == later { scenarios.wait(1ms) }
      match i {
        0 => revise_first(team.volunteer, "HELLO!", :everyday)
        1 => greet(tasi, "hello!", :respectful)
        else => greet(team.reviewer, "Hello! ", :respectful)
      }
    })

    [saved] = scene.column(tasi.get("/sentences?status=pending"), "id") else panic("not just one")
    expect replies.filter(reply => reply.status() >= 300).map(reply => "{blocker(reply)}")
      == [saved, saved]
  })
}
