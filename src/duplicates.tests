// Which sentences block a new one, or a revision.
import keys
import tasks
import server/scenarios { Reply, TestClient }
import ./testing/scene { approve, column, join, post_sentence, revise, send_back, with_server }
import ./testing/typings { Sense, Typing }

with scenarios
with Keys, keys.KeyChecks = scene.test_keys()

// The id that a refusal names, which has to be its only number.
fn blocker(reply: Reply) -> Int {
  expect reply.status() == 409 and reply.text_at("code") == "duplicate"
  numbers = reply.text_at("error").words().filter_map(word => word.to_int())
  expect numbers.size == 1
  numbers[0]
}

test "a sentence isn't recorded again with its translation typed another way" {
  with_server(() => {
    team = scene.team()
    (vai, sau) = (team.volunteer, [team.entry("sau", "come")])
    first = post_sentence(vai, "Sau!", sau, "Come!").int_at("id")
    for again in ["Come! ", "come!"] {
      refused = post_sentence(vai, "Sau!", sau, again)
      expect refused.status() == 409 and refused.text_at("code") == "duplicate"
    }

    second = post_sentence(vai, "Sau!", sau, "Come here!").int_at("id")
    for again in [" COME!", "Come!"] {
      refused = revise(vai, second, "Sau!", sau, translation: again)
      expect refused.status() == 409 and refused.text_at("code") == "duplicate"
    }

    expect revise(vai, first, "Sau!", sau, translation: "come! ").status() == 200
    expect column(vai.get("/sentences"), "translation") == ["come! ", "Come here!"]
  })
}

fn greet(by: TestClient, translation: Str, usage: Str) -> Reply {
  post_sentence(by, "Tālofa!", [1], translation, [usage])
}

fn revise_first(by: TestClient, translation: Str, usage: Str) -> Reply {
  revise(by, 1, "Tālofa!", [1], 1, translation, [usage])
}

test "another volunteer may send a returned sentence with its usage mended" {
  with_server(() => {
    (team, tasi) = (scene.team(), join("tasi", "volunteer"))
    _ = team.entry("tālofa", "hello")
    expect greet(team.volunteer, "Hello!", "everyday").int_at("id") == 1
    returned = send_back(team.reviewer, 1, note: "It's respectful.")
    expect tasi.get("/gaps").text_at("items.0.need") == "sentence"

    mended = greet(tasi, "Hello!", "respectful")
    expect mended.status() == 201 and mended.text_at("status") == "pending"
    expect mended.json_at("objections") == "[]"
    (id, gaps) = (mended.int_at("id"), tasi.get("/gaps"))
    expect gaps.text_at("items.0.need") == "review" and gaps.int_at("items.0.nearest.id") == id

    for usage in ["everyday", "respectful"] {
      expect blocker(revise_first(team.volunteer, "Hello!", usage)) == id
    }

    expect tasi.get("/sentences/1").body == returned.body
    expect revise_first(team.volunteer, "Greetings!", "everyday").text_at("status") == "pending"

    expect blocker(greet(tasi, "hello!", "everyday")) == id
    expect approve(team.reviewer, id).status() == 200
    expect blocker(greet(tasi, "hello!", "everyday")) == id
  })
}

test "a returned sentence that's sent again unchanged is refused, and named" {
  with_server(() => {
    (team, tasi) = (scene.team(), join("tasi", "volunteer"))
    _ = team.entry("tālofa", "hello")
    id = greet(team.volunteer, "Hello!", "everyday").int_at("id")
    expect send_back(team.reviewer, id).status() == 200
    expect blocker(greet(tasi, "Hello!", "everyday")) == 1
  })
}

// ## Any sentences

// The first two have the same words and pauses.
table Wording | text: Str   | has_pause: Bool {
  plain       | "Sau sau!"  | false
  shouted     | "SAU  SAU." | false
  paused      | "Sau, sau!" | true
}

// Entries 1 and 2 are both spelled "sau".
table Linking | entries: [Int; 2] | usages: [Str; 2] {
  usual       | [1, 1]            | ["everyday", "everyday"]
  polite_head | [1, 1]            | ["respectful", "everyday"]
  polite_tail | [1, 1]            | ["everyday", "respectful"]
  other_head  | [2, 1]            | ["everyday", "everyday"]
  other_tail  | [1, 2]            | ["everyday", "everyday"]
}

data Draft {
  wording: Wording = :plain,
  sense: Sense = :apostrophe,
  typing: Typing = :as_is,
  linking: Linking = :usual,
}

// It's equal for drafts with the same words, pauses and translation.
fn Draft.reading(self) -> (Bool, Sense) { (@wording.has_pause, @sense) }

type Slot = first | second | third
type Step<D> = write(Slot, D) | approve(Slot) | send_back(Slot) | remove(Slot)
data Held { id: Int, revision: Int, draft: Draft, is_returned: Bool = false }

fn Held.blocks(self, draft: Draft) -> Bool {
  @draft.reading() == draft.reading() and (not @is_returned or @draft.linking == draft.linking)
}

// Sends the draft as a new sentence, or as a revision of `own`.
fn Draft.send(self, by: TestClient, own: Held?) -> Reply {
  (text, translation) = (@wording.text, @sense.typed(@typing))
  (entries, usages) = (@linking.entries, @linking.usages)
  match own {
    some(held) => revise(by, held.id, text, entries, held.revision, translation, usages)
    none => post_sentence(by, text, entries, translation, usages)
  }
}

// Each slot holds one sentence at a time.
fn play<D: Copy>(steps: [Step<D>], to_draft: fn(D) -> Draft) {
  with_server(() => {
    team = scene.team()
    for meaning in ["come", "dew"] { _ = team.entry("sau", meaning) }
    var held = Map<Slot, Held>()
    for step in steps {
      match step {
        :write(slot, drawn) => {
          draft = to_draft(drawn)
          reply = draft.send(team.volunteer, held.get(slot))
          others = held.filter((other, sentence) => other != slot and sentence.blocks(draft))
          if others.values().min_by(sentence => sentence.id) is some(oldest) {
            expect blocker(reply) == oldest.id
          } else {
            expect reply.text_at("translation") == draft.sense.typed(draft.typing)
            held[slot] = Held { id: reply.int_at("id"), revision: reply.int_at("revision"), draft }
          }
        }
        :approve(slot) => if held.get(slot) is some(own) and not own.is_returned {
          expect approve(team.reviewer, own.id, own.revision).status() == 200
        }
        :send_back(slot) => if edit held.get(slot) is some(own) {
          expect send_back(team.reviewer, own.id, own.revision).status() == 200
          own.is_returned = true
        }
        :remove(slot) => if held.swap_remove(slot) is some(own) {
          expect team.volunteer.delete("/sentences/{own.id}").status() == 204
        }
      }

      // Whatever the rule, no two that could reach learners read the same.
      live = held.values().filter(sentence => not sentence.is_returned)
      expect Set.of(live.map(sentence => sentence.draft.reading())).size == live.size
    }

    expect column(team.volunteer.get("/sentences"), "revision")
      == held.values().sorted_by(own => own.id).map(own => "{own.revision}")
  })
}

// Each differs from the first in one way, so that drawn ones often meet.
type Variant =
  | usual
  | retyped
  | polite_head
  | polite_tail
  | other_head
  | other_tail
  | paused
  | translated

table as_draft(variant: Variant) -> Draft {
  :usual       => Draft {}
  :retyped     => Draft { wording: :shouted, typing: :capitals }
  :polite_head => Draft { linking: :polite_head }
  :polite_tail => Draft { linking: :polite_tail }
  :other_head  => Draft { linking: :other_head }
  :other_tail  => Draft { linking: :other_tail }
  :paused      => Draft { wording: :paused }
  :translated  => Draft { sense: :house }
}

type Steps = List<Step<Variant>> where it.size <= 16

test "a sentence is refused just when another blocks it, and the oldest is named" (steps: Steps) {
  play(steps, as_draft)
}

// Generated steps seldom meet.
test "each draft meets returned, pending and approved ones, on sending and on revising" {
  set_time_limit(120s)
  (older, newer) = (each(Variant.usual, :polite_tail, :other_head), each(Variant.all))
  all_drafts = Variant.all.map(variant => Step.write(:third, variant))
  var steps: List<Step<Variant>> = [
    :write(:first, older),
    :send_back(:first),
    :write(:second, newer),
  ]
  steps.extend(all_drafts)
  steps.push(:approve(:second))
  steps.extend(all_drafts)
  steps.push(:send_back(:second))
  steps.extend(all_drafts)
  steps.extend([
    :write(:first, newer),
    :remove(:third),
    :write(:first, :usual),
    :write(:second, newer),
  ])
  play(steps, as_draft)
}

type Writes = List<(Slot, Wording, Sense, Typing)> where it.size <= 12

// These are all linked alike, and stay pending.
fn play_writes(writes: [(Slot, Wording, Sense, Typing)]) {
  play(
    writes.map(((slot, wording, sense, typing)) => Step.write(slot, Draft {
      wording,
      sense,
      typing,
    })),
    draft => draft,
  )
}

test "a sentence is refused just when another reads the same in both languages" (writes: Writes) {
  play_writes(writes)
}

// Generated writes seldom meet.
test "a translation is one however it's typed, on sending and on revising" {
  first = each(Typing.all)
  var writes: List<(Slot, Wording, Sense, Typing)> = [(:first, :plain, :apostrophe, first)]
  for again in Typing.all {
    for sense in [Sense.apostrophe, :long] { writes.push((:second, :shouted, sense, again)) }
    writes.push((:third, :paused, :apostrophe, again))
  }

  play_writes(writes)
}

// ## At once

test "of a new sentence and a revision that read the same and are sent at once, one is saved" {
  with_server(() => {
    team = scene.team()
    sau = [team.entry("sau", "come")]
    id = team.pending("Sau!", sau)
    replies = tasks.map_index(3, i => match i {
      0 => revise(team.volunteer, id, "Sau!", sau, translation: "Come!")
      1 => post_sentence(team.volunteer, "Sau!", sau, "come!")
      else => post_sentence(team.reviewer, "Sau.", sau, "COME! ")
    })

    expect replies.count(reply => reply.status() < 300) == 1
    expect replies.all(reply => reply.status() < 300 or reply.text_at("code") == "duplicate")
  })
}

test "of sentences that a returned one lets through at once, one becomes pending" {
  with_server(() => {
    (team, tasi) = (scene.team(), join("tasi", "volunteer"))
    _ = team.entry("tālofa", "hello")
    _ = send_back(team.reviewer, greet(team.volunteer, "Hello!", "everyday").int_at("id"))
    later = each(0..4)  // With 3, none is held back.
    replies = tasks.map_index(3, i => {
      if i == later { scenarios.wait(1ms) }
      match i {
        0 => revise_first(team.volunteer, "HELLO!", "everyday")
        1 => greet(tasi, "hello!", "respectful")
        else => greet(team.reviewer, "Hello! ", "respectful")
      }
    })

    [saved] = column(tasi.get("/sentences?status=pending"), "id") else panic("not just one")
    expect replies.filter(reply => reply.status() >= 300).map(reply => "{blocker(reply)}")
      == [saved, saved]
  })
}
