// Decides what a learner is taught next. Entries are given by their ids.
import sql { Row }

// All that the rules need of a sentence. An entry is listed as often as it's used.
pub data Outline is Row { id: Int, is_approved: Bool, entries: List<Int> }

// The sentence is approved, and `entry` is the only one in it that isn't known.
pub spec fn teaches(sentence: Outline, known: Set<Int>, entry: Int) -> Bool {
  sentence.is_approved
    and sentence.entries.has(entry)
    and not known.has(entry)
    and every other in sentence.entries { other == entry or known.has(other) }
}

// Learning `entry` leaves this approved sentence with at most one new entry, so that it can then be
// read or taught.
spec fn opens(sentence: Outline, known: Set<Int>, entry: Int) -> Bool {
  sentence.is_approved
    and sentence.entries.has(entry)
    and not known.has(entry)
    and every a in sentence.entries {
      every b in sentence.entries {
        a == b or a == entry or b == entry or known.has(a) or known.has(b)
      }
    }
}

pub spec fn reading_opened(sentences: [Outline], known: Set<Int>, entry: Int) -> Int {
  sentences.count(sentence => opens(sentence, known, entry))
}

// No sentence teaches anything to a learner who knows just these entries.
pub spec fn teach_nothing(sentences: [Outline], known: Set<Int>) -> Bool {
  every sentence in sentences {
    every entry: Int { not teaches(sentence, known, entry) }
  }
}

pub spec fn uses_of(sentences: [Outline], entry: Int) -> Int {
  sentences.count(sentence => sentence.is_approved and sentence.entries.has(entry))
}

// `entry` is a starter that's in use, and isn't known.
pub spec fn can_introduce(
  sentences: [Outline],
  starters: [Int],
  known: Set<Int>,
  entry: Int,
) -> Bool {
  starters.has(entry) and uses_of(sentences, entry) > 0 and not known.has(entry)
}

// `a` has more uses than `b`, or has as many and is no newer.
pub spec fn leads_by_uses(sentences: [Outline], a: Int, b: Int) -> Bool {
  uses_of(sentences, a) > uses_of(sentences, b)
    or (uses_of(sentences, a) == uses_of(sentences, b) and a <= b)
}

// The distinct entries of a sentence that aren't known.
pub type NewEntries = zero | one(Int) | two(Int, Int) | more

spec fn are_new(found: NewEntries, entries: [Int], known: Set<Int>) -> Bool {
  match found {
    :zero => every entry in entries { known.has(entry) }
    :one(a) => entries.has(a)
      and not known.has(a)
      and every entry in entries { entry == a or known.has(entry) }
    :two(a, b) => a != b
      and entries.has(a)
      and entries.has(b)
      and not known.has(a)
      and not known.has(b)
      and every entry in entries { entry == a or entry == b or known.has(entry) }
    :more => any a in entries {
      any b in entries {
        any c in entries {
          a != b
            and b != c
            and a != c
            and not known.has(a)
            and not known.has(b)
            and not known.has(c)
        }
      }
    }
  }
}

pub fn Outline.new_entries(self, known: Set<Int>) -> NewEntries {
  claim are_new(result, @entries, known)

  var found: NewEntries = :zero
  for at, entry in @entries {
    invariant found is not :more and are_new(found, @entries[..at], known)

    if known.has(entry) { continue }
    match found {
      :zero => found = :one(entry)
      :one(a) => if entry != a { found = :two(a, entry) }
      :two(a, b) => if entry != a and entry != b { return :more }
      :more => {}
    }
  }

  found
}

// The entry that this sentence can teach, if there is one.
pub fn Outline.taught(self, known: Set<Int>) -> Int? {
  claim every entry: Int { (result == some(entry)) == teaches(self, known, entry) }

  if @is_approved and @new_entries(known) is :one(entry) { entry } else { none }
}

// How many sentences each entry opens. One that opens none is left out.
pub fn count_opened(sentences: [Outline], known: Set<Int>) -> Map<Int, Int> {
  claim every entry: Int {
    (result.get(entry) else 0) == reading_opened(sentences, known, entry)
  }

  var counts = Map<Int, Int>()
  for at, sentence in sentences {
    invariant every entry: Int {
      (counts.get(entry) else 0) == reading_opened(sentences[..at], known, entry)
    }

    if not sentence.is_approved { continue }
    match sentence.new_entries(known) {
      :one(a) => counts.increment(a)
      :two(a, b) => {
        counts.increment(a)
        counts.increment(b)
      }
      :zero | :more => {}
    }
  }

  counts
}

// How many approved sentences use each entry. One that has no uses is left out.
pub fn count_uses(sentences: [Outline]) -> Map<Int, Int> {
  claim every entry: Int { (result.get(entry) else 0) == uses_of(sentences, entry) }
  claim every entry: Int { result.has(entry) == (uses_of(sentences, entry) > 0) }

  var counts = Map<Int, Int>()
  for sentence in sentences {
    if not sentence.is_approved { continue }
    for entry in Set.of(sentence.entries) { counts.increment(entry) }
  }

  counts
}

// An introduction has no sentences.
pub data Plan { entry: Int, opens: Int, sentences: List<Outline> }

const sentences_per_lesson = 5

// Picks the entry that opens the most reading, or the oldest if several do, and its shortest
// sentences. If no sentence teaches anything, it introduces a starter. Either way, entries that are
// put off come last. They aren't left out, since putting them all off mustn't cost a learner their
// sentences, or make the course seem to be over.
pub fn plan_lesson(
  sentences: [Outline],
  starters: [Int],
  known: Set<Int>,
  put_off: Set<Int>,
) -> Plan? {
  claim if result is some(plan) {
    every sentence in plan.sentences {
      sentences.has(sentence) and teaches(sentence, known, plan.entry)
    }
  }

  claim if result is some(plan) and plan.sentences.is_empty() {
    teach_nothing(sentences, known) and can_introduce(sentences, starters, known, plan.entry)
  }

  // The learner never meets a second new entry, and never spends a lesson on a known one.
  claim if result is some(plan) {
    not known.has(plan.entry) and every sentence in plan.sentences {
      every entry in sentence.entries { known.has(entry) or entry == plan.entry }
    }
  }

  // If a sentence can teach anything there's a lesson. Its entry is only one that's put off if they
  // all are, and only one that's put off can open more reading.
  claim every sentence in sentences {
    every entry: Int {
      if teaches(sentence, known, entry) {
        result is some(plan)
          and if put_off.has(entry) != put_off.has(plan.entry) {
            put_off.has(entry)
          } else {
            reading_opened(sentences, known, entry) <= plan.opens
          }
      }
    }
  }

  // If a starter can be introduced there's a lesson, and an introduction is to the best of those.
  claim every entry in starters {
    if can_introduce(sentences, starters, known, entry) {
      result is some(plan)
        and if plan.sentences.is_empty() {
          if put_off.has(entry) != put_off.has(plan.entry) {
            put_off.has(entry)
          } else {
            reading_opened(sentences, known, entry) < plan.opens
              or (reading_opened(sentences, known, entry) == plan.opens
                and leads_by_uses(sentences, plan.entry, entry))
          }
        }
    }
  }

  claim if result is some(plan) { plan.opens == reading_opened(sentences, known, plan.entry) }

  counts = count_opened(sentences, known)
  teachable = sentences.filter_map(sentence => sentence.taught(known))
  entry = teachable.min_by(each => (put_off.has(each), -(counts.get(each) else 0), each)) else {
    unknown = starters.filter(each => not known.has(each))
    return plan_introduction(sentences, unknown, put_off, counts)
  }

  var chosen = sentences.filter(sentence => sentence.taught(known) == some(entry))
  chosen.sort_by(sentence => (sentence.entries.size, sentence.id))
  chosen.truncate(sentences_per_lesson)
  Plan { entry, opens: counts.get(entry) else 0, sentences: chosen }
}

// Of the starters in use, picks the one that opens the most, then the most used, then the oldest.
// Those that are put off come last.
fn plan_introduction(
  sentences: [Outline],
  unknown: [Int],
  put_off: Set<Int>,
  opened: Map<Int, Int>,
) -> Plan? {
  uses = count_uses(sentences)
  entry = try unknown
    .filter(each => uses.has(each))
    .min_by(each => (put_off.has(each), -(opened.get(each) else 0), -uses[each], each))
  Plan { entry, opens: opened.get(entry) else 0, sentences: [] }
}

// Whatever a learner puts off, they aren't left without a lesson, or without sentences, that they'd
// have had otherwise.
pub proof fn putting_off_costs_no_lesson(
  sentences: [Outline],
  starters: [Int],
  known: Set<Int>,
  put_off: Set<Int>,
) {
  claim if plan_lesson(sentences, starters, known, Set()) returns usual {
    if plan_lesson(sentences, starters, known, put_off) returns lesson {
      match usual {
        some(plan) =>
          lesson is some(other) and other.sentences.is_empty() == plan.sentences.is_empty()
        none => lesson is none
      }
    }
  }
}
