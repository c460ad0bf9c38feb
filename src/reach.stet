// Works out which entries a beginner can reach, by taking lessons until there are none left.
import ./teaching { Outline, can_introduce, teach_nothing, teaches }

// There's no lesson for a learner who knows just these entries.
pub spec fn is_dead_end(sentences: [Outline], starters: [Int], known: Set<Int>) -> Bool {
  teach_nothing(sentences, known)
    and every entry in starters { not can_introduce(sentences, starters, known, entry) }
}

// Whoever runs out of lessons knows all of these entries, whichever they took first.
pub spec fn are_unavoidable(sentences: [Outline], starters: [Int], entries: Set<Int>) -> Bool {
  every known: Set<Int> {
    if is_dead_end(sentences, starters, known) {
      every entry in entries { known.has(entry) }
    }
  }
}

// A beginner ends up knowing just these entries.
pub spec fn are_reachable(sentences: [Outline], starters: [Int], entries: Set<Int>) -> Bool {
  is_dead_end(sentences, starters, entries) and are_unavoidable(sentences, starters, entries)
}

// The starters that are in use, and then all that sentences teach from there.
pub fn reachable(sentences: [Outline], starters: [Int]) -> Set<Int> {
  // None is missed, and none is extra.
  claim is_dead_end(sentences, starters, result)
  claim are_unavoidable(sentences, starters, result)

  uses = teaching.count_uses(sentences)
  var reached = Set.of(starters.filter(entry => uses.has(entry)))
  everything = List.filled_by(sentences.size, i => i)
  follow_sentences(edit reached, sentences, index_by_entry(sentences), everything)
  reached
}

// Adds all that sentences go on to teach. `waiting` has the positions of any that can teach now.
pub fn follow_sentences(
  edit reached: Set<Int>,
  sentences: [Outline],
  users: Map<Int, List<Int>>,
  take waiting: List<Int>,
) {
  proved require is_index(users, sentences)
  proved require every at, sentence in sentences {
    every entry: Int { waiting.has(at) or not teaches(sentence, reached, entry) }
  }

  claim reached.has_all(old reached) and teach_nothing(sentences, reached)
  claim every known: Set<Int> {
    if known.has_all(old reached) and teach_nothing(sentences, known) { known.has_all(reached) }
  }

  // A sentence only has to be looked at again when one of its entries is reached. Going over all of
  // them each time would be quadratic for a course that's one long chain.
  while waiting.pop() is some(next) {
    invariant every at, sentence in sentences {
      every entry: Int { waiting.has(at) or not teaches(sentence, reached, entry) }
    }

    entry = sentences[next].taught(reached) else continue
    _ = reached.add(entry)
    if users.get(entry) is some(positions) { waiting.extend(positions) }
  }
}

// A beginner never leaves the reachable entries, and has them all once the lessons run out,
// whatever they put off.
pub proof fn lessons_lead_to_reachable(
  sentences: [Outline],
  starters: [Int],
  known: Set<Int>,
  put_off: Set<Int>,
) {
  claim if reachable(sentences, starters) returns reached {
    if teaching.plan_lesson(sentences, starters, known, put_off) returns lesson {
      if reached.has_all(known) {
        match lesson {
          some(plan) => reached.has(plan.entry) and not known.has(plan.entry)
          none => known == reached
        }
      }
    }
  }

  prove every reached: Set<Int> {
    if teach_nothing(sentences, reached) and reached.has_all(known) {
      every sentence in sentences {
        every entry: Int { reached.has(entry) or not teaches(sentence, known, entry) }
      }
    }
  }

  prove if teaching.plan_lesson(sentences, starters, known, put_off) returns lesson {
    if lesson is some(plan) and not plan.sentences.is_empty() {
      sentences.has(plan.sentences[0]) and teaches(plan.sentences[0], known, plan.entry)
    }
  }
}

pub spec fn is_index(users: Map<Int, List<Int>>, sentences: [Outline]) -> Bool {
  every at, sentence in sentences {
    every entry in sentence.entries { users.get(entry) is some(positions) and positions.has(at) }
  }
}

// The positions of the sentences that use each entry.
pub fn index_by_entry(sentences: [Outline]) -> Map<Int, List<Int>> {
  claim is_index(result, sentences)

  var users = Map<Int, List<Int>>()
  for at, sentence in sentences {
    for entry in sentence.entries { users.get_or_insert(entry, []).push(at) }
  }

  users
}
